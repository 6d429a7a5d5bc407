// Rewrites a part's clues as smaller ones that allow the same layouts.
//
// A game soon has clues that lie inside others, or that force each other's cells. Each of those
// would widen the frontier, and left as they are they can cost a sweep a thousand times more.
//
// Taking one clue out of another can hide that a third lay inside it, so the order matters. The
// first try takes them as they were gathered. If that leaves a crowded part tangled, a second takes
// the largest first, which hardly depends on which way round the board is.
part proofs/simplify

import ./budget { Budget }
import ./parts { Impossible, Part }
import ./plan

// The patches that turned out to be empty or full, and the connected parts that the others form.
pub data Simplified { empty: List<Int>, full: List<Int>, parts: List<Part> }

// A part is crowded if a clue has more cells than this.
const crowded_clue = 24

pub type Simplifier { rewriter: Rewriter, stage: Stage = :first_try }
  // However far it has got, no layout is lost, and none is let in.
  claim @rewriter.keeps_layouts_of(@rewriter.part)
  claim if @stage is :second_try(first) { first.keeps_layouts_of(@rewriter.part) }

// The first try's result is kept while the second is made.
type Stage = first_try | second_try(first: Rewriter) | done

pub fn Simplifier.new(take part: Part) -> Simplifier {
  claim result.part() == old part

  Simplifier { rewriter: Rewriter.new(part, is_largest_first: false) }
}

// Returns the part as it was given.
pub fn Simplifier.part(self) -> read Part { @rewriter.part }

pub fn Simplifier.run(edit self, edit budget: Budget) -> Simplified {
  spec part = (old @rewriter).part
  claim @rewriter.part == part
  claim every truffles: List<Int> {
    if part.is_met_by(truffles) { never (fails Impossible) }
  }

  claim if succeeds {
    every truffles: List<Int> {
      if part.is_met_by(truffles) {
        (every patch in result.empty { truffles.get(patch) == 0 })
          and every patch in result.full { truffles.get(patch) == part.sizes.get(patch) }
      }
    }
  }

  @rewriter.run(edit budget)
  if @stage is :first_try {
    simplified = @rewriter.simplified()
    is_crowded = @part().clue_sizes().any(size => size > crowded_clue)
    if not is_crowded or simplified.parts.all(plan.suits_chain) { return simplified }
    second = Rewriter.new(@rewriter.part, is_largest_first: true)
    @stage = :second_try(replace(edit @rewriter, second))
    @rewriter.run(edit budget)
  }

  // Links are only a rough guide to a sweep's cost, so a small saving may well be a loss.
  if replace(edit @stage, :done) is :second_try(first)
      and 4 * @rewriter.links() > 3 * first.links() {
    @rewriter = first
  }

  @rewriter.simplified()
}

// Says whether each of the piece's clues is one that the rewriting left, with the same patches.
pub fn Simplifier.has_clues_of(self, piece: Part) -> Bool {
  left = Set.of(@rewriter.clues.map(clue => (clue.need, groups_of(clue, @part()))))
  Set.of(piece.groups).size == piece.groups.size
    and clues_in(piece).all(clue => left.has((clue.need, groups_of(clue, piece))))
}

fn groups_of(clue: Clue, part: Part) -> List<(u32, Int)> {
  clue.patches.map(patch => (part.groups[patch], part.sizes[patch])).sorted()
}

fn clues_in(part: Part) -> List<Clue> {
  claim lists_patches(result, part, part.sizes.size)

  var clues = part.needs.map(need => Clue { need })
  for patch, size in part.sizes {
    invariant lists_patches(clues, part, patch)

    spec before = clues
    row = part.clues_of.row(patch)
    for at, clue in row {
      invariant clues.size == before.size and every each in 0..clues.size {
        if row[..at].has(each) {
          clues[each].adds_to(before[each], patch, size)
        } else {
          clues[each] == before[each]
        }
      }

      if clues[clue].patches.last() == patch { panic("a patch lists each clue once") }
      clues[clue].size += size
      clues[clue].patches.push(patch)
    }
  }

  clues
}

// `size` is the number of cells in its patches.
data Clue { need: Int, size: Int = 0, patches: List<Int> = [] }

type Rewriter {
  part: Part,
  clues: List<Clue>,
  clues_of: List<List<Int>>,
  pending: List<Int>,
  is_pending: List<Bool>,
  is_largest_first: Bool,
  by_size: Heap<(Int, Int)> = Heap(),  // Pending clues wait here, with the sizes that they had.
  overlaps: List<Int>,                 // This is all zeros between calls.
  neighbors: List<(Int, Int)> = [],
  empty: List<Int> = [],
  full: List<Int> = [],
}

spec fn Rewriter.keeps_layouts_of(self, part: Part) -> Bool {
  @part == part
    and @is_valid()
    and every truffles: List<Int> { @allows(truffles) == part.is_met_by(truffles) }
}

spec fn Rewriter.allows(self, truffles: [Int]) -> Bool {
  @suits_settled(truffles) and every clue in @clues { clue.shortfall(truffles) == 0 }
}

spec fn Rewriter.suits_settled(self, truffles: [Int]) -> Bool {
  @part.has_room_for(truffles)
    and (every patch in @empty { truffles.get(patch) == 0 })
    and every patch in @full { truffles.get(patch) == @part.sizes.get(patch) }
}

spec fn Clue.shortfall(self, truffles: [Int]) -> Int { @need - total(@patches, truffles) }

spec fn total(patches: [Int], counts: [Int]) -> Int {
  patches.sum(patch => counts.get(patch) else 0)
}

fn Rewriter.new(take part: Part, is_largest_first: Bool) -> Rewriter {
  claim result.keeps_layouts_of(old part)

  Rewriter {
    clues: clues_in(part),
    clues_of: List.filled_by(part.patch_count(), patch => copy part.clues_of.row(patch)),
    pending: List.filled_by(part.needs.size, clue => clue),
    is_pending: List.filled(part.needs.size, true),
    is_largest_first,
    overlaps: List.filled(part.needs.size, 0),
    part,
  }
}

fn Rewriter.run(edit self, edit budget: Budget) {
  proved require @keeps_layouts_of(@part)
  spec part = old @part
  claim @keeps_layouts_of(part)
  claim every truffles: List<Int> {
    if part.is_met_by(truffles) { never (fails Impossible) }
  }

  while @next_clue() is some(clue) {
    // Each rewriting allows the same layouts.
    invariant every truffles: List<Int> { @allows(truffles) == part.is_met_by(truffles) }

    @examine(clue, edit budget)
  }
}

inline fn Rewriter.next_clue(edit self) -> Int? {
  if not @is_largest_first { return @pending.pop() }
  loop {
    while @pending.pop() is some(clue) { @by_size.push((@clues[clue].size, clue), is_larger) }
    (size, largest) = try @by_size.pop(is_larger)
    if size == @clues[largest].size { return largest }
    @pending.push(largest)
  }
}

fn is_larger(a: (Int, Int), b: (Int, Int)) -> Bool { a > b }

fn Rewriter.links(self) -> Int { @clues.sum(clue => clue.patches.size) }

fn Rewriter.simplified(self) -> Simplified {
  Simplified { empty: @empty, full: @full, parts: @split() }
}

fn Rewriter.examine(edit self, clue: Int, edit budget: Budget) {
  proved require @is_valid()
  claim @is_same_as(old self)
  claim every truffles: List<Int> {
    if (old self).allows(truffles) { never (fails Impossible) }
  }

  @is_pending[clue] = false
  Clue { need, size, .. } = @clues[clue]
  if need < 0 or need > size { fail Impossible {} }
  if need == 0 or need == size {
    return @settle_all(@clues[clue].patches.reversed(), need > 0)
  }

  budget.spend(@find_neighbors(clue)) catch over {
    @queue(clue)
    fail over
  }

  for at in 0..@neighbors.size {
    (other, overlap) = @neighbors[at]
    if @reduce(clue, other, overlap) or @reduce(other, clue, overlap) { return @queue(clue) }
  }
}

// Lists the other clues that share cells with this one, and how many they share. It returns how
// many links it followed.
fn Rewriter.find_neighbors(edit self, clue: Int) -> Size {
  var links: Size = 0
  @neighbors.clear()
  for patch in @clues[clue].patches {
    links += @clues_of[patch].size
    for other in @clues_of[patch] {
      if other == clue { continue }
      if @overlaps[other] == 0 { @neighbors.push((other, 0)) }
      @overlaps[other] += @part.sizes[patch]
    }
  }

  for edit neighbor in @neighbors { neighbor.1 = replace(edit @overlaps[neighbor.0], 0) }
  if @is_largest_first { @neighbors.sort_by(neighbor => -neighbor.1) }
  links
}

// Returns whether it changed anything. The overlap only says what's worth trying.
fn Rewriter.reduce(edit self, inner: Int, outer: Int, overlap: Int) -> Bool {
  require inner != outer
  proved require @is_valid()
  claim @is_same_as(old self)

  beyond = @clues[inner].size - overlap
  if beyond == 0 {
    @take_out(inner, outer)
    return true
  }

  // The shared cells have no more than the outer clue's need, which may leave just enough room.
  if @clues[inner].need - @clues[outer].need < beyond { return false }
  own = @clues[inner].patches.filter(patch => not @clues[outer].patches.has(patch))
  if cells_in(own, @part.sizes) != beyond { panic("the overlap was counted correctly") }
  proof own_patches_are_full(@part, @clues[inner].patches, @clues[outer].patches, own)
  @settle_all(own, true)
  true
}

fn cells_in(patches: [Int], sizes: [Int]) -> Int {
  claim result == total(patches, sizes)

  var cells = 0
  for patch in patches { cells += sizes[patch] }
  cells
}

// The outer clue only has to speak for the rest of its cells.
fn Rewriter.take_out(edit self, inner: Int, outer: Int) {
  proved require @is_valid() and inner != outer
  claim @is_same_as(old self)

  Clue { need, patches, .. } = copy @clues[inner]
  @clues[outer].need -= need
  for at, patch in patches {
    invariant every clue in 0..@clues.size { clue == outer or @clues[clue] == (old @clues)[clue] }
    invariant every truffles: List<Int> {
      @clues[outer].shortfall(truffles)
        == (old @clues)[outer].shortfall(truffles) - need + total(patches[..at], truffles)
    }

    @unlink(outer, patch)
  }
}

fn Rewriter.settle_all(edit self, patches: [Int], is_full: Bool) {
  proved require @is_valid()
  proved require every truffles: List<Int> {
    if @allows(truffles) {
      every patch in patches { is_settled(@part, truffles, patch, is_full) }
    }
  }

  claim @is_same_as(old self)

  for patch in patches { @settle(patch, is_full) }
}

fn Rewriter.settle(edit self, patch: Int, is_full: Bool) {
  require 0 <= patch < @part.sizes.size
  proved require @is_valid()
  proved require every truffles: List<Int> {
    if @allows(truffles) { is_settled(@part, truffles, patch, is_full) }
  }

  claim @is_same_as(old self)

  if is_full { @full.push(patch) } else { @empty.push(patch) }

  while @clues_of[patch].last() is some(clue) {
    if is_full { @clues[clue].need -= @part.sizes[patch] }
    @unlink(clue, patch)
  }
}

fn Rewriter.unlink(edit self, clue: Int, patch: Int) {
  require 0 <= clue < @clues.size
  proved require @is_valid()
  claim @has_settled_like(old self)
  claim every other in 0..@clues.size { other == clue or @clues[other] == (old @clues)[other] }
  claim every truffles: List<Int> {
    @clues[clue].shortfall(truffles)
      == (old @clues)[clue].shortfall(truffles) + (truffles.get(patch) else 0)
  }

  @queue(clue)
  at = @clues[clue].patches.find(patch) else panic("the clue has the patch")
  @clues[clue].size -= @part.sizes[patch]
  @clues[clue].patches.remove(at)
  @clues_of[patch].retain(other => other != clue)
}

fn Rewriter.queue(edit self, clue: Int) {
  if not replace(edit @is_pending[clue], true) { @pending.push(clue) }
}

// Collects each connected part, breadth first.
fn Rewriter.split(self) -> List<Part> {
  var numbers = List<Int?>.filled(@clues.size, none), order = List<Int>(), row = List<Int>()
  var is_taken = List.filled(@part.patch_count(), false), pieces = List<Part>()
  for first in 0..@clues.size {
    if @clues[first].size == 0 or numbers[first] is not none { continue }
    var piece = Part {}
    numbers[first] = 0
    order = [first]
    while order.get(piece.needs.size) is some(next) {
      piece.needs.push(@clues[next].need)
      for patch in @clues[next].patches {
        if replace(edit is_taken[patch], true) { continue }
        row.clear()
        for clue in @clues_of[patch] {
          number = numbers[clue] else order.size
          if number == order.size { order.push(clue) }
          numbers[clue] = number
          row.push(number)
        }

        piece.add_patch(@part.groups[patch], @part.sizes[patch], row)
      }
    }

    pieces.push(piece)
  }

  pieces
}
