// Rewrites a part's clues as smaller ones that allow the same layouts.
//
// A game soon has clues that lie inside others, or that force each other's cells. Each of those
// would widen the frontier, and left as they are they can cost a sweep a thousand times more.
import ./budget { Budget }
import ./parts { Impossible, Part }

// The groups that turned out to be empty or full, and the connected parts that the others form.
pub data Simplified { empty: List<u32> = [], full: List<u32> = [], parts: List<Part> = [] }

pub fn simplify(part: Part, edit budget: Budget) -> Simplified {
  var clues = part.needs.map(need => Clue { need })
  for patch, size in part.sizes {
    for clue in part.clues_of.row(patch) {
      clues[clue].size += size
      clues[clue].patches.push(patch)
    }
  }

  var rewriter = Rewriter {
    part,
    clues,
    clues_of: List.filled_by(part.patch_count(), patch => copy part.clues_of.row(patch)),
    pending: List.filled_by(part.needs.size, clue => clue),
    overlaps: List.filled(part.needs.size, 0),
  }

  while rewriter.pending.pop() is some(clue) { rewriter.examine(clue, edit budget) }
  rewriter.split()
  rewriter.found
}

// `size` is the number of cells in its patches.
data Clue { need: Int, size: Int = 0, patches: List<Int> = [], is_pending: Bool = true }

type Rewriter {
  part: read Part,
  clues: List<Clue>,
  clues_of: List<List<Int>>,
  pending: List<Int>,
  overlaps: List<Int>,  // This is all zeros between calls.
  neighbors: List<(Int, Int)> = [],
  found: Simplified = Simplified {},
}

fn Rewriter.examine(edit self, clue: Int, edit budget: Budget) {
  @clues[clue].is_pending = false
  Clue { need, size, .. } = @clues[clue]
  if need < 0 or need > size { fail Impossible {} }
  if need == 0 or need == size {
    while @clues[clue].patches.last() is some(patch) { @settle(patch, need > 0) }
    return
  }

  @find_neighbors(clue, edit budget)
  for at in 0..@neighbors.size {
    (other, overlap) = @neighbors[at]
    if @reduce(clue, other, overlap) or @reduce(other, clue, overlap) { return @queue(clue) }
  }
}

// Lists the other clues that share cells with this one, and how many they share.
fn Rewriter.find_neighbors(edit self, clue: Int, edit budget: Budget) {
  @neighbors.clear()
  for patch in @clues[clue].patches {
    budget.spend(@clues_of[patch].size)
    for other in @clues_of[patch] {
      if other == clue { continue }
      if @overlaps[other] == 0 { @neighbors.push((other, 0)) }
      @overlaps[other] += @part.sizes[patch]
    }
  }

  for edit neighbor in @neighbors { neighbor.1 = replace(edit @overlaps[neighbor.0], 0) }
}

// Returns whether it changed anything.
fn Rewriter.reduce(edit self, inner: Int, outer: Int, overlap: Int) -> Bool {
  beyond = @clues[inner].size - overlap
  if beyond == 0 {
    // The outer clue only has to speak for the rest of its cells.
    @clues[outer].need -= @clues[inner].need
    for patch in copy @clues[inner].patches { @unlink(outer, patch) }
    return true
  }

  // The shared cells have no more than the outer clue's need, which may leave just enough room.
  if @clues[inner].need - @clues[outer].need < beyond { return false }
  for patch in @clues[inner].patches.filter(patch => not @clues_of[patch].has(outer)) {
    @settle(patch, true)
  }

  true
}

fn Rewriter.settle(edit self, patch: Int, is_full: Bool) {
  edit groups = if is_full { @found.full } else { @found.empty }
  groups.push(@part.groups[patch])
  while @clues_of[patch].last() is some(clue) {
    if is_full { @clues[clue].need -= @part.sizes[patch] }
    @unlink(clue, patch)
  }
}

fn Rewriter.unlink(edit self, clue: Int, patch: Int) {
  @queue(clue)
  @clues[clue].size -= @part.sizes[patch]
  @clues[clue].patches.retain(other => other != patch)
  @clues_of[patch].retain(other => other != clue)
}

fn Rewriter.queue(edit self, clue: Int) {
  if not replace(edit @clues[clue].is_pending, true) { @pending.push(clue) }
}

// Collects each connected part, breadth first.
fn Rewriter.split(edit self) {
  var numbers = List<Int?>.filled(@clues.size, none), order = List<Int>(), row = List<Int>()
  var is_taken = List.filled(@part.patch_count(), false)
  for first in 0..@clues.size {
    if @clues[first].size == 0 or numbers[first] is not none { continue }
    var piece = Part {}
    numbers[first] = 0
    order = [first]
    while order.get(piece.needs.size) is some(next) {
      piece.needs.push(@clues[next].need)
      for patch in @clues[next].patches {
        if replace(edit is_taken[patch], true) { continue }
        row.clear()
        for clue in @clues_of[patch] {
          number = numbers[clue] else order.size
          if number == order.size { order.push(clue) }
          numbers[clue] = number
          row.push(number)
        }

        piece.add_patch(@part.groups[patch], @part.sizes[patch], row)
      }
    }

    @found.parts.push(piece)
  }
}
