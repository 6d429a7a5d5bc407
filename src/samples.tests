// Helpers that the tests of several modules share.
import big { Nat }
import random
import ../test/support/games { Game }
import ./board { Board }
import ./budget { Budget, OverBudget }
import ./chances { Chances }
import ./blame/clues { Clues }
import ./counted { Counted, Counter }
import ./counts { Counts }
import ./demand { Demand }
import ./fixed { Divisor }
import ./rounding { round }
import ./frame { Frame }
import ./parts { Part }
import ./plan { Join, Planner }
import ./blame/regions { Region }
import ./scent { Scent }
import ./survey { Survey }
import ./weigher { Weigher }

pub fn regions_in(drawing: Str) -> List<Region> {
  regions.split(Clues.of(Board.parse(drawing, 0, Scent.square(1))))
}

// Lists the cells of each patch in a drawing's first region. They're the open ones that just its
// clues smell.
pub fn patch_cells_in(drawing: Str) -> List<List<Int>> {
  clues = Clues.of(Board.parse(drawing, 0, Scent.square(1)))
  Region { part, board_clues } = regions.split(clues)[0]
  open = List.filled_by(clues.statuses.size, at => at).filter(at => clues.statuses[at] is :open)
  List.filled_by(part.patch_count(), patch => {
    noses = part.clues_of.row(patch).map(clue => board_clues[clue])
    cells = open.filter(at => clues.clues_of.row(at) == noses)
    expect cells.size == part.sizes[patch]
    cells
  })
}

pub fn parts_in(drawing: Str) -> List<Part> { regions_in(drawing).map(region => region.part) }

pub fn covered(width: Size, height: Size, margin_x: Size, margin_y: Size) -> Chances {
  board = Board.new(width, height, 0, Scent.square(0))
  frame = Frame.around(board, margin_x, margin_y)
  Chances.of(board, frame, Survey.of(board, frame).groups)
}

pub fn nats(numbers: [u64]) -> List<Nat> { numbers.map(number => Nat.from_u64(number)) }

pub fn narrow(take words: List<u64>) -> Counts { Counts { limbs: 1, words } }

// The largest part of a board on which a wide scent has been smelled at scattered cells.
pub fn tangle(seed: Int, radius: scent.Radius = 2, dug: F64 = 0.2) -> Part {
  var rng = random.new(seed), game = Game.new(12, 10, 0.25, Scent.square(radius), edit rng)
  for cell in game.cells() {
    if not game.has_truffle(cell) and rng.chance(dug) { game.dig_at(cell) }
  }

  found = regions.split(Clues.of(game.board)).map(region => region.part)
  found.max_by(part => part.patch_count()) else panic("there's a clue")
}

// A part whose clues each need 1 truffle, and each smell the first cell and one other of their own.
// They're all unfinished at once.
pub fn star(clues: Size) -> Part {
  var part = Part { needs: List.filled(clues, 1) }
  part.add_patch(0, 1, List.filled_by(clues, clue => clue))
  for clue in 0..clues { part.add_patch(u32(clue + 1), 1, [clue]) }
  part
}

pub fn planned(part: Part) -> List<Join> {
  var planner = Planner.new(part), budget = Budget.unlimited()
  planner.run(part, edit budget)
}

// Each part's groups are numbered on from the last one's.
pub fn counted_in(drawing: Str) -> List<Counted> {
  var counter = Counter.new(), budget = Budget.unlimited(), groups = chances.first_patch
  parts_in(drawing).map(part => {
    var counted = Counted {}
    counter.count(part, true, edit counted, edit budget)
    for edit group in counted.groups { group += groups }
    groups += u32(part.patch_count())
    counted
  })
}

// Calls a stage with one slice after another until it ends, and returns the work that it was
// charged.
pub fn in_slices<E>(slice: Size, stage: fn(edit Budget) fails E | OverBudget) -> Int {
  var work = 0
  loop {
    var budget = Budget.sliced(slice), is_done = true
    stage(edit budget) catch OverBudget(_) { is_done = false }
    work += Budget.unlimited().work - budget.work
    if is_done { return work }
  }
}

// Parts with from 0 to 3 spare truffles.
const shapes: List<Text> = [". 1 . 1 .", ". 1 .", ". 2 . 3 .", ". 3 . 2 . 2 . 3 .", ". 1 . 5 ."]

pub fn some_parts(count: Size, edit rng: random.Rng) -> List<Counted> {
  middle = List.filled_by(count, _ => shapes[rng.below(shapes.size)]).join(" # ")
  edge = middle.words().map(word => if word == "#" { "#" } else { "." }).join(" ")
  counted_in("{edge}\n{middle}\n{edge}")
}

pub fn demand_of(parts: [Counted], ground: Size, spare: Int) -> Demand {
  Demand { ground, spare, most: parts.sum(part => part.leeway()) }
}

// Lists the groups whose chances `exact_chances` returns.
pub fn weighed_groups(parts: [Counted], demand: Demand) -> List<u32> {
  var groups = parts.filter(part => part.leeway() > 0).flat_map(part => part.groups)
  if demand.ground > 0 { groups.insert(0, chances.ground) }
  groups
}

// Returns the chance of any ground and then those of the varying parts, from exact arithmetic.
pub fn exact_chances(parts: [Counted], demand: Demand) -> List<F64> {
  var budget = Budget.unlimited(), counter = Counter.new()
  varying = parts.filter(part => part.leeway() > 0)
  var weigher = Weigher.exact(varying.map(part => part.layouts), demand)
  weighed = weigher.run(edit budget)
  cells = Nat.from_u64(u64(demand.ground))
  var found = List<F64>()
  if demand.ground > 0 {
    found.push(round(weighed.ground_truffles, weighed.whole.mul(cells)))
  }

  for at, part in varying {
    shares = counter.shares(part, weighed.weights[at], weighed.whole.limbs.size, edit budget)
    found.append(shares.numbers().map(share => round(share, weighed.whole)))
  }

  found
}

// A part with one cell, which is empty in `empty` of its layouts and has a truffle in `full`.
pub fn lopsided(group: Int, empty: u64, full: u64) -> Counted {
  Counted {
    groups: [u32(group)],
    patches: [counted.Patch { number: 0, size: 1 }],
    layouts: Counts { limbs: 1, words: [empty, full] },
    shares: Counts { limbs: 1, words: [0, full] },
    given: [0, Divisor.of([full]).fraction([full])],
  }
}
