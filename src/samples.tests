// Helpers that the tests of several modules share.
import big { Nat }
import random
import ./board { Board }
import ./budget { Budget, OverBudget }
import ./chances { Chances }
import ./blame/clues { Clues }
import ./counted { Counted, Counter }
import ./frame { Frame }
import ./parts { Part }
import ./plan { Join, Planner }
import ./blame/regions { Region }
import ./scent { Scent }
import ./survey { Survey }

pub fn regions_in(drawing: Str) -> List<Region> {
  regions.split(Clues.of(Board.parse(drawing, 0, Scent.square(1))))
}

pub fn parts_in(drawing: Str) -> List<Part> { regions_in(drawing).map(region => region.part) }

pub fn covered(width: Size, height: Size, margin_x: Size, margin_y: Size) -> Chances {
  board = Board.new(width, height, 0, Scent.square(0))
  frame = Frame.around(board, margin_x, margin_y)
  Chances.of(board, frame, Survey.of(board, frame).groups)
}

pub fn nats(numbers: [u64]) -> List<Nat> { numbers.map(number => Nat.from_u64(number)) }

// The largest part of a board on which a wide scent has been smelled at scattered cells.
pub fn tangle(seed: Int) -> Part {
  var rng = random.new(seed), board = Board.new(12, 10, 0, Scent.square(2))
  hidden = List.filled_by(120, _ => rng.chance(0.25))
  for index in 0..120 {
    if hidden[index] or not rng.chance(0.2) { continue }
    var clue = 0
    board.each_smelled(index, other => { clue += Int(hidden[other]) })
    board.set(board.cell_at(index), :empty(clue))
  }

  found = regions.split(Clues.of(board)).map(region => region.part)
  found.max_by(part => part.patch_count()) else panic("there's a clue")
}

pub fn planned(part: Part) -> List<Join> {
  var planner = Planner.new(part), budget = Budget.unlimited()
  planner.run(part, edit budget)
}

// Each part's groups are numbered on from the last one's.
pub fn counted_in(drawing: Str) -> List<Counted> {
  var counter = Counter.new(), budget = Budget.unlimited(), groups = chances.first_patch
  parts_in(drawing).map(part => {
    var counted = Counted {}
    counter.count(part, true, edit counted, edit budget)
    for edit group in counted.groups { group += groups }
    groups += u32(part.patch_count())
    counted
  })
}

// Calls a stage with one slice after another until it ends, and returns the work that it was
// charged.
pub fn in_slices<E>(slice: Size, stage: fn(edit Budget) fails E | OverBudget) -> Int {
  var work = 0
  loop {
    var budget = Budget.sliced(slice), is_done = true
    stage(edit budget) catch OverBudget(_) { is_done = false }
    work += Budget.unlimited().work - budget.work
    if is_done { return work }
  }
}
