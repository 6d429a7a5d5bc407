// Counts one tangled board from frame to frame.
import truffles { Board, Cell, Chances, Known, Scent, Tracker }
import ./support/calls { Calls }
import ./support/promise { one_call }

const rows: List<Text> = [
  ". . . . 4 . . . . . . . . 3 . . . 4 . . . . . . . . . . . .",
  ". . . . . . 3 . . 4 . 5 . . . . 3 . . . . . 4 5 . . * . . 2",
  ". . 3 . . . 4 . 5 . . . . . . . . . . . . 7 . . . . . . . 2",
  ". 2 . . . . . . 5 . . . . . . . . . . . . . . . . 4 . . 3 .",
  ". 1 . . 2 . . . . . * 8 8 7 7 . . . . . . . . . . . . . . .",
  ". . 2 . . . . . . . 5 . . . 7 . . . . . . . . 5 6 4 . . . .",
  ". . . . 4 . . . . . * . * . . . . . . . . . . . . . . . 2 .",
  ". . . . . . * . 9 8 . . . . . 7 . . . . 4 . . 4 . . . 2 . .",
  ". . . . . . 6 . . * . . 10 . . . . . . . . * . . 4 2 . . 1 1",
  ". . . . . 6 . . . . . . . . . . 6 . * 5 . . 7 . . . . . . .",
  ". . . 5 . * . 10 . 10 . . . * * . . . . . . . . . . . . . . .",
  ". 2 * 4 . . . . * . 7 . 6 . 6 . 6 . . . . . . . . . . . . .",
  ". . 1 . . . 4 5 . 4 4 . . * . . . . 3 . . . . . . . . 4 . 2",
  "# # # # # # # # # # # # # # # # # # # # # # # # # # # # # #",
  "# # # # # # # # # # # # # # # # # # # # # # # # # # # # # #",
  "# 1 . . 1 . . # # # # 1 . # # # . . . . # # # # # # # # # #",
]

fn tangle(total: Size = 84) -> Tracker {
  Tracker.new(Board.parse(rows.join("\n"), total, Scent.square(2)))
}

fn cells(pairs: [(Int, Int)]) -> List<Cell> { pairs.map(((x, y)) => Cell { x, y }) }

fn safe_by_one_clue() -> List<Cell> {
  cells([(0, 10), (1, 10), (2, 10), (4, 10), (0, 11), (4, 11), (0, 12), (1, 12), (3, 12), (4, 12)])
}

// Makes this many calls, none of which finishes, and returns what the last one knows.
fn after(calls: Size, edit tracker: Tracker, allowance: Size = one_call) -> Known {
  for _ in 1..calls { expect tracker.advance(allowance) is :unfinished(_) }
  :unfinished(known) = tracker.advance(allowance) else panic("the count is unfinished")
  known
}

fn expect_answer(chances: Chances) {
  right = cells([(27, 4), (28, 4), (29, 4), (26, 6), (26, 7), (26, 8), (26, 9), (26, 10)])
  safe = safe_by_one_clue() + right + cells([(5, 15), (6, 15)])
  expect chances.safe_cells() == safe.sorted_by(cell => (cell.y, cell.x))
  expect chances.certain_finds() == cells([(9, 11), (12, 15)])
  expect chances.chance(Cell { x: 0, y: 0 }) == 0.062130904025918705
  expect chances.chance(Cell { x: 16, y: 15 }) == 0.186430357854213
}

test "an easy board finishes in one call" {
  var tracker = Tracker.new(Board.parse(". 1 3 . .\n. . . . .", 3, Scent.square(1)))
  :finished(chances) = tracker.advance(one_call) else panic("the count is finished")
  expect chances.safe_cells() == cells([(0, 0), (4, 0), (0, 1), (4, 1)])
  expect chances.certain_finds() == cells([(3, 0), (3, 1)])
  expect chances.chance(Cell { x: 1, y: 1 }) == 0.5
}

test "with no allowance, the lists have what follows from one clue at a time" {
  var tracker = tangle()
  expect after(1, edit tracker, 0)
    == Known { safe_cells: safe_by_one_clue(), certain_finds: cells([(12, 15)]), work: 0 }
}

test "calls end with the answer, and no list loses a cell on the way" {
  set_time_limit(120s)
  var tracker = tangle(), calls = Calls {}
  allowance = each(one_call, 10_000)
  expect_answer(calls.finish(edit tracker, allowance))
  expect calls.count * allowance <= 230 * one_call and calls.most_spent < allowance + 4000
}

// Any change to a price is likely to move this number.
test "the count finishes on its 128th call" {
  set_time_limit(120s)
  var tracker = tangle()
  _ = after(127, edit tracker)
  expect tracker.advance(one_call) is :finished(_)
}

test "a quick part is listed by the third call, at either end of the board" {
  (drawn, y) = each((rows, 15), (rows.reversed(), 0))
  var tracker = Tracker.new(Board.parse(drawn.join("\n"), 84, Scent.square(2)))
  known = after(3, edit tracker)
  expect known.safe_cells.has(Cell { x: 5, y }) and known.safe_cells.has(Cell { x: 6, y })
}

// These are while the tangle is being swept, counted and weighed.
test "a dig keeps the work on the part that it doesn't touch" {
  set_time_limit(120s)
  var undug = tangle(), whole = Calls {}
  _ = whole.finish(edit undug, one_call)
  for first in [whole.count / 10, whole.count / 2, whole.count * 9 / 10] {
    var tracker = tangle(), rest = Calls {}
    _ = after(first, edit tracker)
    tracker.set(Cell { x: 2, y: 15 }, :empty(none))
    expect after(1, edit tracker).certain_finds.has(Cell { x: 3, y: 15 })
    expect rest.finish(edit tracker, one_call).chance(Cell { x: 0, y: 0 }) == 0.062130904025918705
    expect first + 1 + rest.count <= whole.count + 5
  }
}

test "a dig in the ground keeps the counting of the tangle, and only its weighing starts again" {
  set_time_limit(120s)
  var undug = tangle(), whole = Calls {}, counting = Calls {}, short = tangle(total: 20)
  _ = whole.finish(edit undug, one_call)
  expect counting.finish(edit short, one_call) fails :total(_, _, _)
  for first in [counting.count - 2, whole.count - 2] {
    var tracker = tangle(), rest = Calls {}
    _ = after(first, edit tracker)
    tracker.set(Cell { x: 16, y: 15 }, :empty(none))
    (chances, corner) = (rest.finish(edit tracker, one_call), Cell { x: 0, y: 0 })
    expect chances.chance(corner) == truffles.solve(tracker.board).chance(corner)
    expect rest.count <= whole.count - counting.count + 3
  }
}

test "nothing that was learned from a changed dig survives" {
  set_time_limit(120s)
  var tracker = tangle(), calls = Calls {}
  _ = after(20, edit tracker)
  tracker.set(Cell { x: 11, y: 15 }, :empty(none))

  // The lists only grow, so the last has every cell that any had.
  chances = calls.finish(edit tracker, one_call)
  expect chances.certain_finds() == cells([(9, 11)])
  expect not chances.safe_cells().has(Cell { x: 12, y: 15 })
  expect chances.chance(Cell { x: 0, y: 0 }) == 0.06811747541257498
}

test "a false clue or a false total ends in a report, which then costs nothing" {
  set_time_limit(120s)
  var tracker = tangle(), short = tangle(total: 20), calls = Calls {}, more = Calls {}
  _ = after(20, edit tracker)
  tracker.set(Cell { x: 4, y: 15 }, :empty(4))
  _ = calls.finish(edit tracker, one_call) catch report {
    expect report == :clues(cells([(1, 15), (4, 15)]))
    expect more.finish(edit short, one_call) fails :total(20, 73, 109)
    expect short.advance(0) fails :total(20, 73, 109)
    return
  }

  panic("an impossible board gets no chances")
}

test "an abandoned count starts from nothing, and a refresh can finish one" {
  set_time_limit(120s)
  var tracker = tangle(), fresh = tangle()
  _ = after(20, edit tracker)
  tracker.abandon()
  expect tracker.board == fresh.board and after(1, edit tracker, 0) == after(1, edit fresh, 0)
  expect after(20, edit tracker) == after(20, edit fresh)
  expect_answer(tracker.refresh())
}

test "a refresh that gives up loses none of the count" {
  var tracker = tangle()
  before = after(3, edit tracker)
  expect tracker.refresh_within(each(0, one_call)) is none
  known = after(1, edit tracker, 0)
  expect known.safe_cells == before.safe_cells and known.work >= before.work
}

test "a total that decides cells doesn't have their part counted again" {
  set_time_limit(120s)
  var tracker = tangle(total: 107), calls = Calls {}
  expect calls.finish(edit tracker, one_call).safe_cells().size == 23 and calls.count <= 130
}

fn expect_answer_for_90(chances: Chances) {
  expect chances.chance(Cell { x: 0, y: 0 }) == 0.1055206662150603
  expect chances.chance(Cell { x: 16, y: 15 }) == 0.41396210271088896
}

test "a new total keeps the marks, and only has the parts weighed again" {
  set_time_limit(120s)
  var tracker = tangle(), first = Calls {}, rest = Calls {}
  before = first.finish(edit tracker, one_call)
  tracker.set_total(90)
  known = after(1, edit tracker, 0)
  expect known.safe_cells == before.safe_cells() and known.safe_cells.size == 20
  expect known.certain_finds == cells([(9, 11), (12, 15)])
  expect_answer_for_90(rest.finish(edit tracker, one_call))
  expect rest.count <= 60
}

test "a total that's corrected after its report only has the parts weighed" {
  set_time_limit(120s)
  var tracker = tangle(total: 20), first = Calls {}, rest = Calls {}
  if each(false, true) {
    expect tracker.refresh() fails :total(20, 73, 109)
  } else {
    expect first.finish(edit tracker, one_call) fails :total(20, 73, 109)
  }

  tracker.set_total(84)
  expect_answer(rest.finish(edit tracker, one_call))
  expect rest.count <= 60
}

test "a new total keeps a part that's half counted, and the work spent" {
  set_time_limit(120s)
  var tracker = tangle(), fresh = tangle(total: 80), rest = Calls {}, whole = Calls {}
  before = after(40, edit tracker)
  tracker.set_total(80)
  expect after(1, edit tracker, 0) == before
  expect rest.finish(edit tracker, one_call).chance(Cell { x: 0, y: 0 }) == 0.03176062591290304
  _ = whole.finish(edit fresh, one_call)
  expect 40 + 1 + rest.count <= whole.count + 5
}

test "a refresh after a new total fits a limit that a first one doesn't" {
  set_time_limit(120s)
  var tracker = tangle(), fresh = tangle(total: 90)
  _ = tracker.refresh()
  tracker.set_total(90)
  expect_answer_for_90(try tracker.refresh_within(70_000_000))
  expect fresh.refresh_within(70_000_000) is none
}

test "setting the same total before every call changes no outcome" {
  set_time_limit(120s)
  var tracker = tangle(), untouched = tangle()
  while untouched.advance(one_call) is :unfinished(known) {
    tracker.set_total(84)
    expect after(1, edit tracker) == known
  }

  for allowance in [one_call, 0] {
    tracker.set_total(84)
    :finished(chances) = tracker.advance(allowance) else panic("both finish together")
    expect_answer(chances)
  }
}

test "the parts outlast totals that decide their cells, and weighings that are cut short" {
  set_time_limit(120s)
  var tracker = tangle(total: 73)
  _ = tracker.refresh()
  for (total, safe, certain) in [(107, 23, 2), (109, 135, 46), (74, 30, 4), (84, 20, 2)] {
    var calls = Calls {}
    tracker.set_total(90)
    _ = after(10, edit tracker)
    tracker.set_total(total)
    chances = calls.finish(edit tracker, one_call)
    expect chances.safe_cells().size == safe and chances.certain_finds().size == certain
    expect calls.count <= 60
  }

  expect_answer(tracker.refresh())
}

test "cells that the total decided stay listed as it slides to the end of its range" {
  set_time_limit(120s)
  (near, end) = each((74, 73), (108, 109))
  var tracker = tangle(total: near), calls = Calls {}
  before = tracker.refresh()
  tracker.set_total(84)
  expect after(1, edit tracker).safe_cells.size == 20 and before.safe_cells().size >= 30
  for total in [near, end] {
    tracker.set_total(total)
    calls.known = after(1, edit tracker, 0)
    expect calls.known.safe_cells == before.safe_cells()
    expect calls.known.certain_finds == before.certain_finds()
  }

  _ = calls.finish(edit tracker, one_call)
}

test "the parts outlast a dig that shows the total to be too low" {
  set_time_limit(120s)
  var tracker = tangle(total: 73)
  expect tracker.refresh().chance(Cell { x: 16, y: 15 }) == 0.0
  tracker.set(Cell { x: 16, y: 15 }, :truffle(none))
  expect tracker.refresh_within(0) fails :total(73, 74, 109)
  tracker.set_total(84)
  expect tracker.refresh_within(70_000_000) is not none
}

test "after a call and an undo, refreshes keep their work unless the count is abandoned" {
  set_time_limit(120s)
  var tracker = tangle()
  (corner, is_call_first, is_abandoned) =
    (Cell { x: 0, y: 0 }, each(false, true), each(false, true))
  if is_call_first { _ = after(1, edit tracker) }
  tracker.set(corner, :empty(none))
  if not is_call_first { _ = after(1, edit tracker) }
  tracker.set(corner, :covered)
  if is_abandoned {
    tracker.abandon()
    for _ in 0..4 { expect tracker.refresh_within(70_000_000) is none }
  } else {
    var peeked = copy tracker
    expect after(1, edit peeked, 0).work == 0
    expect tracker.refresh_within(70_000_000) is none
    expect_answer(try tracker.refresh_within(70_000_000))
  }
}
