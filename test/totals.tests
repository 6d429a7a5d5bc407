// Changes the total of a board or a tracker. The cases on the tangle are in tangle.tests.
import truffles { Board, Cell, Scent, Tracker }

fn small(total: Size) -> Board {
  Board.parse(". 1 3 . . .\n. . . . . .", total, Scent.square(1))
}

const far = Cell { x: 4, y: 0 }

fn column(x: Int) -> List<Cell> { [Cell { x, y: 0 }, Cell { x, y: 1 }] }

test "a board's new total changes the next solve, and not the odds from the last" {
  var board = small(4)
  before = truffles.solve(board)
  board.set_total(5)
  after = truffles.solve(board)
  expect board == small(5)
  expect "{after.layouts} {after.fraction(far)}" == "12 1/2"
  expect "{before.layouts} {before.fraction(far)}" == "8 1/4"
}

test "a dig may follow a new total" {
  var tracker = Tracker.new(small(4))
  _ = tracker.refresh()
  tracker.set_total(5)
  expect tracker.board == small(5)
  tracker.set(Cell { x: 5, y: 1 }, :truffle(none))
  expect tracker.board.truffles == 5
  chances = tracker.refresh()
  expect chances.chance(far) == 0.3333333333333333 and chances.chance(Cell { x: 1, y: 1 }) == 0.5
  expect chances.safe_cells() == column(0) and chances.certain_finds() == column(3)
}

test "any total is accepted, and one that doesn't fit is reported" {
  var tracker = Tracker.new(small(4))
  _ = tracker.refresh()
  tracker.set_total(0)
  expect tracker.refresh() fails :total(0, 3, 7)
  tracker.set_total(13)
  expect tracker.refresh() fails :total(13, 3, 7)
  tracker.set_total(6)
  expect tracker.refresh().chance(far) == 0.75
  tracker.set_total(1 << 56)
  expect tracker.refresh() fails :total(0x100_0000_0000_0000, 3, 7)
}

test "a cell that only the old total decided isn't listed for the new one" {
  var tracker = Tracker.new(Board.parse("0 . . 1 . 1 . # .", each(1, 3), Scent.square(1)))
  before = tracker.refresh()
  tracker.set_total(2)
  :unfinished(known) = tracker.advance(0) else panic("it isn't weighed yet")
  expect known.safe_cells == [Cell { x: 1, y: 0 }] and known.certain_finds.is_empty()
  expect before.safe_cells().size + before.certain_finds().size == 5
}

test "a report about the clues outlasts a new total" {
  var tracker = Tracker.new(Board.parse(". 1 . 4\n. . . .", 3, Scent.square(1)))
  expect tracker.advance(1_000_000) fails :clues(_)
  tracker.set_total(4)
  expect tracker.advance(0) fails :clues([Cell { x: 3, y: 0 }])
}

test "a tracker reports a total that the clues skip, and answers for those on either side" {
  var tracker = Tracker.new(Board.parse("# # . # #\n# # 1 # #\n. 1 . 1 .", 1, Scent.diamond(1)))
  middle = Cell { x: 2, y: 2 }
  expect tracker.refresh().certain_finds() == [middle]
  tracker.set_total(2)
  expect tracker.refresh() fails :total(2, 1, 3)
  tracker.set_total(3)
  chances = tracker.refresh()
  expect chances.safe_cells() == [middle]
  expect chances.certain_finds() == [Cell { x: 2, y: 0 }, Cell { x: 0, y: 2 }, Cell { x: 4, y: 2 }]
}
