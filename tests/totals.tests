// Changes the total of a board or a tracker. The cases on the tangle are in tangle.tests.
import truffles { Board, Cell, Scent }

fn small(total: Size) -> Board {
  Board.parse(". 1 3 . . .\n. . . . . .", total, Scent.square(1))
}

const far = Cell { x: 4, y: 0 }

test "a board's new total changes the next solve, and not the odds from the last" {
  var board = small(4)
  before = truffles.solve(board)
  board.set_total(5)
  after = truffles.solve(board)
  expect board == small(5)
  expect "{after.layouts} {after.fraction(far)}" == "12 1/2"
  expect "{before.layouts} {before.fraction(far)}" == "8 1/4"
}
