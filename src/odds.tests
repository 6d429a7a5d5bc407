import ./board { Board }
import ./scent { Scent }
import ./solver

fn column(x: Int) -> Cell { Cell { x, y: 0 } }

test "each view of a cell's odds" {
  var budget = Budget.unlimited()
  board = Board.parse("0 . *1 . . 1 . . 1 . 1 . . . .", 6, Scent.square(1))
  odds = solver.odds_of(board, edit budget)
  expect odds.layouts == Nat.from_u64(12) and odds.exact is none
  expect odds.safe_cells() == [column(1)] and odds.certain_finds() == [column(3)]
  expect List.filled_by(15, x => "{odds.fraction(column(x))}").join(" ")
    == "0/1 0/1 1/1 1/1 1/2 0/1 1/2 1/2 0/1 1/2 0/1 1/2 1/2 1/2 1/2"
  expect odds.layouts_with_truffle(column(7)) == Nat.from_u64(6)
  expect odds.chance(column(4)) == 0.5
  expect odds.chance(column(15)) fails OffBoard { .. }
}
