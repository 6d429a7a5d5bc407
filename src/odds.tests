import ./board { Board }
import ./scent { Scent }
import ./solver

fn column(x: Int) -> Cell { Cell { x, y: 0 } }

test "each view of a cell's odds" {
  var budget = Budget.unlimited()
  board = Board.parse("0 . *1 . . 1 . . 1 . 1 . . . .", 6, Scent.square(1))
  odds = solver.odds_of(board, edit budget)
  expect odds.layouts == Nat.from_u64(12) and odds.exact is none
  expect odds.safe_cells() == [column(1)] and odds.certain_finds() == [column(3)]
  expect List.filled_by(15, x => "{odds.fraction(column(x))}").join(" ")
    == "0/1 0/1 1/1 1/1 1/2 0/1 1/2 1/2 0/1 1/2 0/1 1/2 1/2 1/2 1/2"
  expect odds.layouts_with_truffle(column(7)) == Nat.from_u64(6)
  expect odds.chance(column(4)) == 0.5
  expect odds.chance(column(15)) fails OffBoard { .. }
}

test "counts that are off by one don't add up, where the parts were weighed in 126 bits" {
  var budget = Budget.unlimited()
  board = Board.parse("* " + ". 1 . 1 . ".repeat(150) + ". . .", 226, Scent.square(1))
  var odds = solver.odds_of(board, edit budget)
  expect odds.exact is none and odds.whole.bit_length() > 126 and odds.adds_up_to(226)
  match each(0..4) {
    0 => odds.whole = odds.whole.add(Nat.from_u64(1))
    1 => odds.ground_truffles = odds.ground_truffles.add(Nat.from_u64(1))
    2 => odds.joint.at(74)[0] ^= 1
    else => odds.parts[0].fewest += 1
  }

  expect not odds.adds_up_to(226)
}
