import ./scent { Scent }

fn column(x: Int) -> Cell { Cell { x, y: 0 } }

test "each view of a cell's odds" {
  var pool = Pool { truffles: 3, whole: Nat.from_u64(8) }
  pool.add([0, 1], Nat.zero())
  pool.add([2, 3], Nat.from_u64(8))
  pool.add([4], Nat.from_u64(2))
  pool.add([5], Nat.from_u64(6))
  odds = Odds.of(Board.parse("# . * . . .", 3, Scent.knight()), Nat.from_u64(20), [pool])
  expect odds.safe_cells() == [column(1)] and odds.certain_finds() == [column(3)]
  expect List.filled_by(6, x => "{odds.fraction(column(x))}").join(" ") == "0/1 0/1 1/1 1/1 1/4 3/4"
  expect odds.layouts_with_truffle(column(5)) == Nat.from_u64(15)
  expect odds.chance(column(4)) == 0.25
  expect odds.chance(column(6)) fails OffBoard { .. }
}

test "a pool with a wrong share doesn't add up" {
  share = each(1..=3)
  var pool = Pool { truffles: 1, whole: Nat.from_u64(4) }
  pool.add([0, 1], Nat.from_u64(u64(share)))
  expect pool.adds_up() == (share == 2)
}
