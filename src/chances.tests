import random
import ./samples { covered }

test "the lists have just the covered cells with a chance of 0 or 1" (seed: Int) {
  var rng = random.new(seed)
  (width, height) = (rng.below(20), rng.below(12))
  var chances = covered(width, height, rng.below(3), rng.below(3))
  var safes = List<Cell>(), finds = List<Cell>()
  for y in 0..height {
    for x in 0..width {
      (cell, group) = (Cell { x, y }, u32(rng.below(5)))
      chances.move(chances.frame.index_of(cell), if group < safe { group + safe } else { group })
      if group < safe {
        chances.dig(cell, if group == dug_truffle { :truffle(none) } else { :empty(none) })
      }

      if group >= safe and chances.chance(cell) == 0.0 { safes.push(cell) }
      if group >= safe and chances.chance(cell) == 1.0 { finds.push(cell) }
    }
  }

  expect chances.safe_cells() == safes and chances.certain_finds() == finds
}

test "a cell in the margin is off the board" {
  (x, y) = each((-1, 0), (3, 0), (0, -1), (0, 2), (Int.max_value(), Int.min_value()))
  expect covered(3, 2, 1, 1).chance(Cell { x, y }) fails OffBoard { .. }
}
