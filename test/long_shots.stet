// Compares a large board's floats with its exact counts, where they need hundreds of bits.
import truffles { Board, Cell, Scent, Tracker }
import ./support/games
import ./support/promise

// The first part has a truffle in each of its 30 middles, or else in all its 62 corners. Then come
// 600 small parts and some ground.
fn chain_and_parts() -> Board {
  rows = [
    (". # # # ", ". ", "# . . . . . "),
    ("# 1 # 1 ", "# ", "# . 2 . 3 . "),
    ("# # . # ", "# ", "# . . . . . "),
    ("# 1 # 1 ", "# ", "# . . . . . "),
    (". # # # ", ". ", "# . . . . . "),
  ]

  drawing = rows.map(((link, end, part)) => link.repeat(30) + end + part.repeat(600))
  Board.parse(drawing.join("\n"), 0, Scent.square(1))
}

fn main() {
  var tracker = Tracker.new(chain_and_parts())
  (fewest, most) = games.range_of_totals(tracker.board)
  corner = Cell { x: 0, y: 0 }
  cells = [corner, Cell { x: 2, y: 2 }, Cell { x: 122, y: 0 }, Cell { x: 122, y: 4 }]
  for inside in [0, 1, 31, 32, 100] {
    for (total, decided) in [(fewest + inside, 0.0), (most - inside, 1.0)] {
      tracker.set_total(total)
      (chances, odds) = (promise.finish(edit tracker), truffles.solve(tracker.board))
      if (chances.chance(corner) == decided) != (inside < 32) { panic("the corner is wrong") }
      for cell in cells {
        // This panics unless the cell's exact count gives its float.
        _ = odds.layouts_with_truffle(cell)
        if chances.chance(cell) != odds.chance(cell) { panic("the floats differ") }
      }
    }
  }
}
