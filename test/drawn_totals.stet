// On large boards of small parts, every dig and every total has to get its odds within seconds.
import random { Rng }
import truffles { Board, Scent, Tracker }
import ./support/scattered { ScatteredGame }
import ./support/games
import ./support/promise

// Each part has 1 truffle in its middle, or 4 at its corners. There's no ground.
fn crosses(count: Size) -> Board {
  rows = [". # # # . ", "# 1 # 1 # ", "# # . # # ", "# 1 # 1 # ", ". # # # . "]
  Board.parse(rows.map(row => row.repeat(count)).join("\n"), 0, Scent.square(1))
}

// Jumps between the two ends of the range, and lands at every scale of distance from them. The
// clues allow every `step`th total.
fn slide(board: Board, step: Size, edit rng: Rng) {
  var tracker = Tracker.new(board)
  (fewest, most) = games.range_of_totals(board)
  steps = (most - fewest) / step
  for bits in 0..=u64(steps).bit_width() {
    inside = step * min(steps, (1 << bits) / 2 + rng.below(1 << bits) / 2)
    for total in [fewest + inside, most - inside] {
      tracker.set_total(total)
      _ = promise.finish(edit tracker)
    }
  }
}

fn main() {
  var rng = random.new(1)
  var game = ScatteredGame.new(400, 16_000)
  var tracker = Tracker.new(game.board())
  for _ in 0..3 {
    slide(game.board(), 1, edit rng)
    for _ in 0..2000 {
      (cell, square) = game.dig()
      tracker.set(cell, square)
      if rng.chance(0.1) { _ = promise.finish(edit tracker) }
    }
  }

  slide(crosses(3000), 3, edit rng)
  slide(ScatteredGame.new(1000, 30_000).board(), 1, edit rng)
}
