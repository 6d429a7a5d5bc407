// Draws boards with many parts, any amount of ground and any total, and holds each way of counting
// them to its memory and time. The limits run out at every stage of the weighing.
import random { Rng }
import truffles { Board, Scent }
import ./support/scattered { ScatteredGame }
import ./support/games
import ./support/promise { one_call }

// The total of each of these varies.
const shapes: List<Text> = [". 1 . 1 .", ". 2 . 3 .", ". 3 . 2 . 2 . 3 .", ". 4 . 4 . 4 ."]

fn strip(edit rng: Rng) -> Board {
  (shape, ground) = (shapes[rng.below(shapes.size)], rng.below(1 << rng.between(14, 19)))
  middle = "{shape} ".repeat(1 << rng.between(9, 15)) + ". ".repeat(ground)
  edge = ". ".repeat(middle.size / 2)
  Board.parse("{edge}\n{middle}\n{edge}", 0, Scent.square(1))
}

fn any_board(edit rng: Rng) -> Board {
  side = rng.between(60, 900)
  digs = side * side * rng.between(3, 13) / 100
  var board = if rng.chance(0.5) { strip(edit rng) } else { ScatteredGame.new(side, digs).board() }
  board.set_total(any_total(board, edit rng))
  board
}

// Half of these are near an end of the range, where 126 bits can't decide every chance.
fn any_total(board: Board, edit rng: Rng) -> Size {
  (fewest, most) = games.range_of_totals(board)
  inside = rng.between(0, most - fewest) >> [0, 0, 4, 12][rng.below(4)]
  if rng.chance(0.5) { fewest + inside } else { most - inside }
}

fn main() {
  for seed in 0..24 {
    var rng = random.new(seed)
    (board, calls) = (any_board(edit rng), 1 << rng.between(4, 8))
    promise.solve_within(board, calls * one_call)
    promise.refresh_within(board, calls * one_call)
    promise.advance(board, calls)
  }
}
