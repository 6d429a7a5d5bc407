// Holds limits and calls to their memory and time, on boards with thousands of parts.
import truffles { Cell }
import ./support/scattered { ScatteredGame }
import ./support/promise { one_call }

fn main() {
  board = ScatteredGame.new(1000, 70_000).board()
  if [Cell { x: 364, y: 799 }, Cell { x: 431, y: 492 }].any(cell => board.get(cell) != :empty(0)) {
    panic("the game has the wrong digs")
  }

  promise.solve_within(board, 100 * one_call)
  promise.refresh_within(board, 100 * one_call)
  promise.advance(board, 100)
  promise.refresh_within(ScatteredGame.new(2000, 400_000).board(), 1000 * one_call)
}
