// Prints the board of 400 by 400 with 20,000 scattered digs, as a drawing for the demo.
import ../test/support/scattered { ScatteredGame }

fn main() {
  board = ScatteredGame.new(400, 20_000).board()
  for row in board.squares.chunks(board.width) {
    Console.print(row.map(square => square.clue().map(clue => "{clue}") else ".").join(" "))
  }
}
