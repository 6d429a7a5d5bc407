// A small board with a wide scent, whose clues nearly all overlap.
import truffles { Board, Cell, Scent }

const rows: List<Text> = [
  " .  .  .  . 13  .  . 18  .  .  .  .",
  " .  . 13 16 18  .  .  .  .  .  . 15",
  " .  .  .  .  .  . 28  .  .  . 20  .",
  " . 17  . 23  .  . 31 30  . 23  .  .",
  "16  . 22  . 30  .  .  . 30  .  .  .",
  "17  . 24 28  .  .  .  . 32  .  .  .",
  " .  . 26  .  .  . 33  .  .  . 22  .",
  " . 21  .  .  .  .  . 29  .  .  . 17",
  "16  .  .  . 28  . 28 27 26  .  .  .",
  " . 21 22  .  .  .  . 24  .  .  .  .",
  " . 19  .  . 25 25  . 21  . 15  . 10",
  " .  .  .  .  .  .  .  .  . 14  . 10",
]

// Each of the way's three bits mirrors the board: across, down or along its diagonal.
pub fn turned(way: Int) -> Board {
  drawn = Board.parse(rows.join("\n"), 43, Scent.square(5))
  var board = copy drawn
  for at, square in drawn.squares {
    x = if way & 1 == 0 { at % 12 } else { 11 - at % 12 }
    y = if way & 2 == 0 { at / 12 } else { 11 - at / 12 }
    board.set(if way & 4 == 0 { Cell { x, y } } else { Cell { x: y, y: x } }, square)
  }

  board
}
