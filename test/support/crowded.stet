// Small boards with wide scents, whose clues nearly all overlap.
import random { Rng }
import truffles { Board, Cell, Scent }
import ./games { Game }

const rows: List<Text> = [
  " .  .  .  . 13  .  . 18  .  .  .  .",
  " .  . 13 16 18  .  .  .  .  .  . 15",
  " .  .  .  .  .  . 28  .  .  . 20  .",
  " . 17  . 23  .  . 31 30  . 23  .  .",
  "16  . 22  . 30  .  .  . 30  .  .  .",
  "17  . 24 28  .  .  .  . 32  .  .  .",
  " .  . 26  .  .  . 33  .  .  . 22  .",
  " . 21  .  .  .  .  . 29  .  .  . 17",
  "16  .  .  . 28  . 28 27 26  .  .  .",
  " . 21 22  .  .  .  . 24  .  .  .  .",
  " . 19  .  . 25 25  . 21  . 15  . 10",
  " .  .  .  .  .  .  .  .  . 14  . 10",
]

pub fn drawn() -> Board { Board.parse(rows.join("\n"), 43, Scent.square(5)) }

// One in four has a false clue.
pub fn any_board(edit rng: Rng) -> Board {
  (side, scent) = (rng.between(10, 15), Scent.square(i32(rng.between(3, 6))))
  var game = Game.burying(side, side, side * side * rng.between(20, 40) / 100, scent, edit rng)
  dug = rng.sample(game.cells(), side * side * rng.between(35, 55) / 100)
  for cell in dug { game.dig_at(cell) }
  var board = copy game.board
  if rng.chance(0.35) and board.get(dug[0]) is :empty(some(clue)) {
    board.set(dug[0], :empty(clue + 1))
  }

  board
}

// Each of the way's three bits mirrors a square board: across, down or along its diagonal.
pub fn turned(given: Board, way: Int) -> Board {
  var board = copy given
  side = given.width
  for at, square in given.squares {
    x = if way & 1 == 0 { at % side } else { side - 1 - at % side }
    y = if way & 2 == 0 { at / side } else { side - 1 - at / side }
    board.set(if way & 4 == 0 { Cell { x, y } } else { Cell { x: y, y: x } }, square)
  }

  board
}
