// Random games that have been partly dug.
import random { Rng }
import truffles { Board, Cell, Offset, Scent, Square }
import ./plain

// `hidden` is the layout that the clues came from.
pub data Game { board: Board, hidden: List<Bool> }

pub fn any_scent(edit rng: Rng) -> Scent {
  match rng.below(6) {
    0 | 1 => Scent.square(1)
    2 => Scent.diamond(i32(rng.between(1, 2)))
    3 => Scent.knight()
    else => Scent.of(List.filled_by(rng.below(12), _ => {
      Offset { dx: i32(rng.between(-2, 2)), dy: i32(rng.between(-1, 1)) }
    }))
  }
}

// `density` is each cell's chance of a truffle.
pub fn Game.new(width: Size, height: Size, density: F64, take scent: Scent, edit rng: Rng) -> Game {
  hidden = List.filled_by(width * height, _ => rng.chance(density))
  Game { board: Board.new(width, height, plain.truffles_in(hidden), scent), hidden }
}

// Digs this many cells, each of which gives a clue with this chance.
pub fn Game.dig(edit self, count: Size, clue_chance: F64, edit rng: Rng) {
  for cell in rng.sample(plain.cells_of(@board), count) {
    @board.set(cell, @square_at(cell, rng.chance(clue_chance)))
  }
}

// Returns what digging the cell shows.
pub fn Game.square_at(self, cell: Cell, has_clue: Bool) -> Square {
  clue: Size? = if has_clue { plain.smelled(@board, @hidden, cell) } else { none }
  if @hidden[cell.y * @board.width + cell.x] { :truffle(clue) } else { :empty(clue) }
}

// The same, but its clue is one too high.
pub fn Game.false_square_at(self, cell: Cell) -> Square {
  clue = plain.smelled(@board, @hidden, cell) + 1
  if @hidden[cell.y * @board.width + cell.x] { :truffle(clue) } else { :empty(clue) }
}

pub fn with_total(board: Board, total: Size) -> Board {
  var changed = Board.new(board.width, board.height, total, board.scent)
  for at, cell in plain.cells_of(board) { changed.set(cell, board.squares[at]) }
  changed
}

pub fn any_game(edit rng: Rng) -> Game {
  density = 0.1 + 0.5 * rng.float()
  Game.new(rng.between(1, 12), rng.between(1, 6), density, any_scent(edit rng), edit rng)
}

// These have enough clues for parts to be simplified, planned as trees and weighed in 126 bits.
pub fn large_game(edit rng: Rng) -> Game {
  (width, height, scent, digs) = match rng.below(4) {
    0 => (30, 16, Scent.square(1), rng.between(100, 200))
    1 => (30, 16, Scent.knight(), rng.between(100, 180))
    2 => (20, 12, Scent.diamond(2), rng.between(70, 110))
    else => (16, 7, Scent.square(2), rng.between(30, 50))
  }

  var game = Game.new(width, height, 0.2 + 0.1 * rng.float(), scent, edit rng)
  game.dig(digs, 1.0, edit rng)
  game
}

pub fn any_square(game: Game, cell: Cell, edit rng: Rng) -> Square {
  clue: Size? = if rng.chance(0.5) { rng.below(5) } else { none }
  match rng.below(8) {
    0 => :covered
    1 | 2 => :empty(clue)
    3 => :truffle(clue)
    else => game.square_at(cell, rng.chance(0.7))
  }
}
