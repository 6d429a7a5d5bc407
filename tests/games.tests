// Random games that have been partly dug.
import random { Rng }
import truffles { Board, Cell, Offset, Scent, Square }
import ./plain

// `hidden` is the layout that the clues came from.
pub data Game { board: Board, hidden: List<Bool> }

pub fn any_scent(edit rng: Rng) -> Scent {
  match rng.below(6) {
    0 | 1 => Scent.square(1)
    2 => Scent.diamond(i32(rng.between(1, 2)))
    3 => Scent.knight()
    else => Scent.of(List.filled_by(rng.below(12), _ => {
      Offset { dx: i32(rng.between(-2, 2)), dy: i32(rng.between(-1, 1)) }
    }))
  }
}

// `density` is each cell's chance of a truffle.
pub fn Game.new(width: Size, height: Size, density: F64, take scent: Scent, edit rng: Rng) -> Game {
  hidden = List.filled_by(width * height, _ => rng.chance(density))
  Game { board: Board.new(width, height, plain.truffles_in(hidden), scent), hidden }
}

// Digs this many cells, each of which gives a clue with this chance.
pub fn Game.dig(edit self, count: Size, clue_chance: F64, edit rng: Rng) {
  for cell in rng.sample(plain.cells_of(@board), count) {
    @board.set(cell, @square_at(cell, rng.chance(clue_chance)))
  }
}

// Returns what digging the cell shows.
pub fn Game.square_at(self, cell: Cell, has_clue: Bool) -> Square {
  clue: Size? = if has_clue { plain.smelled(@board, @hidden, cell) } else { none }
  if @hidden[cell.y * @board.width + cell.x] { :truffle(clue) } else { :empty(clue) }
}

// The same, but its clue is one too high.
pub fn Game.false_square_at(self, cell: Cell) -> Square {
  clue = plain.smelled(@board, @hidden, cell) + 1
  if @hidden[cell.y * @board.width + cell.x] { :truffle(clue) } else { :empty(clue) }
}

pub fn with_total(board: Board, total: Size) -> Board {
  var changed = Board.new(board.width, board.height, total, board.scent)
  for at, cell in plain.cells_of(board) { changed.set(cell, board.squares[at]) }
  changed
}
