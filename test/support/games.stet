// Games with hidden truffles and honest clues, for the tests and the benchmarks.
//
// They work out their own clues, so that a slip in the solver's reading of a scent shows.
import random { Rng }
import truffles { Board, Cell, Offset, Scent, Square }

// `hidden` says whether each cell has a truffle, in reading order.
pub data Game { board: Board, hidden: List<Bool> }

pub fn Game.of(width: Size, height: Size, take scent: Scent, take hidden: List<Bool>) -> Game {
  Game { board: Board.new(width, height, hidden.count(is_buried => is_buried), scent), hidden }
}

// `density` is each cell's chance of a truffle.
pub fn Game.new(width: Size, height: Size, density: F64, take scent: Scent, edit rng: Rng) -> Game {
  Game.of(width, height, scent, List.filled_by(width * height, _ => rng.chance(density)))
}

// Buries exactly this many truffles.
pub fn Game.burying(
  width: Size,
  height: Size,
  total: Size,
  take scent: Scent,
  edit rng: Rng,
) -> Game {
  var hidden = List.filled(width * height, false)
  for index in rng.sample(List.filled_by(hidden.size, at => at), total) { hidden[index] = true }
  Game.of(width, height, scent, hidden)
}

pub fn Game.cell_at(self, index: Int) -> Cell {
  Cell { x: index % @board.width, y: index / @board.width }
}

pub fn Game.cells(self) -> List<Cell> { List.filled_by(@hidden.size, index => @cell_at(index)) }

pub fn Game.has_truffle(self, cell: Cell) -> Bool {
  @board.has(cell) and @hidden[cell.y * @board.width + cell.x]
}

fn Game.clue_at(self, nose: Cell) -> Size {
  @board.scent.offsets.count(step => @has_truffle(Cell {
    x: nose.x + step.dx,
    y: nose.y + step.dy,
  }))
}

// Returns what digging the cell shows.
pub fn Game.square_at(self, cell: Cell, has_clue: Bool) -> Square {
  clue: Size? = if has_clue { @clue_at(cell) } else { none }
  if @has_truffle(cell) { :truffle(clue) } else { :empty(clue) }
}

// The same, but its clue is one too high.
pub fn Game.false_square_at(self, cell: Cell) -> Square {
  clue = @clue_at(cell) + 1
  if @has_truffle(cell) { :truffle(clue) } else { :empty(clue) }
}

// Digs one cell, which gives a clue unless it has a truffle.
pub fn Game.dig_at(edit self, cell: Cell) {
  @board.set(cell, @square_at(cell, has_clue: not @has_truffle(cell)))
}

// Digs this many cells at random, each of which gives a clue with this chance.
pub fn Game.dig(edit self, count: Size, clue_chance: F64, edit rng: Rng) {
  for cell in rng.sample(@cells(), count) {
    @board.set(cell, @square_at(cell, rng.chance(clue_chance)))
  }
}

pub fn with_total(take board: Board, total: Size) -> Board {
  board.set_total(total)
  board
}

// Returns the fewest and the most truffles that the clues allow, or fails if they clash.
pub fn range_of_totals(board: Board) -> (Int, Int) {
  _ = truffles.solve(with_total(board, board.squares.size + 1)) catch report {
    :total(_, fewest, most) = report else fail report
    return (fewest, most)
  }

  panic("no board has more truffles than cells")
}

pub fn any_scent(edit rng: Rng) -> Scent {
  match rng.below(6) {
    0 | 1 => Scent.square(1)
    2 => Scent.diamond(i32(rng.between(1, 2)))
    3 => Scent.knight()
    else => Scent.of(List.filled_by(rng.below(12), _ => {
      Offset { dx: i32(rng.between(-2, 2)), dy: i32(rng.between(-1, 1)) }
    }))
  }
}

pub fn any_game(edit rng: Rng) -> Game {
  density = 0.1 + 0.5 * rng.float()
  Game.new(rng.between(1, 12), rng.between(1, 6), density, any_scent(edit rng), edit rng)
}

// These have enough clues for parts to be simplified, planned as trees and weighed in 126 bits.
pub fn large_game(edit rng: Rng) -> Game {
  (width, height, scent, digs) = match rng.below(4) {
    0 => (30, 16, Scent.square(1), rng.between(100, 200))
    1 => (30, 16, Scent.knight(), rng.between(100, 180))
    2 => (20, 12, Scent.diamond(2), rng.between(70, 110))
    else => (16, 7, Scent.square(2), rng.between(30, 50))
  }

  var game = Game.new(width, height, 0.2 + 0.1 * rng.float(), scent, edit rng)
  game.dig(digs, 1.0, edit rng)
  game
}

pub fn any_square(game: Game, cell: Cell, edit rng: Rng) -> Square {
  clue: Size? = if rng.chance(0.5) { rng.below(5) } else { none }
  match rng.below(8) {
    0 => :covered
    1 | 2 => :empty(clue)
    3 => :truffle(clue)
    else => game.square_at(cell, rng.chance(0.7))
  }
}
