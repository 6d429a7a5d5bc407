// A game with a hidden layout, and a player who always digs where a truffle is least likely.
import random { Rng }
import truffles { Board, Cell, Odds, Scent }

pub type Hunt { pub readonly board: Board, pub readonly cells: List<Cell>, buried: Set<Cell> }

pub fn Hunt.new(width: Size, height: Size, total: Size, take scent: Scent, edit rng: Rng) -> Hunt {
  cells = List.filled_by(width * height, at => Cell { x: at % width, y: at / width })
  buried = Set.of(rng.sample(cells, total))
  Hunt { board: Board.new(width, height, total, scent), cells, buried }
}

pub fn Hunt.has_truffle(self, cell: Cell) -> Bool { @buried.has(cell) }

pub fn Hunt.dig(edit self, cell: Cell) {
  clue = @board.scent.offsets.count(step => @buried.has(Cell {
    x: cell.x + step.dx,
    y: cell.y + step.dy,
  }))

  @board.set(cell, if @buried.has(cell) { :truffle(none) } else { :empty(clue) })
}

// Returns none once every cell has been dug.
pub fn Hunt.next_dig(self, odds: Odds) -> Cell? {
  var best: Cell? = none, lowest = 2.0
  for cell in @cells {
    chance = odds.chance(cell)
    if @board.get(cell) is :covered and chance < lowest { (best, lowest) = (cell, chance) }
  }

  best
}
