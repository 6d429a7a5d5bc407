// Large honest games with the 8-cell scent, in which a fifth of the cells hide truffles.
import truffles { Board, Cell, Scent, Square }

pub type Field { pub readonly board: Board, is_buried: List<Bool>, last_draw: Int = 1 }

pub fn Field.new(side: Size, digs: Size) -> Field {
  var field = Field {
    board: Board.new(side, side, side * side / 5, Scent.square(1)),
    is_buried: List.filled(side * side, false),
  }

  for _ in 0..field.board.truffles {
    index = field.draw()
    field.is_buried[index] = true
  }

  for _ in 0..digs { _ = field.dig() }
  field
}

// Makes the next dig, and returns it.
pub fn Field.dig(edit self) -> (Cell, Square) {
  (index, side) = (@draw(), @board.width)
  cell = Cell { x: index % side, y: index / side }
  clue = @board.scent.offsets.count(step => {
    other = Cell { x: cell.x + step.dx, y: cell.y + step.dy }
    @board.has(other) and @is_buried[other.y * side + other.x]
  })

  @board.set(cell, :empty(clue))
  (cell, :empty(clue))
}

// Returns the index of a covered cell that has no truffle.
fn Field.draw(edit self) -> Int {
  loop {
    @last_draw = @last_draw * 48271 % 2_147_483_647
    index = @last_draw % @is_buried.size
    if not @is_buried[index] and @board.squares[index] is :covered { return index }
  }
}

// Returns the fewest and the most truffles that an honest board's clues allow.
pub fn range_of_totals(take board: Board) -> (Int, Int) {
  board.set_total(board.squares.size + 1)
  _ = truffles.solve(board) catch report {
    :total(_, fewest, most) = report else panic("the clues are honest")
    return (fewest, most)
  }

  panic("no board has more truffles than cells")
}
