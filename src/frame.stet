// Numbers a board's cells row by row, inside a margin that's wide enough for a scent to run off it.
import ./board { Board, Cell, OffBoard, Square }

pub data Frame { width: Size, height: Size, stride: Size, origin: Size } where width <= stride

pub fn Frame.around(board: Board, margin_x: Size, margin_y: Size) -> Frame {
  claim result.fits(board) and result.stride == board.width + margin_x

  stride = board.width + margin_x
  Frame { width: board.width, height: board.height, stride, origin: margin_y * stride + margin_x }
}

pub inline fn Frame.size(self) -> Int { @height * @stride + 2 * @origin }

pub inline fn Frame.has(self, cell: Cell) -> Bool { 0 <= cell.x < @width and 0 <= cell.y < @height }

pub inline fn Frame.index_of(self, cell: Cell) -> Int fails OffBoard {
  claim succeeds == @has(cell)
  claim if succeeds { result == @index_at(cell.x, cell.y) }

  if not @has(cell) { fail OffBoard { cell } }
  @origin + cell.y * @stride + cell.x
}

pub spec fn Frame.fits(self, board: Board) -> Bool {
  @width == board.width and @height == board.height
}

pub spec fn Frame.index_at(self, x: Int, y: Int) -> Int { @origin + y * @stride + x }

// The margin counts as dug and empty.
pub spec fn Frame.square_of(self, squares: [Square], x: Int, y: Int) -> Square {
  if not (0 <= x < @width and 0 <= y < @height) { return :empty(none) }
  squares.get(y * @width + x) else :empty(none)
}

pub spec fn Frame.square_at(self, squares: [Square], index: Int) -> Square {
  if index < @origin or @stride == 0 { return :empty(none) }
  @square_of(squares, (index - @origin) % @stride, (index - @origin) / @stride)
}

pub proof fn Frame.finds_square(self, squares: [Square], x: Int, y: Int) {
  require 0 <= x < @stride, 0 <= y < @height
  claim (y * @stride + x) % @stride == x and (y * @stride + x) / @stride == y
  claim 0 <= y * @stride + x < @height * @stride
  claim @square_at(squares, @index_at(x, y)) == @square_of(squares, x, y)
}

pub proof fn Frame.ends_in_margin(self, squares: [Square], index: Int) {
  require index >= @index_at(0, @height)
  claim @square_at(squares, index) == :empty(none)
}

pub proof fn Frame.sets_one_index(self, squares: [Square], cell: Cell, square: Square, index: Int) {
  require @has(cell), squares.size == @width * @height
  claim @square_at(squares.with_item_at(cell.y * @width + cell.x, square), index)
    == if index == @index_at(cell.x, cell.y) { square } else { @square_at(squares, index) }

  @finds_square(squares, cell.x, cell.y)
}

pub proof fn Frame.has_margin(self, squares: [Square], x: Int, y: Int) {
  require @width - @stride <= x < @stride, @width > 0
  claim @square_at(squares, @index_at(x, y)) == @square_of(squares, x, y)

  (column, row) = if x < 0 { (x + @stride, y - 1) } else { (x, y) }
  if row < 0 {
    prove @index_at(column, row) < @origin
  } else if row < @height {
    @finds_square(squares, column, row)
  } else {
    @ends_in_margin(squares, @index_at(column, row))
  }
}
