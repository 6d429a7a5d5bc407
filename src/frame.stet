// Numbers a board's cells row by row, inside a margin that's wide enough for a scent to run off it.
import ./board { Board, Cell, OffBoard, Square }

pub data Frame { width: Size, height: Size, stride: Size, origin: Size } where width <= stride

pub fn Frame.around(board: Board, margin_x: Size, margin_y: Size) -> Frame {
  claim result.fits(board) and result.stride == board.width + margin_x

  stride = board.width + margin_x
  Frame { width: board.width, height: board.height, stride, origin: margin_y * stride + margin_x }
}

pub inline fn Frame.size(self) -> Int { @height * @stride + 2 * @origin }

pub inline fn Frame.has(self, cell: Cell) -> Bool { 0 <= cell.x < @width and 0 <= cell.y < @height }

pub inline fn Frame.index_of(self, cell: Cell) -> Int fails OffBoard {
  claim succeeds == @has(cell)
  claim if succeeds { result == @index_at(cell.x, cell.y) }

  if not @has(cell) { fail OffBoard { cell } }
  @origin + cell.y * @stride + cell.x
}

pub fn Frame.cell_at(self, index: Int) -> Cell {
  Cell { x: (index - @origin) % @stride, y: (index - @origin) / @stride }
}

pub spec fn Frame.fits(self, board: Board) -> Bool {
  @width == board.width and @height == board.height
}

pub spec fn Frame.index_at(self, x: Int, y: Int) -> Int { @origin + y * @stride + x }

// The margin counts as dug and empty.
pub spec fn Frame.square_of(self, squares: [Square], x: Int, y: Int) -> Square {
  if not (0 <= x < @width and 0 <= y < @height) { return :empty(none) }
  squares.get(y * @width + x) else :empty(none)
}

pub spec fn Frame.square_at(self, squares: [Square], index: Int) -> Square {
  if index < @origin or @stride == 0 { return :empty(none) }
  @square_of(squares, (index - @origin) % @stride, (index - @origin) / @stride)
}

pub proof fn Frame.finds_square(self, squares: [Square], x: Int, y: Int) {
  require 0 <= x < @stride, 0 <= y < @height
  claim (y * @stride + x) % @stride == x and (y * @stride + x) / @stride == y
  claim 0 <= y * @stride + x < @height * @stride
  claim @square_at(squares, @index_at(x, y)) == @square_of(squares, x, y)
}

pub proof fn Frame.has_margin(self, squares: [Square], x: Int, y: Int) {
  require @width - @stride <= x < @stride, @width > 0
  claim @square_at(squares, @index_at(x, y)) == @square_of(squares, x, y)
}
