// What the player can see of a game.
part drawing

import ./scent { Offset, Scent }

// A position, counted from 0 at the top left.
pub data Cell { x: Int, y: Int }

pub Cell is Shown {
  fn text(self) -> Text { "({@x}, {@y})" }
}

// What's known of a cell. One that has been dug holds its clue, if it gives one, so a rock or a
// hole in the map is `:empty(none)`.
pub type Square = covered | empty(Size?) | truffle(Size?)

pub fn Square.clue(self) -> Size? {
  match self {
    :covered => none
    :empty(clue) | :truffle(clue) => clue
  }
}

pub data OffBoard { cell: Cell }

pub OffBoard is Shown {
  fn text(self) -> Text { "{@cell} is off the board" }
}

// `truffles` is the total that was buried, including any that have been found. The squares go row
// by row.
pub type Board {
  pub readonly width: Size,
  pub readonly height: Size,
  pub readonly truffles: Size,
  pub readonly scent: Scent,
  pub readonly squares: List<Square>,
} where squares.size == width * height

// A board with every cell covered.
pub fn Board.new(width: Size, height: Size, truffles: Size, take scent: Scent) -> Board {
  Board { width, height, truffles, scent, squares: List.filled(width * height, Square.covered) }
}

pub fn Board.has(self, cell: Cell) -> Bool { 0 <= cell.x < @width and 0 <= cell.y < @height }

pub fn Board.get(self, cell: Cell) -> Square fails OffBoard { @squares[@index_of(cell)] }

// Records a dig, or undoes one with `:covered`. Any clue is accepted here, even an impossible one.
pub fn Board.set(edit self, cell: Cell, square: Square) fails OffBoard {
  claim succeeds == @has(cell)
  claim if fails { @squares == old @squares }
  claim if succeeds {
    @squares == (old @squares).with_item_at(cell.y * @width + cell.x, square)
  }

  @squares[@index_of(cell)] = square
}

// Changes how many truffles were buried, including any that have been found. Any total is accepted
// here, even one that doesn't fit.
pub fn Board.set_total(edit self, truffles: Size) {
  claim @is_with_total(old self, truffles)

  @truffles = truffles
}

internal spec fn Board.is_with_total(self, before: Board, truffles: Int) -> Bool {
  @truffles == truffles
    and @squares == before.squares
    and @width == before.width
    and @height == before.height
    and @scent == before.scent
}

internal fn Board.index_of(self, cell: Cell) -> Int fails OffBoard {
  claim succeeds == @has(cell)
  claim if succeeds { 0 <= result < @squares.size and @cell_at(result) == cell }

  if not @has(cell) { fail OffBoard { cell } }
  cell.y * @width + cell.x
}

internal fn Board.cell_at(self, index: Int) -> Cell {
  require 0 <= index < @squares.size

  Cell { x: index % @width, y: index / @width }
}

internal spec fn Board.smelled_from(self, nose: Cell, offsets: [Offset]) -> [Int] {
  offsets
    .filter(offset => 0 <= nose.x + offset.dx < @width and 0 <= nose.y + offset.dy < @height)
    .map(offset => (nose.y + offset.dy) * @width + nose.x + offset.dx)
}

// Visits the index of each cell that can be smelled from the one at `index`.
internal inline fn Board.each_smelled(self, index: Int, visit: fn(Int)) {
  nose = @cell_at(index)
  for offset in @scent.offsets {
    cell = Cell { x: nose.x + offset.dx, y: nose.y + offset.dy }
    if @has(cell) { visit(cell.y * @width + cell.x) }
  }
}
