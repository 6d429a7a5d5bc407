import ./scent { Offset }

fn smelled(board: Board, index: Int) -> List<Int> {
  var found = List<Int>()
  board.each_smelled(index, other => found.push(other))
  found
}

test "a dig changes one square, and can be undone" {
  var board = Board.new(3, 2, 1, Scent.square(1))
  cell = Cell { x: 1, y: 1 }
  board.set(cell, :empty(2))
  expect board.get(cell).clue() == 2 and board.squares[4] == :empty(2)
  expect board.squares.count(square => square is :covered) == 5
  board.set(cell, :covered)
  expect board.squares.all(square => square is :covered)
}

test "a cell that's off the board is refused" {
  var board = Board.new(3, 2, 1, Scent.square(1))
  (x, y) = each((-1, 0), (3, 0), (0, -1), (0, 2), (Int.max_value(), Int.min_value()))
  expect board.set(Cell { x, y }, :empty(0)) fails OffBoard { .. }
  expect board.get(Cell { x, y }) fails OffBoard { .. }
}

expect "{OffBoard { cell: Cell { x: 3, y: -1 } }}" == "(3, -1) is off the board"

test "scent stops at the edges" {
  board = Board.new(3, 3, 1, Scent.square(1))
  expect smelled(board, 2) == [1, 4, 5]
  expect smelled(board, 3) == [0, 1, 4, 6, 7]
}

test "a lopsided scent is measured from the dug cell" {
  wind = Scent.of([Offset { dx: 2, dy: 1 }, Offset { dx: i32.max_value(), dy: i32.min_value() }])
  board = Board.new(3, 2, 1, wind)
  expect smelled(board, 0) == [5] and smelled(board, 5).is_empty()
}

test "a drawing has every kind of square" {
  board = Board.parse("\n.  12 #\r\n\n* *3\t0\n", 7, Scent.knight())
  expect (board.width, board.height, board.truffles) == (3, 2, 7)
  expect board.squares
    == [:covered, :empty(12), :empty(none), :truffle(none), :truffle(3), :empty(0)]
  expect Board.parse("", 0, Scent.knight()).squares.is_empty()
}

test "a bad square is refused, with its line" {
  word = each("x", "-1", "**1", "..", "99999999999999999999")
  expect Board.parse(". .\n. {word}", 1, Scent.knight()) fails :unknown_square(2, _)
}

test "rows have to be equally wide" {
  expect Board.parse(". .\n\n.", 1, Scent.knight()) fails :uneven_row(3)
}

expect "{DrawingError.uneven_row(3)}" == "line 3: the row isn't as wide as the first"
expect "{DrawingError.unknown_square(2, "x")}" == `line 2: "x" isn't a square`
