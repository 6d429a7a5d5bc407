import ./scent { Offset }

fn smelled(board: Board, index: Int) -> List<Int> {
  var found = List<Int>()
  board.each_smelled(index, other => found.push(other))
  found
}

test "a dig changes one square, and can be undone" {
  var board = Board.new(3, 2, 1, Scent.square(1))
  cell = Cell { x: 1, y: 1 }
  board.set(cell, :empty(2))
  expect board.get(cell).clue() == 2 and board.squares[4] == :empty(2)
  expect board.squares.count(square => square is :covered) == 5
  board.set(cell, :covered)
  expect board.squares.all(square => square is :covered)
}

test "a cell that's off the board is refused" {
  var board = Board.new(3, 2, 1, Scent.square(1))
  (x, y) = each((-1, 0), (3, 0), (0, -1), (0, 2), (Int.max_value(), Int.min_value()))
  expect board.set(Cell { x, y }, :empty(0)) fails OffBoard { .. }
  expect board.get(Cell { x, y }) fails OffBoard { .. }
}

expect "{OffBoard { cell: Cell { x: 3, y: -1 } }}" == "(3, -1) is off the board"

test "scent stops at the edges" {
  board = Board.new(3, 3, 1, Scent.square(1))
  expect smelled(board, 2) == [1, 4, 5]
  expect smelled(board, 3) == [0, 1, 4, 6, 7]
}

test "a lopsided scent is measured from the dug cell" {
  wind = Scent.of([Offset { dx: 2, dy: 1 }, Offset { dx: i32.max_value(), dy: i32.min_value() }])
  board = Board.new(3, 2, 1, wind)
  expect smelled(board, 0) == [5] and smelled(board, 5).is_empty()
}
