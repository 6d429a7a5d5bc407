import ../scent { Scent }

fn clues_in(drawing: Str) -> Clues { Clues.of(Board.parse(drawing, 0, Scent.square(1))) }

fn blamed_columns(drawing: Str) -> List<Int> {
  board = Board.parse(drawing, 0, Scent.square(1))
  _ = Clues.of(board) catch :clues(cells) { return cells.map(cell => cell.x) }
  []
}

test "one settled cell leads to the next" {
  clues = clues_in(". 1 . 1 . 0")
  expect clues.statuses
    == [:settled(false, 0), :dug, :settled(true, 1), :dug, :settled(false, 2), :dug]
  expect clues.list.all(clue => clue.need == 0 and clue.open == 0)
}

test "a found truffle counts toward a clue" {
  expect clues_in("* 2 .\n. . .").list == [Clue { cell: Cell { x: 1, y: 0 }, need: 1, open: 4 }]
}

test blamed_columns {
  ". 1 ."           => []
  ". 3 ."           => [1]
  "0 . 3 ."         => [2]
  "* 0 ."           => [1]
  "# 1 #"           => [1]
  "0 . 1 . 0 # 1 ." => [0, 2, 4]
}
