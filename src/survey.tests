import ./scent { Scent }

fn surveyed(row: Str) -> (List<u32>, List<(Int, Size)>) {
  board = Board.parse(row, 0, Scent.square(1))
  var layout = Chances.new(board.width, board.height, 1, 0), survey = Survey.of(board, layout)
  survey.settle([-1, 1], 1, 1 + board.width)
  _ = survey.copy_groups(edit layout.group_of)
  (layout.group_of[1..][..board.width], survey.clues_left())
}

test "it settles cells round by round, and leaves the clues that are still open" {
  (groups, clues) = surveyed(". 1 . 1 . 0 # . 1 .")
  expect groups == [safe, 0, certain, 0, safe, 0, 0, ground, 0, ground] and clues == [(9, 1)]
}

test "a clue that can't be met is impossible" {
  expect surveyed(
    each(". 3 .", "* 0 .", "# 1 #", "0 . 1 #", ". 255 .", ". 300 .")
  ) fails Impossible {}
}
