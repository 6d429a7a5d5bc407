import ./scent { Scent }

fn surveyed(row: Str) -> (List<u32>, List<(Int, Size)>) {
  board = Board.parse(row, 0, Scent.square(1))
  var survey = Survey.of(board, Frame.around(board, 1, 0))
  survey.settle([-1, 1], 1, 1 + board.width)
  (survey.groups[1..][..board.width].map(group => u32(group)), survey.clues_left())
}

test "it settles cells round by round, and leaves the clues that are still open" {
  (groups, clues) = surveyed(". 1 . 1 . 0 # . 1 .")
  expect groups == [safe, 0, certain, 0, safe, 0, 0, ground, 0, ground] and clues == [(9, 1)]
}

test "a clue that can't be met is impossible" {
  expect surveyed(
    each(". 3 .", "* 0 .", "# 1 #", "0 . 1 #", ". 255 .", ". 300 .")
  ) fails Impossible {}
}
