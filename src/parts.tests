import ./samples { parts_in }

test "cells that the same clues smell form a patch" {
  found = parts_in(". 1 2 .\n. . . .")
  expect found.size == 1
  only = found[0]
  expect only.needs == [1, 2] and only.clue_sizes() == [4, 4] and only.patch_count() == 3
  expect only.cells_of.row(0) == [0, 4] and only.clues_of.row(0) == [0]
  expect only.cells_of.row(1) == [5, 6] and only.clues_of.row(1) == [0, 1]
  expect only.cells_of.row(2) == [3, 7] and only.clues_of.row(2) == [1]
}

test "clues that share no cell are in different parts" {
  expect parts_in(". 1 . . 1 . 1 .").map(each => each.board_clues) == [[0], [1, 2]]
}

test "a settled cell doesn't link its clues" {
  found = parts_in(". 1 . 1 .\n. # 0 # .")
  expect found.map(each => each.board_clues) == [[0], [1]]
  expect found[0].cells_of.row(0) == [0, 5] and found[0].patch_count() == 1
}
