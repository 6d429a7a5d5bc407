import ../samples { regions_in }

test "cells that the same clues smell form a patch" {
  found = regions_in(". 1 2 .\n. . . .")
  expect found.size == 1
  (only, cells_of) = (found[0].part, found[0].cells_of)
  expect only.needs == [1, 2] and only.clue_sizes() == [4, 4] and only.patch_count() == 3
  expect cells_of.row(0) == [0, 4] and only.clues_of.row(0) == [0]
  expect cells_of.row(1) == [5, 6] and only.clues_of.row(1) == [0, 1]
  expect cells_of.row(2) == [3, 7] and only.clues_of.row(2) == [1]
}

test "clues that share no cell are in different parts" {
  expect regions_in(". 1 . . 1 . 1 .").map(each => each.board_clues) == [[0], [1, 2]]
}

test "a settled cell doesn't link its clues" {
  found = regions_in(". 1 . 1 .\n. # 0 # .")
  expect found.map(each => each.board_clues) == [[0], [1]]
  expect found[0].cells_of.row(0) == [0, 5] and found[0].part.patch_count() == 1
}
