import ../samples { patch_cells_in, regions_in }

test "cells that the same clues smell form a patch" {
  drawing = ". 1 2 .\n. . . ."
  found = regions_in(drawing)
  expect found.size == 1
  (only, cells_of) = (found[0].part, patch_cells_in(drawing))
  expect only.needs == [1, 2] and only.clue_sizes() == [4, 4] and only.patch_count() == 3
  expect cells_of[0] == [0, 4] and only.clues_of.row(0) == [0]
  expect cells_of[1] == [5, 6] and only.clues_of.row(1) == [0, 1]
  expect cells_of[2] == [3, 7] and only.clues_of.row(2) == [1]
}

test "clues that share no cell are in different parts" {
  expect regions_in(". 1 . . 1 . 1 .").map(each => each.board_clues) == [[0], [1, 2]]
}

test "a settled cell doesn't link its clues" {
  drawing = ". 1 . 1 .\n. # 0 # ."
  found = regions_in(drawing)
  expect found.map(each => each.board_clues) == [[0], [1]]
  expect patch_cells_in(drawing)[0] == [0, 5] and found[0].part.patch_count() == 1
}
