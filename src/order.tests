import ./samples { parts_in, regions_in }

fn chosen(part: Part) -> List<Int> {
  var budget = Budget.unlimited()
  choose(part, edit budget)
}

test "every patch is swept once" {
  tangle = parts_in(". . . . .\n. 2 . 3 .\n. . 1 . .\n. 2 . 2 .\n. . . . .")[0]
  expect chosen(tangle).sorted() == List.filled_by(tangle.patch_count(), patch => patch)
  var budget = Budget.unlimited()
  for route in routes(tangle, starts, edit budget) {
    expect route.sorted() == chosen(tangle).sorted()
  }
}

test "a chain is swept from one end, even if its first clue is in the middle" {
  arch = regions_in("# # # . 1 . # # #\n. 1 1 # # # 1 1 .\n# . # # # # # . #")[0]
  columns = chosen(arch.part).map(patch => arch.cells_of.row(patch)[0] % 9)
  expect columns == [8, 7, 5, 3, 1, 0]
}
