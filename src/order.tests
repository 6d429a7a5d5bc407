import ./samples { parts_in, patch_cells_in }

fn walked(take walk: Walk, part: Part) -> List<Int> {
  var budget = Budget.unlimited()
  walk.run(part, edit budget)
}

fn chosen(part: Part) -> List<Int> { walked(Walk.from_far_end(part), part) }

test "every patch is swept once" {
  tangle = parts_in(". . . . .\n. 2 . 3 .\n. . 1 . .\n. 2 . 2 .\n. . . . .")[0]
  expect chosen(tangle).sorted() == List.filled_by(tangle.patch_count(), patch => patch)
  for at in 0..tangle.needs.size {
    route = walked(Walk.from_start(tangle, at, tangle.needs.size), tangle)
    expect route.sorted() == chosen(tangle).sorted()
  }
}

test "a chain is swept from one end, even if its first clue is in the middle" {
  arch = "# # # . 1 . # # #\n. 1 1 # # # 1 1 .\n# . # # # # # . #"
  cells_of = patch_cells_in(arch)
  columns = chosen(parts_in(arch)[0]).map(patch => cells_of[patch][0] % 9)
  expect columns == [8, 7, 5, 3, 1, 0]
}
