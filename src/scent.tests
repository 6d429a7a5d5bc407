fn pairs(scent: Scent) -> List<(Int, Int)> {
  scent.offsets.map(offset => (Int(offset.dx), Int(offset.dy)))
}

test "the ready-made patterns" {
  expect pairs(Scent.square(0)).is_empty()
  expect pairs(Scent.diamond(1)) == [(0, -1), (-1, 0), (1, 0), (0, 1)]
  expect pairs(Scent.square(1))
    == [(-1, -1), (0, -1), (1, -1), (-1, 0), (1, 0), (-1, 1), (0, 1), (1, 1)]
  expect pairs(Scent.knight())
    == [(-1, -2), (1, -2), (-2, -1), (2, -1), (-2, 1), (2, 1), (-1, 2), (1, 2)]
  expect Scent.square(3).offsets.size == 48 and Scent.diamond(3).offsets.size == 24
}

test "an offset that's given twice counts once" {
  east = Offset { dx: 1, dy: 0 }
  expect pairs(Scent.of([east, Offset { dx: 0, dy: 5 }, east])) == [(1, 0), (0, 5)]
}
