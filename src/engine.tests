import ./scent { Scent }

test "a weighing with a wrong share doesn't add up" {
  share = each(1..=3)
  pair = Counted { patches: [counted.Patch { number: 0, size: 2 }] }
  weighed = Weighed { whole: Nat.from_u64(5), ground_truffles: Nat.from_u64(1), weights: [] }

  expect adds_up([pair], [Counts { limbs: 1, words: [u64(share)] }], weighed, 1) == (share == 2)
}

test "a cell that strays into another group is noticed" {
  var engine = Engine.of(Board.parse(". 1 . . .", 2, Scent.square(1))), budget = Budget.unlimited()
  engine.refresh(edit budget)
  part = Part { groups: [chances.first_patch], sizes: [2] }
  expect engine.holds_every_open_cell() and engine.has_sizes_of(part)
  (x, group) = each((0, chances.safe), (0, chances.ground), (4, chances.first_patch))
  index = engine.grid.chances.frame.index_of(Cell { x, y: 0 })
  engine.grid.chances.move(index, group)
  expect not engine.holds_every_open_cell() and not engine.has_sizes_of(part)
}
