import ./samples { nats, parts_in }

test "layouts are counted by their number of truffles, and shared out by weight" {
  // Three patches of two cells hold either 0, 1 and 1 truffles, or 1, 0 and 2.
  only = parts_in(". 1 2 .\n. . . .")[0]
  var triangle = Triangle.new(), budget = Budget.unlimited()
  swept = layers.layers(only, edit budget)
  tally = Tally.of(only, swept, edit triangle, edit budget)
  expect tally.fewest == 2 and tally.most() == 3 and tally.layouts == nats([4, 2])
  expect tally.shares(nats([1, 0]), triangle, edit budget) == nats([0, 2, 2])
  expect tally.shares(nats([1, 100]), triangle, edit budget) == nats([100, 2, 202])
}
