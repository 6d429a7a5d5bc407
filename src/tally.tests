import ./order
import ./samples { nats, parts_in }

fn tally_in(drawing: Str, edit triangle: Triangle) -> Tally {
  only = parts_in(drawing)[0]
  Tally.of(only, sweep.layers(only, order.choose(only)), edit triangle)
}

test "layouts are counted by their number of truffles, and shared out by weight" {
  // Three patches of two cells hold either 0, 1 and 1 truffles, or 1, 0 and 2.
  var triangle = Triangle.new()
  tally = tally_in(". 1 2 .\n. . . .", edit triangle)
  expect tally.fewest == 2 and tally.most() == 3 and tally.layouts == nats([4, 2])
  expect tally.shares(nats([1, 0]), triangle) == nats([0, 2, 2])
  expect tally.shares(nats([1, 100]), triangle) == nats([100, 2, 202])
}
