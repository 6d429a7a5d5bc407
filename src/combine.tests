import ./samples { nats }

fn combined(take parts: List<List<Nat>>, ground: Size, spare: Int) -> Combined? {
  var budget = Budget.unlimited()
  combine(parts, ground, spare, edit budget)
}

// Converts from the result's own unit to real counts.
fn Combined.real(self, numbers: [Nat]) -> List<Nat> {
  numbers.map(number => wide.scaled(@layouts, number, @whole))
}

test "with no parts, the ground has every truffle" {
  found = combined([], 10, 3) else panic("three fit")
  expect found.real([found.whole, found.ground_share]) == nats([120, 36])
  expect found.weights.is_empty()
}

test "each part is weighed by the ways to fill the rest" {
  found = combined([nats([1, 2]), nats([3, 4]), nats([5, 6, 7])], 2, 1) else panic("one fits")
  expect found.real([found.whole, found.ground_share]) == nats([30 + 20 + 18 + 30, 15])
  expect found.real(found.weights[0]) == nats([20 + 18 + 30, 15])
  expect found.real(found.weights[1]) == nats([10 + 6 + 10, 5])
  expect found.real(found.weights[2]) == nats([6 + 4 + 6, 3, 0])
}

test "a total that's too low, too high or skipped has no layouts" {
  spare = each(-1..=3)
  expect (combined([nats([1, 0, 1])], 0, spare) is none) == (spare != 0 and spare != 2)
}
