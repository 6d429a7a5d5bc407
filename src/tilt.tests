import ./fixed { one }

fn is_just_below(values: [Fixed], numerators: [Int], denominator: Int, error: Fixed) -> Bool {
  values.size == numerators.size
    and List
      .filled_by(values.size, at => one / denominator * numerators[at] - values[at])
      .all(gap => -denominator < gap <= error)
}

test "a tilt is within a few percent of its ratio" {
  ratio = each(1e-6, 0.003, 0.26, 1.0, 1.7, 900.0)
  expect 0.96 < Tilt.near(ratio).ratio() / ratio < 1.04
  expect 0.999 < Tilt.near(ratio, spread: 1001.0).ratio() / ratio < 1.001
  expect Tilt.near(0.0) == Tilt.near(1e-6) and Tilt.near(F64.infinity()) == Tilt.near(1e6)
}

test "a part's layouts are tilted, and scaled to add up to one" {
  var fractions = List<Fixed>(), scratch = List<u64>()
  layouts = Counts { limbs: 1, words: [5, 0, 7] }.resized(each(1, 2))
  Tilt { above: 2, below: 3 }.part(layouts, edit fractions, edit scratch)
  expect is_just_below(fractions, [45, 0, 28], 73, fixed.fraction_error)
}

test "the ground's weights follow Pascal's triangle, on both sides of its peak" {
  var weights = List<Fixed>.filled(7, 0)
  Tilt { above: 1, below: 2 }.ground(4, 5, 6, 0, edit weights)
  expect is_just_below(weights, [0, 1, 8, 24, 32, 16, 0], 32, 6)

  // The peak is the same if it's outside the stretch that's asked for.
  Tilt { above: 1, below: 2 }.ground(4, 5, 6, 1, edit weights[..2])
  expect is_just_below(weights[..2], [1, 8], 32, 6)
}
