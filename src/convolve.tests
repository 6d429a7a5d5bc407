import random

test "vectors give the plain sums, or a little less" (seed: Int) {
  var rng = random.new(seed), convolver = Convolver.new()
  size = if rng.chance(0.1) { 300 } else { rng.between(1, 40) }

  // Digits of all ones are the likeliest to overflow a lane.
  is_full = rng.chance(0.5)
  short =
    List.filled_by(size, _ => any_below(fixed.one >> u64(size - 1).bit_width(), is_full, edit rng))
  long = List.filled_by(rng.between(1, 2 * size), _ => any_below(fixed.one + 1, is_full, edit rng))
  var sums = List<Fixed>.filled(rng.between(1, 30), 1), expected = copy sums
  shift = rng.between(-size - 10, 10)
  convolver.slide(short, long, shift, edit sums)
  plain_slide(short, long, shift, edit expected)
  for at, sum in sums {
    expect -fixed.product_error * size <= expected[at] - sum <= size << (dropped_bits + 3)
  }
}

fn any_below(limit: Fixed, is_full: Bool, edit rng: random.Rng) -> Fixed {
  if is_full { return limit - rng.between(1, 2) }
  (i128(rng.next() >> 1) << 64 | rng.next()) % limit
}
