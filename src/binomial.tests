import ./counts { Counts, limbs_for }

fn stretch_of(n: Size, first: Int, last: Size) -> List<Nat> {
  var numbers = Counts.zeros(last - first + 1, limbs_for(bits_for(n, last)))
  fill_row(n, first, numbers.limbs, edit numbers.words)
  numbers.numbers()
}

fn row(n: Size, last: Size) -> List<Nat> { stretch_of(n, 0, last) }

test "a row has zeros beyond its ends" {
  n = each(3, 70)
  expect stretch_of(n, -1, n + 1) == [Nat.zero()] + row(n, n) + [Nat.zero()]
}

test "the rows are Pascal's triangle" {
  one = Nat.from_u64(1)
  var expected: List<Nat> = [one]
  for n in 0..=80 {
    expect row(n, n) == expected
    for k in reverse 1..expected.size { expected[k] = expected[k].add(expected[k - 1]) }
    expected.push(one)
  }
}

fn Stretch.multiples_to(edit self, high: Size) -> List<Nat> {
  var multiples: List<Nat> = [Nat.from_limbs(@multiple)]
  while @k < high {
    @step()
    multiples.push(Nat.from_limbs(@multiple))
  }

  multiples
}

test "a factored stretch multiplies out to the row" (before: u8, within: u8, after: u8) {
  high = Int(before) + within
  n = high + after
  var stretch = Stretch.of(n, before, high)
  expect stretch.multiples_to(high).map(multiple => multiple.mul(stretch.factor.value()))
    == row(n, n)[before..high + 1]
}

test "the multiples stay narrow on a large board" {
  var stretch = Stretch.of(10_000, 2000, 2004)
  expect stretch.factor.value().bit_length() > 7000
  expect stretch.multiples_to(2004).all(multiple => multiple.bit_length() <= 64)
}

test "a huge patch gets only as much of its row as it needs" {
  expect row(100_000, 2).map(number => "{number}") == ["1", "100000", "4999950000"]
}

test "a product can take wide factors and narrow ones" {
  var product = Product.new(), expected = Nat.from_u64(1)
  for at in 0..200 {
    factor = List.filled(if at % 7 == 0 { 2 } else { 1 }, u64.max_value() >> (at % 64))
    product.include(factor)
    expected = expected.mul(Nat.from_limbs(factor))
  }

  expect product.value() == expected
}
