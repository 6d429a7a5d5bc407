type Pair = [[u64; 2]; 2]

fn counts_of(pair: Pair) -> Counts { Counts { limbs: 2, words: pair[0][..] + pair[1] } }

const whole = Term { left: 0, left_size: 2, right: 0, right_size: 2, product: 0 }

test "polynomials multiply as their numbers would" (first: Pair, second: Pair) {
  (left, right) = (counts_of(first), counts_of(second))
  var product = Counts.zeros(3, 5)
  widths = Widths { left: 2, right: 2, product: 5 }
  add_product(whole, widths, left.words, right.words, edit product.words)
  (a, b) = (left.numbers(), right.numbers())
  expect product.numbers() == [a[0].mul(b[0]), a[0].mul(b[1]).add(a[1].mul(b[0])), a[1].mul(b[1])]
}

test "weights keep their low limbs" (first: Pair, second: Pair, given: [u64; 9]) {
  (left, right) = (counts_of(first), counts_of(second))
  widths = WeightWidths { left: 2, right: 2, weights: 3, right_weights: each(3..=6) }
  var lefts = Counts.zeros(2, 3), rights = Counts.zeros(2, widths.right_weights)
  add_weights(whole, widths, left.words, right.words, given, edit lefts.words, edit rights.words)
  weights = Counts { limbs: 3, words: given }.numbers()
  for (found, other) in [(lefts, right.numbers()), (rights, left.numbers())] {
    for at in 0..2 {
      sum = weights[at].mul(other[0]).add(weights[at + 1].mul(other[1]))
      expect found.numbers()[at] == sum.low_bits(64 * found.limbs)
    }
  }
}

test "the widest number is found at the edge of a word" {
  expect widest([0, 0, 1 << 63, 0], 2) == 64 and widest([5, 0, 0, 1], 2) == 65
  expect widest([0, 0], 1) == 0 and limbs_for(64) == 1 and limbs_for(65) == 2
}
