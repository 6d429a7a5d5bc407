import ./samples { narrow, nats }

fn plain_product(parts: [List<Nat>]) -> List<Nat> {
  var product = nats([1])
  for part in parts {
    var next = List.filled(product.size + part.size - 1, Nat.zero())
    for i, a in product {
      for j, b in part { next[i + j] = next[i + j].add(a.mul(b)) }
    }

    product = next
  }

  product
}

test "a joint is the plain product, and one of its parts can be swapped" (
  rows: [[u64; 3]; 5],
  shifts: [u8; 5],
  is_wide: Bool,
) {
  var parts = List.filled_by(5, at => {
    row = rows[at].map(word => word >> (shifts[at] % 64))
    narrow([max(1, row[0]), row[1], row[2]])
  })

  parts.extend([narrow([6, 0, 15]), narrow([7])])
  if is_wide { parts[0] = Counts { limbs: 2, words: [1, 2, 3, 4] } }
  var budget = Budget.unlimited()
  joint = Joint.of(parts.size, at => parts[at], edit budget)
  common = joint.common.value()
  numbers = parts.map(part => part.numbers())
  expect joint.layouts.numbers().map(number => number.mul(common)) == plain_product(numbers)

  for at in [0, 5] {
    (swapped, excess) = replaced(joint.layouts, parts[at], narrow([2, 9]))
    expected = plain_product(numbers[..at] + [nats([2, 9]), nats([excess])] + numbers[at + 1..])
    expect swapped.numbers().map(number => number.mul(common)) == expected
  }
}

test "a product with any count changed can't be divided by its part" {
  (lowest, place) = (u64(each(1, 2)), each(0..4))
  part = narrow([lowest, 5])
  var product = narrow([3 * lowest, 15 + 4 * lowest, 20 + 7 * lowest, 35])
  expect divide(product, part) == narrow([3, 4, 7])
  product.words[place] += 1
  expect divide(product, part) is none
}
