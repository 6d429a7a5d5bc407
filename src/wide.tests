import big { Nat }

// Carries need limbs at the ends of their range.
type Limb = zero | full | other(u64)
type Limbs = List<Limb> where it.size <= 5

fn words(limbs: [Limb]) -> List<u64> {
  limbs.map(limb => match limb {
    :zero => u64(0)
    :full => u64.max_value()
    :other(word) => word
  })
}

test "it agrees with big.Nat, given no more room than the result needs" (
  start: Limbs,
  a: Limbs,
  b: Limbs,
) {
  before = Nat.from_limbs(words(start))
  expected = before.add(Nat.from_limbs(words(a)).mul(Nat.from_limbs(words(b))))
  var sum = before.low_limbs(expected.limbs.size)
  add_product(edit sum, words(a), words(b))
  expect sum == expected.limbs
}

test "a carry runs past the end of the factors" {
  var sum = words([:full, :full, :full, :zero])
  add_product(edit sum, [1], [1])
  expect sum == [0, 0, 0, 1]
}
