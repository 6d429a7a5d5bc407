import big { Nat }
import random { Rng }

fn nat(value: Fixed) -> Nat { Nat.from_limbs(limbs_of(value)) }

// Rounding errors are worst where the bits are all zeros or all ones.
fn any_number(bits: Size, edit rng: Rng) -> Nat {
  limbs = List.filled_by(bits.ceil_div(64), _ => match rng.below(4) {
    0 => u64(0)
    1 => u64.max_value()
    else => rng.next()
  })

  Nat.from_limbs(limbs).low_bits(bits)
}

// Returns a share and a whole that's at least as large.
fn any_fraction(edit rng: Rng) -> (Nat, Nat) {
  bits = rng.between(1, 300)
  share = any_number(max(1, bits - rng.below(20)), edit rng)
  whole = share.add(any_number(bits, edit rng))
  (share, if whole.is_zero() { Nat.from_u64(1) } else { whole })
}

fn is_just_below(value: Fixed, error: Fixed, share: Nat, whole: Nat) -> Bool {
  exact = share.shl(126)
  nat(value).mul(whole).compare(exact) <= 0 and nat(value + error).mul(whole).compare(exact) > 0
}

test "fractions and products are just below their exact values" (seed: Int) {
  var rng = random.new(seed), last = one
  for _ in 0..50 {
    (share, whole) = any_fraction(edit rng)
    value = Divisor.of(whole.limbs).fraction(share.limbs)
    expect is_just_below(value, fraction_error, share, whole)
    exact = nat(value).mul(nat(last))
    expect is_just_below(product(value, last), product_error, exact, nat(one).mul(nat(one)))
    (a, b) = (rng.next(), rng.next() | 1)
    (low, high) = (Nat.from_u64(min(a, b)), Nat.from_u64(max(a, b)))
    expect is_just_below(scaled(value, min(a, b), max(a, b)), 1, nat(value).mul(low), high.shl(126))
    last = value
  }
}

test "a float that's accepted is the nearest one" (seed: Int) {
  var rng = random.new(seed)
  for _ in 0..50 {
    (share, whole) = any_fraction(edit rng)
    value = Divisor.of(whole.limbs).fraction(share.limbs)
    if nearest_float(value, fraction_error) is some(nearest) {
      expect nearest == share.to_integer().divide_to_float(whole.to_integer())
    }
  }
}

test "a value is accepted unless there's real doubt" {
  expect nearest_float(one / 3, 1 << 40) == 1.0 / 3.0
  expect nearest_float(one / 2 - 5, 10) == 0.5 and nearest_float(one / 2, 0) == 0.5
  halfway = one / 2 + (one >> 54)
  expect nearest_float(halfway - 2, 1) == 0.5 and nearest_float(halfway + 1, 1) is not none
  expect nearest_float(halfway, 0) is none and nearest_float(halfway - 5, 10) is none
  expect nearest_float(0, 10) is none and nearest_float(one - 5, 1) is none
}

expect dot([one / 2, one / 4], [one / 2, one]) == one / 2
