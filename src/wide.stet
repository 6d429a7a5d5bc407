// Arithmetic on wide integers. The hot loops work in place on slices of 64-bit limbs, lowest first,
// which may have zeros at the top. That allocates nothing, and lets a table of counts be one flat
// list.
import big { Nat, limbs_value }

// Adds `a` times `b` to `sum`, which must be wide enough for the result. It's fastest if `b` is the
// shorter factor.
pub inline fn add_product(edit sum: [u64], a: [u64], b: [u64]) {
  tested claim limbs_value(sum) == limbs_value(old sum) + limbs_value(a) * limbs_value(b)

  significant = trimmed(a)
  if significant.is_empty() { return }
  for place, factor in b {
    if factor != 0 { add_scaled(edit sum[place..], significant, factor) }
  }
}

inline fn add_scaled(edit sum: [u64], a: [u64], factor: u64) {
  require a.size <= sum.size

  var carry: u64 = 0
  for at, limb in a {
    (sum[at], carry) = multiply_add(limb, factor, sum[at], carry)
  }

  var at = a.size
  while carry != 0 {
    decreases sum.size - at

    sum[at] +%= carry
    carry = u64(sum[at] < carry)
    at += 1
  }
}

const few_limbs = 4

// The same, but it drops any limbs that `sum` has no room for. It has no branches if the three
// sizes are small constants.
pub inline fn add_low_product(edit sum: [u64], a: [u64], b: [u64]) {
  size = if sum.size > few_limbs { trimmed(a).size } else { a.size }
  for place in 0..min(b.size, sum.size) {
    var carry: u64 = 0
    factor = b[place]
    if sum.size > few_limbs and factor == 0 { continue }
    reach = min(size, sum.size - place)
    for at in 0..reach {
      (sum[place + at], carry) = multiply_add(a[at], factor, sum[place + at], carry)
    }

    for at in place + reach..sum.size {
      if sum.size > few_limbs and carry == 0 { break }
      sum[at] +%= carry
      carry = u64(sum[at] < carry)
    }
  }
}

// Multiplies in place, adding a limb if that's needed.
pub fn scale(edit number: List<u64>, factor: u64) {
  var carry: u64 = 0
  for edit limb in number { (limb, carry) = multiply_add(limb, factor, 0, carry) }
  if carry != 0 { number.push(carry) }
}

// Multiplies by numerator / denominator, which must give a whole number that fits.
pub fn rescale(edit number: [u64], numerator: u64, denominator: u64) {
  var carry: u64 = 0
  for edit limb in number { (limb, carry) = multiply_add(limb, numerator, 0, carry) }
  for at in reverse 0..number.size {
    (number[at], carry) = carry.div_wide(number[at], denominator)
  }

  if carry != 0 { panic("the division is exact") }
}

// Returns the low and high words of a * b + c + d, which always fits in two.
inline fn multiply_add(a: u64, b: u64, c: u64, d: u64) -> (u64, u64) {
  claim result.0 + 0x1_0000_0000_0000_0000 * result.1 == a * b + c + d

  partial = a *% b +% c
  low = partial +% d
  (low, a.mul_high(b) +% u64(partial < c) +% u64(low < d))
}

// Returns the number without the zeros at its top.
pub inline fn trimmed(number: [u64]) -> [u64] {
  var size = number.size
  while size > 0 and number[size - 1] == 0 { size -= 1 }
  number[..size]
}

pub inline fn bit_length(number: [u64]) -> Int {
  significant = trimmed(number)
  top = significant.last() else return 0
  64 * (significant.size - 1) + top.bit_width()
}

// Returns the 64 bits that start at this one. The number has zeros beyond both of its ends.
pub inline fn word_at(number: [u64], bit: Int) -> u64 {
  (limb, shift) = (bit >> 6, bit & 63)
  (low, high) = (number.get(limb) else 0, number.get(limb + 1) else 0)
  low >> shift | (high <<% 1) <<% (63 - shift)
}

// Multiplying by halves keeps the two sides about equally wide, which is the fastest way.
pub fn product(factors: [Nat]) -> Nat {
  decreases factors.size

  if factors.is_empty() { return Nat.from_u64(1) }
  if factors.size == 1 { return factors[0] }
  half = factors.size / 2
  product(factors[..half]).mul(product(factors[half..]))
}

// The quotient must be a whole number.
pub fn exact_quotient(dividend: Nat, divisor: Nat) -> Nat {
  division = dividend.div_rem(divisor) else panic("the divisor isn't zero")
  if not division.remainder.is_zero() { panic("the division is exact") }
  division.quotient
}
