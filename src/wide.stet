// Arithmetic on wide integers. The hot loops work in place on slices of 64-bit limbs, lowest first,
// which may have zeros at the top. That allocates nothing, and lets a table of counts be one flat
// list.
part proofs/wide

import big { Nat, limbs_value, place_value }

// Adds `a` times `b` to `sum`, which must be wide enough for the result. It's fastest if `b` is the
// shorter factor.
pub inline fn add_product(edit sum: [u64], a: [u64], b: [u64]) {
  claim limbs_value(sum) == limbs_value(old sum) + limbs_value(a) * limbs_value(b)

  significant = trimmed(a)
  if significant.is_empty() { return }
  for place, factor in b {
    invariant limbs_value(sum) == limbs_value(old sum) + limbs_value(a) * limbs_value(b[..place])

    proof big.prefix_value_step(b, place)
    if factor != 0 {
      spec before = sum
      add_scaled(edit sum[place..], significant, factor)
      proof splits(before, place)
      proof splits(sum, place)
      proof big.multiply_both_sides(
        place_value(2 * place),
        limbs_value(sum[place..]),
        limbs_value(before[place..]) + limbs_value(a) * factor,
      )
    }
  }
}

inline fn add_scaled(edit sum: [u64], a: [u64], factor: u64) {
  require a.size <= sum.size
  claim limbs_value(sum) == limbs_value(old sum) + limbs_value(a) * factor

  var carry: u64 = 0
  for at, limb in a {
    invariant limbs_value(sum) + place_value(2 * at) * carry
      == limbs_value(old sum) + limbs_value(a[..at]) * factor

    proof big.prefix_value_step(a, at)
    carry = add_at(edit sum, at, limb, factor, carry)
  }

  var at = a.size
  while carry != 0 {
    invariant limbs_value(sum) + place_value(2 * at) * carry
      == limbs_value(old sum) + limbs_value(a) * factor
    decreases sum.size - at

    carry = carry_into(edit sum, at, carry)
    at += 1
  }
}

// Adds a * b and a carry to one limb, and returns the next carry.
inline fn add_at(edit sum: [u64], at: Int, a: u64, b: u64, carry: u64) -> u64 {
  claim limbs_value(sum) + place_value(2 * at + 2) * result
    == limbs_value(old sum) + place_value(2 * at) * (a * b + carry)

  (low, high) = multiply_add(a, b, sum[at], carry)
  proof big.value_after_store(sum, at, low)
  sum[at] = low
  high
}

inline fn carry_into(edit sum: [u64], at: Int, carry: u64) -> u64 {
  claim limbs_value(sum) + place_value(2 * at + 2) * result
    == limbs_value(old sum) + place_value(2 * at) * carry

  low = sum[at] +% carry
  proof big.value_after_store(sum, at, low)
  sum[at] = low
  u64(low < carry)
}

const few_limbs = 4

// The same, but it drops any limbs that `sum` has no room for. It has no branches if the three
// sizes are small constants.
pub inline fn add_low_product(edit sum: [u64], a: [u64], b: [u64]) {
  claim limbs_value(sum)
    == (limbs_value(old sum) + limbs_value(a) * limbs_value(b)) % place_value(2 * sum.size)

  spec beyond = place_value(2 * sum.size)
  spec var dropped = 0
  size = if sum.size > few_limbs { trimmed(a).size } else { a.size }
  for place in 0..min(b.size, sum.size) {
    invariant limbs_value(sum) + beyond * dropped
      == limbs_value(old sum) + limbs_value(a) * limbs_value(b[..place])

    proof big.prefix_value_step(b, place)
    factor = b[place]
    if sum.size > few_limbs and factor == 0 { continue }
    reach = min(size, sum.size - place)
    spec rest = limbs_value(a[..size][reach..])
    proof cut_factor(a[..size], reach, place, sum.size, factor)
    _carry = add_low_scaled(edit sum, place, a[..reach], factor)
    spec dropped += _carry + rest * factor
  }

  proof big.value_upper_bound(sum)
}

// Returns the carry that there's no room for.
inline fn add_low_scaled(edit sum: [u64], place: Int, a: [u64], factor: u64) -> u64 {
  proved require 0 <= place and place + a.size <= sum.size
  claim limbs_value(sum) + place_value(2 * sum.size) * result
    == limbs_value(old sum) + place_value(2 * place) * limbs_value(a) * factor

  spec target = limbs_value(sum) + place_value(2 * place) * limbs_value(a) * factor
  var carry: u64 = 0
  for at in 0..a.size {
    invariant limbs_value(sum) + place_value(2 * (place + at)) * carry
      == limbs_value(old sum) + place_value(2 * place) * limbs_value(a[..at]) * factor

    proof next_limb(a, at, place, factor)
    carry = add_at(edit sum, place + at, a[at], factor, carry)
  }

  for at in place + a.size..sum.size {
    invariant limbs_value(sum) + place_value(2 * at) * carry == target

    if sum.size > few_limbs and carry == 0 { break }
    carry = carry_into(edit sum, at, carry)
  }

  carry
}

// Multiplies in place, adding a limb if that's needed.
pub fn scale(edit number: List<u64>, factor: u64) {
  claim limbs_value(number) == limbs_value(old number) * factor

  carry = scale_low(edit number, factor)
  proof big.value_after_push(number, carry)
  if carry != 0 { number.push(carry) }
}

// Returns the limb that there's no room for.
inline fn scale_low(edit number: [u64], factor: u64) -> u64 {
  claim limbs_value(number) + place_value(2 * number.size) * result
    == limbs_value(old number) * factor

  var carry: u64 = 0
  for at in 0..number.size {
    invariant limbs_value(number[..at]) + place_value(2 * at) * carry
      == limbs_value((old number)[..at]) * factor

    (low, high) = multiply_add(number[at], factor, 0, carry)
    proof big.prefix_value_step(old number, at)
    proof big.value_after_push(number[..at], low)
    (number[at], carry) = (low, high)
  }

  carry
}

// Multiplies by numerator / denominator, which must give a whole number that fits.
pub fn rescale(edit number: [u64], numerator: u64, denominator: u64) {
  claim limbs_value(number) * denominator == limbs_value(old number) * numerator

  if scale_down(edit number, numerator, denominator) != 0 { panic("the division is exact") }
}

// The same, but it rounds down, and returns the remainder.
pub inline fn scale_down(edit number: [u64], numerator: u64, denominator: u64) -> u64 {
  claim limbs_value(number) * denominator + result == limbs_value(old number) * numerator

  var carry = scale_low(edit number, numerator)
  for at in reverse 0..number.size {
    invariant limbs_value(number[..at])
        + place_value(2 * at) * (carry + limbs_value(number[at..]) * denominator)
      == limbs_value(old number) * numerator

    spec before = number
    spec above = carry
    (number[at], carry) = carry.div_wide(number[at], denominator)
    proof divides_limb(before, number, at, above, carry, denominator)
  }

  carry
}

// Returns the low and high words of a * b + c + d, which always fits in two.
inline fn multiply_add(a: u64, b: u64, c: u64, d: u64) -> (u64, u64) {
  claim result.0 + 0x1_0000_0000_0000_0000 * result.1 == a * b + c + d

  partial = a *% b +% c
  low = partial +% d
  (low, a.mul_high(b) +% u64(partial < c) +% u64(low < d))
}

// Returns the number without the zeros at its top.
pub inline fn trimmed(number: [u64]) -> [u64] {
  claim limbs_value(result) == limbs_value(number)
  claim result.size <= number.size and result == number[..result.size]

  var size = number.size
  while size > 0 and number[size - 1] == 0 {
    size -= 1
    proof big.prefix_value_step(number, size)
  }

  number[..size]
}

pub inline fn bit_length(number: [u64]) -> Int {
  significant = trimmed(number)
  top = significant.last() else return 0
  64 * (significant.size - 1) + top.bit_width()
}

// Returns the 64 bits that start at this one. The number has zeros beyond both of its ends.
pub inline fn word_at(number: [u64], bit: Int) -> u64 {
  (limb, shift) = (bit >> 6, bit & 63)
  (low, high) = (number.get(limb) else 0, number.get(limb + 1) else 0)
  low >> shift | (high <<% 1) <<% (63 - shift)
}

// Multiplying by halves keeps the two sides about equally wide, which is the fastest way.
pub fn product(factors: [Nat]) -> Nat {
  decreases factors.size

  if factors.is_empty() { return Nat.from_u64(1) }
  if factors.size == 1 { return factors[0] }
  half = factors.size / 2
  product(factors[..half]).mul(product(factors[half..]))
}

// It rounds down.
pub fn quotient(dividend: Nat, divisor: Nat) -> Nat {
  dividend.div_rem(divisor)?.quotient else panic("the divisor isn't zero")
}

// The quotient must be a whole number.
pub fn exact_quotient(dividend: Nat, divisor: Nat) -> Nat {
  claim divisor.value() > 0 and result.value() * divisor.value() == dividend.value()

  division = dividend.div_rem(divisor) else panic("the divisor isn't zero")
  if not division.remainder.is_zero() { panic("the division is exact") }
  division.quotient
}
