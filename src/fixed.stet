// Fractions from 0 to 1, held as wide integers in units of 2^-126.
//
// Every operation rounds down. So a result is never above the exact value, and if we also know how
// far below it may be, we can nearly always tell which float is nearest to the exact value.
import ./wide

pub type Fixed = i128

pub const one: Fixed = 1 << 126

// `product` is less than this far below the exact value.
pub const product_error: Fixed = 12

// `Divisor.fraction` is less than this far below the exact value.
pub const fraction_error: Fixed = 256

// A guarded multiplication of 128 bits would be a call.
inline fn twice(value: Fixed) -> Fixed { value + value }

// Returns a quarter of the product, from the three largest of its four pairs of words.
inline fn quarter_product(a: Fixed, b: Fixed) -> Fixed {
  (a_high, b_high) = (u64.wrap(a >> 64), u64.wrap(b >> 64))
  i128(a_high) *% b_high +% a_high.mul_high(u64.wrap(b)) +% b_high.mul_high(u64.wrap(a))
}

pub inline fn product(a: Fixed, b: Fixed) -> Fixed { twice(twice(quarter_product(a, b))) }

// Returns the sum of the products, which must be less than 2.
pub inline fn dot(a: [Fixed], b: [Fixed]) -> Fixed {
  require a.size == b.size

  var sum: Fixed = 0
  for at in 0..a.size { sum += quarter_product(a[at], b[at]) }
  twice(twice(sum))
}

// Multiplies by a ratio that's no more than 1, and is less than a unit too low.
pub inline fn scaled(value: Fixed, numerator: u64, denominator: u64) -> Fixed {
  low = u64.wrap(value)
  upper = i128(u64(value >> 64)) * numerator + low.mul_high(numerator)
  (high, rest) = u64(upper >> 64).div_wide(u64.wrap(upper), denominator)
  i128(high) << 64 | rest.div_wide(low *% numerator, denominator).0
}

// A wide integer that's ready to divide others by, with one multiplication each.
pub type Divisor { bits: Int, half_inverse: Fixed }

// The number mustn't be zero.
pub fn Divisor.of(number: [u64]) -> Divisor {
  bits = wide.bit_length(number)
  ceiling = scaled_down(number, bits) + 1

  // One division gives 61 good bits, and a step of Newton's method doubles those.
  (quotient, _) = u64(1 << 61).div_wide(0, u64(ceiling >> 63) + 1)
  rough = i128(quotient) << 63
  shortfall = max(0, one - twice(product(ceiling, rough) + product_error))
  Divisor { bits, half_inverse: rough + product(rough, shortfall) }
}

// Divides a number that's no larger than the divisor.
pub inline fn Divisor.fraction(self, number: [u64]) -> Fixed {
  twice(product(scaled_down(number, @bits), @half_inverse))
}

pub fn Divisor.of_fixed(value: Fixed) -> Divisor { Divisor.of(limbs_of(value)) }

pub inline fn Divisor.fraction_of_fixed(self, value: Fixed) -> Fixed { @fraction(limbs_of(value)) }

inline fn limbs_of(value: Fixed) -> [u64; 2] { [u64.wrap(value), u64(value >> 64)] }

// Returns number / 2^bits, which must be less than 1.
inline fn scaled_down(number: [u64], bits: Int) -> Fixed {
  if bits <= 64 { return i128(number.first() else 0) << (126 - bits) }
  i128(wide.word_at(number, bits - 62)) << 64 | wide.word_at(number, bits - 126)
}

// Returns the float that's nearest to every value from `low` to `low + error`. It returns none if
// they don't agree, or if they're too near 0 or 1 to tell a long shot from a certainty.
pub inline fn nearest_float(low: Fixed, error: Fixed) -> F64? {
  claim if result is some(nearest) { 0.0 < nearest < 1.0 }

  // Starting one lower means that a value that's halfway between two floats is never accepted.
  below = low - 1
  if below < 1 << 64 or error >= 1 << 64 { return none }

  // A float has 53 bits, and the one after those says which way to round.
  shift = u64(below >> 64).leading_zeros() - 1
  mantissa = ((top_word(below, shift) >> 9) + 1) >> 1
  if ((top_word(low + error, shift) >> 9) + 1) >> 1 != mantissa { return none }
  nearest = F64.from_bits((u64(1022 - shift) << 52) + mantissa)
  if 0.0 < nearest < 1.0 { nearest } else { none }
}

inline fn top_word(value: Fixed, shift: Int) -> u64 {
  u64.wrap(value >> 64) <<% shift | u64.wrap(value) >> 1 >> (63 - shift)
}
