// Fractions from 0 to 1, held as wide integers in units of 2^-126.
//
// Every operation rounds down. So a result is never above the exact value, and if we also know how
// far below it may be, we can nearly always tell which float is nearest to the exact value.
import ./wide

pub type Fixed = i128

pub const one: Fixed = 1 << 126

// `product` is less than this far below the exact value.
pub const product_error: Fixed = 12

// `Divisor.fraction` is less than this far below the exact value.
pub const fraction_error: Fixed = 256

pub spec fn is_fraction(value: Fixed) -> Bool { 0 <= value <= one }

// A guarded multiplication of 128 bits would be a call.
inline fn twice(value: Fixed) -> Fixed { value + value }

// Returns a quarter of the product, from the three largest of its four pairs of words.
inline fn quarter_product(a: Fixed, b: Fixed) -> Fixed {
  claim if is_fraction(a) and is_fraction(b) {
    0 <= 4 * result * one <= a * b < (4 * result + product_error) * one
  }

  (a_high, b_high) = (u64.wrap(a >> 64), u64.wrap(b >> 64))
  (a_low, b_low) = (u64.wrap(a), u64.wrap(b))
  prove if is_fraction(a) { a == a_high * (1 << 64) + a_low and a_high <= 1 << 62 }
  prove if is_fraction(b) { b == b_high * (1 << 64) + b_low and b_high <= 1 << 62 }
  prove if is_fraction(a) and is_fraction(b) {
    a * b
      == a_high * b_high * (1 << 128)
        + (a_high * b_low + b_high * a_low) * (1 << 64)
        + a_low * b_low
  }

  prove if is_fraction(a) and is_fraction(b) { 0 <= a_high * b_high <= 1 << 124 }
  prove if is_fraction(a) and is_fraction(b) { i128(a_high) *% b_high == a_high * b_high }
  top = i128(a_high) *% b_high
  (left, right) = (a_high.mul_high(b_low), b_high.mul_high(a_low))
  prove left * (1 << 64) <= a_high * b_low < (left + 1) * (1 << 64)
  prove right * (1 << 64) <= b_high * a_low < (right + 1) * (1 << 64)
  prove if 0 <= top <= 1 << 124 { top +% left +% right == top + left + right }
  top +% left +% right
}

pub inline fn product(a: Fixed, b: Fixed) -> Fixed { twice(twice(quarter_product(a, b))) }

// Returns the sum of the products, which must be less than 2.
pub inline fn dot(a: [Fixed], b: [Fixed]) -> Fixed {
  require a.size == b.size
  spec are_fractions = every at in 0..a.size { is_fraction(a[at]) and is_fraction(b[at]) }
  claim if are_fractions {
    result * one <= exact_dot(a, b, a.size) <= (result + product_error * a.size) * one
  }

  var sum: Fixed = 0
  for at in 0..a.size {
    invariant if are_fractions {
      4 * sum * one <= exact_dot(a, b, at) <= (4 * sum + product_error * at) * one
    }

    sum += quarter_product(a[at], b[at])
  }

  twice(twice(sum))
}

pub spec fn exact_dot(a: [Fixed], b: [Fixed], size: Int) -> Int {
  if 0 < size <= min(a.size, b.size) {
    exact_dot(a, b, size - 1) + a[size - 1] * b[size - 1]
  } else {
    0
  }
}

// Multiplies by a ratio that's no more than 1, and is less than a unit too low.
pub inline fn scaled(value: Fixed, numerator: u64, denominator: u64) -> Fixed {
  low = u64.wrap(value)
  upper = i128(u64(value >> 64)) * numerator + low.mul_high(numerator)
  (high, rest) = u64(upper >> 64).div_wide(u64.wrap(upper), denominator)
  i128(high) << 64 | rest.div_wide(low *% numerator, denominator).0
}

// A wide integer that's ready to divide others by, with one multiplication each.
pub type Divisor { bits: Int, half_inverse: Fixed }

// The number mustn't be zero.
pub fn Divisor.of(number: [u64]) -> Divisor {
  bits = wide.bit_length(number)
  ceiling = scaled_down(number, bits) + 1

  // One division gives 61 good bits, and a step of Newton's method doubles those.
  (quotient, _) = u64(1 << 61).div_wide(0, u64(ceiling >> 63) + 1)
  rough = i128(quotient) << 63
  shortfall = max(0, one - twice(product(ceiling, rough) + product_error))
  Divisor { bits, half_inverse: rough + product(rough, shortfall) }
}

// Divides a number that's no larger than the divisor.
pub inline fn Divisor.fraction(self, number: [u64]) -> Fixed {
  twice(product(scaled_down(number, @bits), @half_inverse))
}

pub fn Divisor.of_fixed(value: Fixed) -> Divisor { Divisor.of(limbs_of(value)) }

pub inline fn Divisor.fraction_of_fixed(self, value: Fixed) -> Fixed { @fraction(limbs_of(value)) }

inline fn limbs_of(value: Fixed) -> [u64; 2] { [u64.wrap(value), u64(value >> 64)] }

// Returns number / 2^bits, which must be less than 1.
inline fn scaled_down(number: [u64], bits: Int) -> Fixed {
  if bits <= 64 { return i128(number.first() else 0) << (126 - bits) }
  i128(wide.word_at(number, bits - 62)) << 64 | wide.word_at(number, bits - 126)
}

// Returns the float that's nearest to every value from `low` to `low + error`. It returns none if
// they don't agree, or if they're too near 0 or 1 to tell a long shot from a certainty.
pub inline fn nearest_float(low: Fixed, error: Fixed) -> F64? {
  claim if result is some(nearest) { 0.0 < nearest < 1.0 }
  claim if result is some(nearest) and error >= 0 {
    halfway_above(nearest.bits() - 1) < low and low + error < halfway_above(nearest.bits())
  }

  // Starting one lower means that a value that's halfway between two floats is never accepted.
  below = low - 1
  if below < 1 << 64 or error >= 1 << 64 { return none }

  // A float has 53 bits, and the one after those says which way to round.
  shift = u64(below >> 64).leading_zeros() - 1
  prove 0 <= shift <= 62 and 1 << 62 <= below >> (64 - shift) < 1 << 63 by bits
  prove if error >= 0 { (low + error) >> (64 - shift) < 1 << 64 } by bits
  mantissa = mantissa_of(below, shift)
  if mantissa_of(low + error, shift) != mantissa { return none }
  bits = (u64(1022 - shift) << 52) + mantissa
  nearest = F64.from_bits(bits)
  prove if 0.0 < nearest < 1.0 { nearest.bits() == bits }
  proof neighbors_of(bits, shift, mantissa)
  if 0.0 < nearest < 1.0 { nearest } else { none }
}

// The value that's halfway from the float with these bits to the next one up. A float's low 52 bits
// follow a leading 1, and the rest are its exponent plus 1023.
pub spec fn halfway_above(bits: Int) -> Int {
  (exponent, significand) = (bits / (1 << 52) - 1023, (1 << 52) + bits % (1 << 52))
  (2 * significand + 1) << max(0, 126 + exponent - 53)
}

proof fn neighbors_of(bits: Int, shift: Int, mantissa: Int) {
  require 0 <= shift <= 62,
    1 << 52 <= mantissa <= 1 << 53,
    bits == (1022 - shift) * (1 << 52) + mantissa
  claim halfway_above(bits - 1) <= max(2 * mantissa - 1, 1 << 53) * (1 << (73 - shift))

  claim (2 * mantissa + 1) * (1 << (73 - shift)) <= halfway_above(bits)
}

inline fn mantissa_of(value: Fixed, shift: Int) -> u64 {
  spec fits = 0 <= shift <= 62 and value >= 0 and value >> (64 - shift) < 1 << 64
  claim if fits { result == ((value >> (64 - shift)) / 512 + 1) / 2 }
  claim if fits {
    (2 * result - 1) * (1 << (73 - shift)) <= value < (2 * result + 1) * (1 << (73 - shift))
  }

  ((top_word(value, shift) >> 9) + 1) >> 1
}

inline fn top_word(value: Fixed, shift: Int) -> u64 {
  spec fits = 0 <= shift < 64 and value >= 0 and value >> (64 - shift) < 1 << 64
  claim if fits { result == value >> (64 - shift) }

  (high, low) = (u64.wrap(value >> 64), u64.wrap(value))
  prove if fits {
    value >> (64 - shift) == (high << shift) + (low >> 1 >> (63 - shift))
  }

  prove if fits {
    (high <<% shift | low >> 1 >> (63 - shift)) == value >> (64 - shift)
  } by {
    joins_words(high, low, shift)
  }

  high <<% shift | low >> 1 >> (63 - shift)
}

proof fn joins_words(high: u64, low: u64, shift: Int) {
  require 0 <= shift < 64, high << shift < 1 << 64
  claim (high <<% shift | low >> 1 >> (63 - shift))
    == (high << shift) + (low >> 1 >> (63 - shift)) by bits
}
