// Sums of products along two lists of fractions, which is most of the estimator's work.
import ./fixed { Fixed }

// Long lists are cut into digits, so that a vector multiplies eight at once. A fraction keeps only
// its top four, and a product only the terms that can reach those.
const digit_bits = 27
const digit_mask: u64 = (1 << digit_bits) - 1
const dropped_bits = 126 - 4 * digit_bits
const lanes = 8

// A lane has room for the four largest terms of this many products.
const batch = 255

// Below this many products, cutting them up costs more than it saves.
const few_products = 100

type Digit = u32 where it <= 1 << digit_bits

// The lowest digit comes first. The long list has a plane for each digit, with zeros at both ends.
pub type Convolver { planes: List<Digit> = [], short: List<[Digit; 4]> = [] }

pub fn Convolver.new() -> Convolver { Convolver {} }

// Sets sums[k] to the sum of short[j] * long[shift + k + j], rounded down, where `long` has zeros
// beyond its ends. `short` must add up to no more than one.
pub fn Convolver.slide(edit self, short: [Fixed], long: [Fixed], shift: Int, edit sums: [Fixed]) {
  if short.size * sums.size < few_products { return plain_slide(short, long, shift, edit sums) }
  @short.clear()
  for value in short { @short.push(digits_of(value)) }
  stride = long.size + 2 * lanes
  @planes.clear()
  @planes.grow_to(4 * stride, 0)
  for at, value in long {
    digits = digits_of(value)
    for digit in 0..4 { @planes[digit * stride + lanes + at] = digits[digit] }
  }

  slide_digits(@short, @planes, shift, edit sums)
}

fn plain_slide(short: [Fixed], long: [Fixed], shift: Int, edit sums: [Fixed]) {
  for k in 0..sums.size {
    (start, end) = (max(0, -shift - k), min(short.size, long.size - shift - k))
    sums[k] = if start < end {
      fixed.dot(short[start..end], long[shift + k + start..][..end - start])
    } else {
      0
    }
  }
}

inline fn digits_of(value: Fixed) -> [Digit; 4] {
  (low, high) = (u64.wrap(value >> dropped_bits), u64(value >> (dropped_bits + 2 * digit_bits)))
  [
    u32(low & digit_mask),
    u32(low >> digit_bits & digit_mask),
    u32(high & digit_mask),
    u32(high >> digit_bits),
  ]
}

simd fn slide_digits(short: [[Digit; 4]], planes: [Digit], shift: Int, edit sums: [Fixed]) {
  stride = planes.size / 4
  sums.fill(0)
  for first in 0..sums.size by lanes {
    // At step j, the first lane reads the planes at `offset + j`.
    offset = lanes + shift + first
    end = min(short.size, stride - lanes - offset)
    for start in max(0, 1 - offset)..end by batch {
      factors = short[start..min(end, start + batch)]
      rows = add_up(factors, planes[offset + start..], stride)
      for lane in 0..min(lanes, sums.size - first) {
        sums[first + lane] += value_of(rows[0][lane], rows[1][lane], rows[2][lane], rows[3][lane])
      }
    }
  }
}

// Row r has the products of digits whose places add up to r + 3.
inline fn add_up(factors: [[Digit; 4]], planes: [Digit], stride: Int) -> [[u64; lanes]; 4] {
  reach = factors.size + lanes - 1
  (zero, first) = (planes[..reach], planes[stride..][..reach])
  (second, third) = (planes[2 * stride..][..reach], planes[3 * stride..][..reach])
  var rows = [[u64(0); lanes]; 4]
  for j, factor in factors {
    (a, b, c, d) = (u64(factor[0]), u64(factor[1]), u64(factor[2]), u64(factor[3]))
    for lane in 0..lanes {
      (w, x) = (u64(zero[j + lane]), u64(first[j + lane]))
      (y, z) = (u64(second[j + lane]), u64(third[j + lane]))
      rows[0][lane] +%= a * z + b * y + c * x + d * w
      rows[1][lane] +%= b * z + c * y + d * x
      rows[2][lane] +%= c * z + d * y
      rows[3][lane] +%= d * z
    }
  }

  rows
}

inline fn value_of(lowest: u64, low: u64, high: u64, highest: u64) -> Fixed {
  below = i128(lowest >> (digit_bits - dropped_bits)) + (i128(low) << dropped_bits)
  below
    + (i128(high) << (dropped_bits + digit_bits))
    + (i128(highest) << (dropped_bits + 2 * digit_bits))
}
