// A list of wide integers that all have the same number of limbs, stored end to end. They're
// usually counts of layouts, listed by their number of truffles, and so are a polynomial's
// coefficients.
part proofs/counts

import big { Nat, limbs_value, place_value, power }
import ./wide { add_low_product }

pub data Counts { limbs: Size, words: List<u64> } where limbs >= 1

pub fn Counts.zeros(size: Size, limbs: Size) -> Counts {
  claim every index: Int { result.value(index) == 0 }

  words = List<u64>.filled(size * limbs, 0)
  prove every index: Int { number_at(words, limbs, index) == 0 } by {
    if 0 <= index * limbs and index * limbs + limbs <= words.size {
      big.value_of_zeros(words[index * limbs..index * limbs + limbs])
    }
  }

  Counts { limbs, words }
}

// This is the product of no parts.
pub fn Counts.one() -> Counts { Counts { limbs: 1, words: [1] } }

pub fn Counts.size(self) -> Int { @words.size / @limbs }

pub fn Counts.numbers(self) -> List<Nat> {
  List.filled_by(@size(), at => Nat.from_limbs(@run(at, 1)))
}

pub inline fn Counts.run(self, start: Int, size: Int) -> edit [u64] {
  @words[start * @limbs..(start + size) * @limbs]
}

pub inline fn Counts.at(self, index: Int) -> edit [u64] { @run(index, 1) }

pub fn Counts.slice(self, start: Int, size: Int) -> Counts {
  Counts { limbs: @limbs, words: @run(start, size) }
}

// It's 0 beyond the ends of the list.
pub spec fn Counts.value(self, index: Int) -> Int { number_at(@words, @limbs, index) }

pub inline fn Counts.add_product_at(edit self, index: Int, a: [u64], b: [u64]) {
  claim every other: Int {
    @value(other)
      == (old self).value(other) + if other == index { limbs_value(a) * limbs_value(b) } else { 0 }
  }

  wide.add_product(edit @at(index), a, b)
}

pub fn Counts.bits(self) -> Int {
  claim all_below(@words, @limbs, result)

  widest(@words, @limbs)
}

// Returns the same numbers with more limbs, or with only their low ones.
pub fn Counts.resized(self, limbs: Size) -> Counts {
  var resized = Counts.zeros(@size(), limbs)
  kept = min(limbs, @limbs)
  for at in 0..@size() { resized.at(at)[..kept].copy_from(@at(at)[..kept]) }
  resized
}

// Returns how many bits the largest number has.
pub inline fn widest(words: [u64], limbs: Size) -> Int {
  claim result >= 0 and all_below(words, limbs, result)

  for limb in reverse 0..limbs {
    invariant every at, word in words {
      if limbs > 0 and at % limbs >= limb { word == 0 }
    }

    merged = merge(words, limb, limbs)
    if merged != 0 {
      proof below_its_width(merged)
      proof all_below_top(words, limbs, limb, merged.bit_width())
      return 64 * limb + merged.bit_width()
    }
  }

  0
}

// Returns the bits that any of the numbers has in this limb.
inline fn merge(words: [u64], limb: Size, limbs: Size) -> u64 {
  proved require limb < limbs
  claim every at, word in words {
    if at % limbs == limb { word <= result }
  }

  var merged: u64 = 0, at: Int = limb
  while at < words.size {
    invariant at >= 0 and at % limbs == limb

    merged |= words[at]
    at += limbs
  }

  merged
}

// Says that each of the numbers fits in this many bits.
pub spec fn all_below(words: [u64], limbs: Int, bits: Int) -> Bool {
  limbs <= 0 or every at in 0..words.size / limbs { number_at(words, limbs, at) < power(2, bits) }
}

pub spec fn number_at(words: [u64], limbs: Int, at: Int) -> Int {
  claim result >= 0

  start = at * limbs
  if 0 <= start <= start + limbs <= words.size {
    limbs_value(words[start..start + limbs])
  } else {
    0
  }
}

pub inline fn limbs_for(bits: Int) -> Size {
  claim result >= 1 and power(2, bits) <= place_value(2 * result)

  limbs = max(1, (bits + 63) >> 6)
  proof big.limb_place_value(limbs)
  limbs
}

// Returns enough limbs for a sum of this many products, whose factors have this many bits.
pub inline fn limbs_for_sum(products: Int, left_bits: Int, right_bits: Int) -> Size {
  claim result >= 1
  claim if left_bits >= 0 and right_bits >= 0 {
    products * power(2, left_bits) * power(2, right_bits) <= place_value(2 * result)
  }

  carry_bits = u64(products - 1).bit_width()
  proof below_its_width(u64(products - 1))
  prove if left_bits >= 0 and right_bits >= 0 {
    products * power(2, left_bits) * power(2, right_bits)
      <= power(2, left_bits + right_bits + carry_bits)
  } by {
    big.exponents_add(2, left_bits, right_bits)
    big.exponents_add(2, left_bits + right_bits, carry_bits)
  }

  limbs_for(left_bits + right_bits + carry_bits)
}

// Nothing is lost from a sum of products that has the limbs that `limbs_for_sum` gives it.
pub proof fn sums_fit(pairs: [(Int, Int)], products: Size, left_bits: Size, right_bits: Size) {
  require 1 <= pairs.size <= products
  require every (left, right) in pairs {
    0 <= left < power(2, left_bits) and 0 <= right < power(2, right_bits)
  }

  claim pairs.sum(((left, right)) => left * right)
    < place_value(2 * limbs_for_sum(products, left_bits, right_bits))
}

// Two polynomials and their product: how many limbs their numbers have, and where they lie.
pub data Widths { left: Size, right: Size, product: Size }
pub data Term { left: Index, left_size: Index, right: Index, right_size: Index, product: Index }

// No memory could hold this many, and the range lets the loops skip their overflow tests.
pub type Index = Int where 0 <= it < 1 << 48

pub inline fn add_product(
  term: Term,
  widths: Widths,
  left: [u64],
  right: [u64],
  edit product: [u64],
) {
  factors = left[term.left * widths.left..][..term.left_size * widths.left]
  for j in 0..term.right_size {
    factor = right[(term.right + j) * widths.right..][..widths.right]
    edit sums = product[(term.product + j) * widths.product..][..term.left_size * widths.product]
    for i in 0..term.left_size {
      add_low_product(
        edit sums[i * widths.product..][..widths.product],
        factors[i * widths.left..][..widths.left],
        factor,
      )
    }
  }
}

// How many limbs the counts of a product's factors have, and how many the weights have. The left
// factor's weights are as wide as the product's.
pub data WeightWidths { left: Size, right: Size, weights: Size, right_weights: Size }

// Given what each of the product's layouts is worth, adds up what each of its factors' are.
pub inline fn add_weights(
  term: Term,
  widths: WeightWidths,
  left: [u64],
  right: [u64],
  weights: [u64],
  edit left_weights: [u64],
  edit right_weights: [u64],
) {
  (limbs, sum_limbs) = (widths.weights, widths.right_weights)
  factors = left[term.left * widths.left..][..term.left_size * widths.left]
  edit sums = left_weights[term.left * limbs..][..term.left_size * limbs]
  for j in 0..term.right_size {
    factor = right[(term.right + j) * widths.right..][..widths.right]
    run = weights[(term.product + j) * limbs..][..term.left_size * limbs]
    edit sum = right_weights[(term.right + j) * sum_limbs..][..sum_limbs]
    for i in 0..term.left_size {
      weight = run[i * limbs..][..limbs]
      add_low_product(edit sums[i * limbs..][..limbs], weight, factor)
      add_low_product(edit sum, weight, factors[i * widths.left..][..widths.left])
    }
  }
}
