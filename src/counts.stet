// A list of wide integers that all have the same number of limbs, stored end to end. They're
// usually counts of layouts, listed by their number of truffles, and so are a polynomial's
// coefficients.
import big { Nat }
import ./wide { add_low_product }

pub data Counts { limbs: Size, words: List<u64> } where limbs >= 1

pub fn Counts.zeros(size: Size, limbs: Size) -> Counts {
  Counts { limbs, words: List.filled(size * limbs, 0) }
}

pub fn Counts.size(self) -> Int { @words.size / @limbs }

pub fn Counts.numbers(self) -> List<Nat> {
  List.filled_by(@size(), at => Nat.from_limbs(@run(at, 1)))
}

pub inline fn Counts.run(self, start: Int, size: Int) -> edit [u64] {
  @words[start * @limbs..(start + size) * @limbs]
}

pub inline fn Counts.at(self, index: Int) -> edit [u64] { @run(index, 1) }

pub fn Counts.bits(self) -> Int { widest(@words, @limbs) }

// Returns the same numbers with more limbs, or with only their low ones.
pub fn Counts.resized(self, limbs: Size) -> Counts {
  var resized = Counts.zeros(@size(), limbs)
  kept = min(limbs, @limbs)
  for at in 0..@size() { resized.at(at)[..kept].copy_from(@at(at)[..kept]) }
  resized
}

// Returns how many bits the largest number has.
pub inline fn widest(words: [u64], limbs: Size) -> Int {
  for limb in reverse 0..limbs {
    var merged: u64 = 0, at = limb
    while at < words.size {
      merged |= words[at]
      at += limbs
    }

    if merged != 0 { return 64 * limb + merged.bit_width() }
  }

  0
}

pub inline fn limbs_for(bits: Int) -> Size { max(1, (bits + 63) >> 6) }

// Two polynomials and their product: how many limbs their numbers have, and where they lie.
pub data Widths { left: Size, right: Size, product: Size }
pub data Term { left: Index, left_size: Index, right: Index, right_size: Index, product: Index }

// No memory could hold this many, and the range lets the loops skip their overflow tests.
pub type Index = Int where 0 <= it < 1 << 48

pub inline fn add_product(
  term: Term,
  widths: Widths,
  left: [u64],
  right: [u64],
  edit product: [u64],
) {
  factors = left[term.left * widths.left..][..term.left_size * widths.left]
  for j in 0..term.right_size {
    factor = right[(term.right + j) * widths.right..][..widths.right]
    edit sums = product[(term.product + j) * widths.product..][..term.left_size * widths.product]
    for i in 0..term.left_size {
      add_low_product(
        edit sums[i * widths.product..][..widths.product],
        factors[i * widths.left..][..widths.left],
        factor,
      )
    }
  }
}

// How many limbs the counts of a product's factors have, and how many the weights have. The left
// factor's weights are as wide as the product's.
pub data WeightWidths { left: Size, right: Size, weights: Size, right_weights: Size }

// Given what each of the product's layouts is worth, adds up what each of its factors' are.
pub inline fn add_weights(
  term: Term,
  widths: WeightWidths,
  left: [u64],
  right: [u64],
  weights: [u64],
  edit left_weights: [u64],
  edit right_weights: [u64],
) {
  (limbs, sum_limbs) = (widths.weights, widths.right_weights)
  factors = left[term.left * widths.left..][..term.left_size * widths.left]
  edit sums = left_weights[term.left * limbs..][..term.left_size * limbs]
  for j in 0..term.right_size {
    factor = right[(term.right + j) * widths.right..][..widths.right]
    run = weights[(term.product + j) * limbs..][..term.left_size * limbs]
    edit sum = right_weights[(term.right + j) * sum_limbs..][..sum_limbs]
    for i in 0..term.left_size {
      weight = run[i * limbs..][..limbs]
      add_low_product(edit sums[i * limbs..][..limbs], weight, factor)
      add_low_product(edit sum, weight, factors[i * widths.left..][..widths.left])
    }
  }
}
