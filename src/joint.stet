// The exact layouts of all the parts together, which `solve` needs for its counts. A tracker never
// makes this.
//
// A part's layouts, listed by how many truffles they have above its fewest, are the coefficients of
// a polynomial, and the product of those gives the layouts of all the parts together.
import big { Nat }
import ./binomial { Product }
import ./budget { Budget }
import ./counts { Counts, limbs_for_sum }
import ./multiplier { Multiplier }
import ./sums { Sums }
import ./wide

// The layouts of some parts together are `common` times `layouts`.
pub data Joint { layouts: Counts, common: Product }

// Taking the parts one at a time costs less than a tree would, since one factor is always small.
// The wide ones go first, while the product is still short, and narrow ones go a batch at a time.
// If the budget runs out, the product so far is lost.
pub fn Joint.of(count: Size, part_at: fn(Int) -> read Counts, edit budget: Budget) -> Joint {
  var joint = Joint { layouts: Counts.one(), common: Product.new() }, factors = List<Counts>()
  for at in 0..count {
    part = part_at(at)
    if part.size() == 1 {
      joint.common.include(part.words)
      continue
    }

    (common, factor) = without_common(part)
    joint.common.include([common])
    if factor.limbs > 1 { joint.layouts = times(joint.layouts, factor, edit budget) }
    factors.push(factor)
  }

  var batch = Counts.one()
  for factor in factors {
    if factor.limbs > 1 { continue }
    if batch.bits() + sum_bits(factor) > 64 {
      joint.layouts = times(joint.layouts, replace(edit batch, Counts.one()), edit budget)
    }

    batch = times(batch, factor, edit budget)
  }

  joint.layouts = times(joint.layouts, batch, edit budget)

  // The check is only cheap beside the product, so it waits until that has been paid for.
  var expected = Sums.one()
  for factor in factors { expected.include(factor) }
  if not expected.are_those_of(joint.layouts) {
    panic("the counts add up to the layouts times the truffles")
  }

  joint
}

// Returns enough bits for the sum of a list's numbers.
fn sum_bits(numbers: Counts) -> Int { numbers.bits() + u64(numbers.size() - 1).bit_width() }

// No number outgrows its limbs, so the whole list can be scaled as one long number.
fn times(take product: Counts, factor: Counts, edit budget: Budget) -> Counts {
  limbs = limbs_for_sum(factor.size(), product.bits(), factor.bits())
  roomy = if limbs == product.limbs { product } else { product.resized(limbs) }
  budget.spend(roomy.words.size * factor.words.size)
  var next = Counts.zeros(roomy.size() + factor.size() - 1, roomy.limbs)
  for k in 0..factor.size() {
    wide.add_product(edit next.words[k * next.limbs..], roomy.words, factor.at(k))
  }

  next
}

// Takes out the factor that all of a narrow part's counts have.
fn without_common(part: Counts) -> (u64, Counts) {
  if part.limbs > 1 { return (1, part) }
  var common: u64 = 0
  for count in part.words { common = count.gcd(common) }
  (common, Counts { limbs: 1, words: part.words.map(count => count / common) })
}

// Returns the product with one of its parts swapped for some of that part's layouts, and how many
// times too large that is.
pub fn replaced(joint: Counts, part: Counts, replacement: Counts) -> (Counts, u64) {
  (common, factor) = without_common(part)
  others = divide(joint, factor) else panic("the part is a factor of the product")
  var budget = Budget.unlimited(), multiplier = Multiplier.new(others, replacement)
  swapped = multiplier.run(edit budget) catch _ { panic("no run lasts long enough to use that up") }
  (swapped, common)
}

// Returns none unless the division is exact. The divisor's first number isn't zero.
fn divide(product: Counts, divisor: Counts) -> Counts? {
  lowest = Nat.from_limbs(divisor.at(0))
  size = product.size() - divisor.size() + 1
  var quotient = Counts.zeros(size, product.limbs)
  var known = List<u64>.filled(product.limbs, 0)
  for at in 0..product.size() {
    known.fill(0)
    for k in max(1, at - size + 1)..min(divisor.size(), at + 1) {
      wide.add_product(edit known, quotient.at(at - k), divisor.at(k))
    }

    if at >= size {
      if known != product.at(at) { return none }
      continue
    }

    rest = try Nat.from_limbs(product.at(at)).checked_sub(Nat.from_limbs(known))
    next = try rest.div_rem(lowest)
    if not next.remainder.is_zero() { return none }
    quotient.at(at)[..next.quotient.limbs.size].copy_from(next.quotient.limbs)
  }

  quotient
}
