// The chance of each total of a part, or of all the parts, with a bound on what rounding has lost.
//
// No share is above its exact value, and the exact ones add up to one. So what's missing from one
// is exactly what they're too low by, all together.
part proofs/posterior

import ./fixed { Divisor, Fixed, exact_dot, fraction_error, halfway_above, is_fraction, one }

pub type Posterior { pub readonly shares: List<Fixed> = [], pub readonly missing: Fixed = one }
  claim @missing == one - @shares.sum()

pub fn Posterior.new() -> Posterior { Posterior {} }

// Returns at least the exact sum of the values times their weights, if the exact values add up to
// one, and no weight is more than `slack` too low.
pub fn ceiling(values: [Fixed], weights: [Fixed], slack: Size) -> Fixed {
  claim every exact: Exact {
    if exact.rounds_down_to(values, weights, slack) { exact.is_at_most(result) }
  }

  low = fixed.dot(values, weights)
  error = one - values.sum() + slack + fixed.product_error * values.size
  prove every exact: Exact {
    if exact.rounds_down_to(values, weights, slack) { exact.is_at_most(low + error) }
  } by {
    lies_within(exact, values, weights, slack, low, error)
  }

  low + error
}

// `whole` must be at least the exact sum of the values times their weights.
pub fn Posterior.find(edit self, values: [Fixed], weights: [Fixed], whole: Divisor) {
  var missing = one
  @shares.clear()
  for at, value in values {
    share = whole.fraction_of_fixed(fixed.product(value, weights[at]))
    @shares.push(share)
    missing -= share
  }

  @missing = missing
}

// Returns the mean total in units of 2^-62, if the totals start from `first`.
pub inline fn Posterior.mean(self, first: Int) -> i128 {
  var sum: i128 = 0
  for at, share in @shares { sum += i128(Int(share >> 64)) * (first + at) }
  sum
}

// Returns a cell's chance, from its chance given each total, or none if there's any doubt.
pub inline fn Posterior.chance(self, given: [Fixed]) -> F64? {
  claim if result is some(chance) { 0.0 < chance < 1.0 }

  // It's the nearest float to the exact chance, whatever counts these numbers were rounded down
  // from.
  claim if result is some(chance) {
    every exact: Exact {
      if exact.rounds_down_to(@shares, given, fraction_error) { exact.is_nearest(chance.bits()) }
    }
  }

  low = fixed.dot(@shares, given)
  error = @missing + fraction_error + fixed.product_error * given.size
  chance = try fixed.nearest_float(low, error)
  prove every exact: Exact {
    if exact.rounds_down_to(@shares, given, fraction_error) { exact.is_nearest(chance.bits()) }
  } by {
    lies_within(exact, @shares, given, fraction_error, low, error)
    is_nearest_within(exact, low, error, chance.bits())
  }

  chance
}

// There are layouts[k] layouts with each total, and given[k] / scale of those have a truffle in
// some chosen cell.
pub spec data Exact { layouts: List<Int>, given: List<Int>, scale: Int }

// A share may be any amount too low, but each of `given` only by `slack`.
pub spec fn Exact.rounds_down_to(self, shares: [Fixed], given: [Fixed], slack: Int) -> Bool {
  @layouts.size == @given.size == shares.size == given.size
    and @layouts.sum() > 0
    and @scale > 0
    and slack >= 0
    and every k in 0..shares.size {
      is_fraction(shares[k])
        and is_fraction(given[k])
        and 0 <= @given[k] <= @scale
        and shares[k] * @layouts.sum() <= @layouts[k] * one
        and (shares[k] == 0 or given[k] * @scale <= @given[k] * one <= (given[k] + slack) * @scale)
    }
}

// Says that the cell's chance is nearer to the float with these bits than to either neighbor.
pub spec fn Exact.is_nearest(self, bits: Int) -> Bool {
  whole = @layouts.sum() * @scale
  halfway_above(bits - 1) * whole < @with_truffle(@layouts.size) * one < halfway_above(bits) * whole
}

pub spec fn Exact.is_at_most(self, limit: Int) -> Bool {
  @with_truffle(@layouts.size) * one <= limit * (@layouts.sum() * @scale)
}

// This is `scale` times the layouts that have a truffle in the cell, among the first few totals.
pub spec fn Exact.with_truffle(self, totals: Int) -> Int {
  if not (0 < totals <= min(@layouts.size, @given.size)) { return 0 }
  @with_truffle(totals - 1) + @layouts[totals - 1] * @given[totals - 1]
}
