// Why what's missing from one bounds the error in a cell's chance.
part of posterior

proof fn lies_within(
  exact: Exact,
  shares: [Fixed],
  given: [Fixed],
  slack: Int,
  low: Int,
  error: Int,
) {
  require exact.rounds_down_to(shares, given, slack)
  require low * one
    <= exact_dot(shares, given, shares.size)
    <= (low + fixed.product_error * shares.size) * one
  require error >= one - shares.sum() + slack + fixed.product_error * shares.size

  spec whole = exact.layouts.sum() * exact.scale
  claim error >= 0
  claim low * whole <= exact.with_truffle(shares.size) * one <= (low + error) * whole

  first_totals(exact, shares, given, slack, shares.size)
  prove shares.sum() <= one
  dot = exact_dot(shares, given, shares.size)
  scales(whole, one * (one - shares.sum()) + dot + slack * shares.sum(), (low + error) * one)
}

proof fn is_nearest_within(exact: Exact, low: Int, error: Int, bits: Int) {
  spec whole = exact.layouts.sum() * exact.scale

  require exact.layouts.sum() > 0, exact.scale > 0
  require low * whole <= exact.with_truffle(exact.layouts.size) * one <= (low + error) * whole
  require halfway_above(bits - 1) < low, low + error < halfway_above(bits)

  claim exact.is_nearest(bits)

  scales(whole, low + error + 1, halfway_above(bits))
}

proof fn first_totals(exact: Exact, shares: [Fixed], given: [Fixed], slack: Int, totals: Int) {
  require exact.rounds_down_to(shares, given, slack), 0 <= totals <= shares.size

  spec all = exact.layouts.sum()
  spec lost = exact.layouts[..totals].sum() * one - shares[..totals].sum() * all
  spec dot = exact_dot(shares, given, totals)
  claim lost >= 0
  claim dot * all * exact.scale <= exact.with_truffle(totals) * one * one
  claim exact.with_truffle(totals) * one * one
    <= (lost * one + (dot + slack * shares[..totals].sum()) * all) * exact.scale

  if totals > 0 {
    k = totals - 1
    first_totals(exact, shares, given, slack, k)
    one_total(exact.layouts[k], all, exact.given[k], exact.scale, shares[k], given[k], slack)
    prove shares[..totals].sum() == shares[..k].sum() + shares[k]
    prove exact.layouts[..totals].sum() == exact.layouts[..k].sum() + exact.layouts[k]
    prove dot == exact_dot(shares, given, k) + shares[k] * given[k]
    prove exact.with_truffle(totals) == exact.with_truffle(k) + exact.layouts[k] * exact.given[k]
  }
}

// `share` stands for layouts / all, and `given` for part / scale.
proof fn one_total(
  layouts: Int,
  all: Int,
  part: Int,
  scale: Int,
  share: Int,
  given: Int,
  slack: Int,
) {
  require all > 0, 0 <= part <= scale, share >= 0, given >= 0, share * all <= layouts * one
  require share == 0 or given * scale <= part * one <= (given + slack) * scale
  claim share * given * all * scale <= layouts * part * one * one
  claim layouts * part * one * one
    <= ((layouts * one - share * all) * one + share * (given + slack) * all) * scale

  scales(layouts * one - share * all, part, scale)
  if share > 0 { scales(share * all, given * scale, part * one) }
}

proof fn scales(factor: Int, smaller: Int, larger: Int) {
  require factor >= 0, smaller <= larger
  claim factor * smaller <= factor * larger
}
