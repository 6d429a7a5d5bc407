// The way back down the estimator's tree, which ends in each patch's chance.
part of estimate

// The stack holds the ground's weight for each of the root's values.
fn Estimator.share_out(
  edit self,
  parts: [Counted],
  demand: Demand,
  edit chance_of: [F64],
  edit budget: Budget,
) -> Bool {
  // This is at least the exact sum, since no weight is above one.
  (first, values) = (@nodes[1].first, @nodes[1].values[..])
  lost = one - values.sum() + demand.most + fixed.product_error * values.size
  whole = Divisor.of_fixed(fixed.dot(values, @weights) + lost)

  missing = posterior(values, @weights, whole, edit @spare)
  if missing >= 1 << 64 { return false }
  expected = mean(@spare, first)
  if demand.ground > 0 {
    cells = Divisor.of([u64(demand.ground)])
    var chance: Fixed = 0
    for at, share in @spare {
      if share == 0 { continue }
      chance += fixed.product(share, cells.fraction([u64(demand.spare - first - at)]))
    }

    chance_of[chances.ground] =
      fixed.nearest_float(chance, missing + error_of(values.size)) else return false
  }

  @expected = 0
  if not @hand_down(1, @height(), 0, parts, whole, edit chance_of, edit budget) { return false }

  // Each table adds up exactly, so this finishes the check. It allows for the bits that `mean`
  // drops.
  if (@expected - expected).abs() > 2 * i128(demand.most + 2) * (demand.most + 2) {
    panic("the counts add up to the layouts times the truffles")
  }

  true
}

// Finds the chance of each total, and returns how much they're too low by, all together.
fn posterior(values: [Fixed], weights: [Fixed], whole: Divisor, edit shares: List<Fixed>) -> Fixed {
  var missing = one
  shares.clear()
  for at, value in values {
    share = whole.fraction_of_fixed(fixed.product(value, weights[at]))
    shares.push(share)
    missing -= share
  }

  missing
}

inline fn mean(shares: [Fixed], first: Int) -> i128 {
  var sum: i128 = 0
  for at, share in shares { sum += i128(Int(share >> 64)) * (first + at) }
  sum
}

// Returns how much lower a sum of this many chances times fractions is for being rounded.
inline fn error_of(terms: Int) -> Fixed { fixed.fraction_error + fixed.product_error * terms }

// The node's weights are on the stack, from `top`. A child's weight for k truffles adds up those
// over all its sibling's layouts.
fn Estimator.hand_down(
  edit self,
  at: Int,
  height: Size,
  top: Int,
  parts: [Counted],
  whole: Divisor,
  edit chance_of: [F64],
  edit budget: Budget,
) -> Bool {
  decreases height

  if height == 0 {
    part = parts[at - @nodes.size / 2]
    budget.spend(part.given.size)
    missing = posterior(@nodes[at].values, @weights[top..], whole, edit @spare)
    @expected += mean(@spare, 0)
    return set_chances(part, @spare, missing + error_of(@spare.size), edit chance_of)
  }

  end = @weights.size
  for child in 2 * at..2 * at + 2 {
    (size, others) = (@nodes[child].values.size, @nodes[child ^ 1].values[..])
    if size == 0 { continue }
    if others.is_empty() {
      // allow(deep-input): the tree's height is the logarithm of the number of parts.
      return @hand_down(child, height - 1, top, parts, whole, edit chance_of, edit budget)
    }

    budget.spend(size * others.size)

    // This lines the child up with its parent, whose ends may have been dropped.
    shift = @nodes[child].first + @nodes[child ^ 1].first - @nodes[at].first
    @weights.grow_by(size, 0)
    @weights.edit_split(
      end,
      (edit above, edit below) => @convolver.slide(others, above[top..], shift, edit below),
    )
    if not @hand_down(child, height - 1, end, parts, whole, edit chance_of, edit budget) {
      return false
    }

    @weights.truncate(end)
  }

  true
}

fn set_chances(part: Counted, shares: [Fixed], error: Fixed, edit chance_of: [F64]) -> Bool {
  for patch, group in part.groups {
    chance = fixed.dot(shares, part.given.chunk(patch, shares.size))
    chance_of[group] = fixed.nearest_float(chance, error) else return false
  }

  true
}
