// The way back down the estimator's tree, which ends in each patch's chance.
part of estimate

// The stack holds the ground's weight for each of the root's values. Returns the next stage.
fn Estimator.share_root(edit self, demand: Demand, found: fn(u32, F64)) -> Stage {
  (first, values) = (@nodes[1].first, @nodes[1].values[..])
  whole = Divisor.of_fixed(posterior.ceiling(values, @weights, demand.most))
  @posterior.find(values, @weights, whole)
  if @posterior.missing >= 1 << 64 { return :in_doubt }
  expected = @posterior.mean(first)
  if demand.ground > 0 {
    cells = Divisor.of([u64(demand.ground)])
    @spare.clear()
    for at, share in @posterior.shares {
      @spare.push(if share == 0 { 0 } else { cells.fraction([u64(demand.spare - first - at)]) })
    }

    found(chances.ground, @posterior.chance(@spare) else return :in_doubt)
  }

  (@expected, @next_leaf) = (0, 0)
  :sharing(Sharing { whole, expected })
}

fn Estimator.share_out(
  edit self,
  sharing: Sharing,
  parts: [Counted],
  demand: Demand,
  edit budget: Budget,
  found: fn(u32, F64),
) -> Bool {
  Sharing { whole, expected } = sharing
  if not @hand_down(1, @height(), 0, parts, whole, edit budget, found) { return false }

  // Each table adds up exactly, so this finishes the check. It allows for the bits that `mean`
  // drops.
  if (@expected - expected).abs() > 2 * i128(demand.most + 2) * (demand.most + 2) {
    panic("the counts add up to the layouts times the truffles")
  }

  true
}

// The node's weights are on the stack, from `top`. A child's weight for k truffles adds up those
// over all its sibling's layouts. If it was cut short, those of the child that it had reached are
// still on the stack too.
fn Estimator.hand_down(
  edit self,
  at: Int,
  height: Size,
  top: Int,
  parts: [Counted],
  whole: Divisor,
  edit budget: Budget,
  found: fn(u32, F64),
) -> Bool {
  decreases height

  if height == 0 {
    part = parts[at - @nodes.size / 2]
    budget.spend(part.given.size)
    @posterior.find(@nodes[at].values, @weights[top..], whole)
    @expected += @posterior.mean(0)
    return find_chances(part, @posterior, found)
  }

  end = top + @nodes[at].values.size
  for child in 2 * at..2 * at + 2 {
    (size, others) = (@nodes[child].values.size, @nodes[child ^ 1].values[..])
    leaves_end = (child + 1) << (height - 1)
    if size == 0 or leaves_end <= @next_leaf { continue }
    if others.is_empty() {
      // allow(deep-input): the tree's height is the logarithm of the number of parts.
      return @hand_down(child, height - 1, top, parts, whole, edit budget, found)
    }

    if @weights.size == end {
      budget.spend(size * others.size)

      // This lines the child up with its parent, whose ends may have been dropped.
      shift = @nodes[child].first + @nodes[child ^ 1].first - @nodes[at].first
      @weights.grow_by(size, 0)
      @weights.edit_split(
        end,
        (edit above, edit below) => @convolver.slide(others, above[top..], shift, edit below),
      )
    }

    if not @hand_down(child, height - 1, end, parts, whole, edit budget, found) { return false }

    @weights.truncate(end)
    @next_leaf = leaves_end
  }

  true
}

fn find_chances(part: Counted, totals: Posterior, found: fn(u32, F64)) -> Bool {
  for patch, group in part.groups {
    chance = totals.chance(part.given.chunk(patch, totals.shares.size)) else return false
    found(group, chance)
  }

  true
}
