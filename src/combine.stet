// Joins the parts with the ground that no clue smells. Only the total links them.
//
// A part's layouts, listed by how many truffles they have above its fewest, are the coefficients of
// a polynomial. Multiplying those up a tree gives the layouts of all the parts together. Going back
// down tells each part how many ways the rest of the board can make up the total, with no need to
// multiply all the other parts again for each one.
import big { Nat }
import ./binomial
import ./budget { Budget }
import ./wide { Sum }

// Apart from `layouts`, these are all in one unit, which keeps them far narrower than the counts
// that they stand for.
pub data Combined {
  layouts: Nat,
  whole: Nat,  // This stands for all the layouts.
  ground_share: Nat,  // This stands for those with a truffle in any one chosen cell of the ground.
  weights: List<List<Nat>>,  // These stand for the ways to complete one layout of each part.
}

// `spare` is how many truffles are left once each part has its fewest. Returns none if there's no
// way to place exactly that many.
pub fn combine(
  take parts: List<List<Nat>>,
  ground: Size,
  spare: Int,
  edit budget: Budget,
) -> Combined? {
  levels = product_tree(parts, edit budget)
  joint = levels[levels.size - 1].first() else [Nat.from_u64(1)]

  // These are the fewest and the most truffles that the ground could be left with.
  low = max(0, spare - (joint.size - 1))
  high = min(ground, spare)
  if low > high { return none }

  // With k truffles in the ground, a cell has one k / ground of the time. Scaling everything else
  // by `ground` keeps that whole.
  fillings = binomial.factored(ground, low, high)
  scale = Nat.from_u64(u64(max(ground, 1)))
  var weights = List.filled(joint.size, Nat.zero()), total = Nat.zero(), ground_share = Sum.new()
  for k in low..=high {
    filling = fillings.multiples[k - low]
    ways = joint[spare - k].mul(filling)
    weights[spare - k] = filling.mul(scale)
    total = total.add(ways)
    ground_share.add(ways, Nat.from_u64(u64(k)))
  }

  if total.is_zero() { return none }
  Combined {
    layouts: total.mul(fillings.factor),
    whole: total.mul(scale),
    ground_share: ground_share.value(),
    weights: hand_down(levels, weights, edit budget),
  }
}

// The first level is the parts, and each one after it has the products of pairs from the last.
fn product_tree(take parts: List<List<Nat>>, edit budget: Budget) -> List<List<List<Nat>>> {
  var levels = List<List<List<Nat>>>(), level = parts
  while level.size > 1 {
    decreases level.size

    above = List.filled_by(level.size.ceil_div(2), at => {
      if level.get(2 * at + 1) is some(right) {
        multiply(level[2 * at], right, edit budget)
      } else {
        level[2 * at]
      }
    })

    levels.push(replace(edit level, above))
  }

  levels.push(level)
  levels
}

fn multiply(a: [Nat], b: [Nat], edit budget: Budget) -> List<Nat> {
  backward = b.reversed()
  List.filled_by(a.size + b.size - 1, total => {
    terms = a[max(0, total - b.size + 1)..min(a.size, total + 1)]
    dot(terms, backward[max(0, b.size - 1 - total)..][..terms.size], edit budget)
  })
}

// A node's weight for k truffles adds up its parent's weights over all its sibling's layouts.
fn hand_down(
  levels: [List<List<Nat>>],
  take top: List<Nat>,
  edit budget: Budget,
) -> List<List<Nat>> {
  var weights: List<List<Nat>> = [top]
  for level in reverse levels {
    weights = List.filled_by(level.size, at => {
      parent = weights[at / 2]
      sibling = level.get(at ^ 1) else return parent
      List.filled_by(level[at].size, k => dot(sibling, parent[k..k + sibling.size], edit budget))
    })
  }

  weights
}

fn dot(a: [Nat], b: [Nat], edit budget: Budget) -> Nat {
  require a.size == b.size

  var sum = Sum.new()
  for at in 0..a.size {
    budget.spend(1 + a[at].limbs.size * b[at].limbs.size)
    sum.add(a[at], b[at])
  }

  sum.value()
}
