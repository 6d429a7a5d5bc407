// Weighs the parts as weigher.stet does, but keeps only the top 126 bits of each sum.
//
// Every step rounds down, and the exact fractions would add up to one. So whatever is missing from
// one bounds every error, and a float is only accepted if no value within that bound rounds to
// another. The answers are therefore those that exact arithmetic would give.
part share_out

import ./budget { Budget }
import ./chances
import ./convolve { Convolver }
import ./counted { Counted }
import ./demand { Demand }
import ./fixed { Divisor, Fixed, one }
import ./posterior { Posterior }
import ./tilt { Tilt }

// The tilted layouts of the parts under a node, for `first` spare truffles and up. A node with no
// values has no part whose total varies.
data Node { first: Int = 0, values: List<Fixed> = [], is_stale: Bool = true }

// The ends of a product are dropped where they're below this.
const negligible: Fixed = one >> 92

// A tilt is kept until the total gets this unlikely under it.
const unlikely: Fixed = one >> 10

// This is enough to get from the steepest tilt one way to the steepest the other.
const max_tilts = 32

// This is the time of tilting one of a part's counts.
const tilt_work = 16

// Node 1 is the root of a tree, whose second half has a leaf for each place in the list of parts.
pub type Estimator {
  tilt: Tilt? = none,
  nodes: List<Node> = [],
  weights: List<Fixed> = [],  // This is a stack, with a run for each level.
  spare: List<Fixed> = [],
  scratch: List<u64> = [],
  posterior: Posterior = Posterior.new(),
  convolver: Convolver = Convolver.new(),
  expected: i128 = 0,  // This adds up the parts' mean spare truffles, in units of 2^-62.
  next_leaf: Int = 0,  // The way down has passed every leaf before this one.
  stage: Stage = :in_doubt,
}

// `last_step` is how far the logarithm of the tilt last moved.
type Stage = tilting(tilts_left: Int, last_step: F64) | sharing(Sharing) | in_doubt

// What the root gives the way down. The parts' means should add up to `expected`.
data Sharing { whole: Divisor, expected: i128 }

pub fn Estimator.new() -> Estimator { Estimator {} }

// Notes that the part in this place has changed, so that only the nodes above it are redone.
pub fn Estimator.touch(edit self, place: Int) {
  if place >= @nodes.size / 2 { return @nodes.clear() }
  var node = @nodes.size / 2 + place
  while node > 0 and not replace(edit @nodes[node].is_stale, true) { node /= 2 }
}

// Begins an estimate, and drops any that was cut short.
pub fn Estimator.start(edit self, parts: [Counted], demand: Demand) {
  @stage = :in_doubt
  if demand.most == 0 or not (0 < demand.spare < demand.ground + demand.most) { return }
  node_count = 2 << u64(parts.size - 1).bit_width()
  if @nodes.size != node_count { @nodes = List.filled(node_count, Node {}) }
  if @tilt is none { @set_tilt(first_tilt(parts, demand)) }
  @stage = :tilting(max_tilts, 0.0)
}

fn Estimator.set_tilt(edit self, tilt: Tilt) {
  if replace(edit @tilt, tilt) == tilt { return }
  for edit node in @nodes { node.is_stale = true }
}

// Tells `found` the chance of each group that depends on the total. Each part whose total varies
// must have a table. Returns false if any chance is in doubt, as it always is if one is exactly 0
// or 1, or if no layout fits.
pub fn Estimator.run(
  edit self,
  parts: [Counted],
  demand: Demand,
  edit budget: Budget,
  found: fn(u32, F64),
) -> Bool {
  loop {
    match @stage {
      :tilting(tilts_left, last_step) => {
        tilt = @tilt else panic("an estimate begins with a tilt")
        @multiply_up(1, @height(), parts, tilt, edit budget)
        @weights.clear()
        @weights.grow_to(@nodes[1].values.size, 0)
        tilt.ground(demand.ground, demand.spare, demand.most, @nodes[1].first, edit @weights)
        if fixed.dot(@nodes[1].values, @weights) >= unlikely {
          @stage = @share_root(demand, found)
        } else if tilts_left > 1 {
          (better, step) = better_tilt(tilt, @nodes[1], demand, last_step)
          @set_tilt(better)
          @stage = :tilting(tilts_left - 1, step)
        } else {
          @stage = :in_doubt
        }
      }
      :sharing(sharing) => return @share_out(sharing, parts, demand, edit budget, found)
      :in_doubt => return false
    }
  }
}

// Returns the tilt that the last estimate ended with, or the steepest if its total was at an end of
// the range.
pub fn Estimator.tilt_for(self, demand: Demand) -> Tilt {
  if demand.spare == 0 { return Tilt.near(0.0) }
  if demand.spare == demand.ground + demand.most { return Tilt.near(F64.infinity()) }
  @tilt else panic("an estimate begins with a tilt")
}

// In an honest game, the truffles are about as dense in the parts as anywhere else.
fn first_tilt(parts: [Counted], demand: Demand) -> Tilt {
  var truffles = demand.spare, cells: Int = demand.ground
  for part in parts {
    truffles += part.fewest
    cells += part.patches.sum(patch => Int(patch.size))
  }

  Tilt.near(F64(truffles) / F64(max(1, cells - truffles)))
}

// Takes a step of Newton's method toward the tilt whose mean total is the real one, and returns
// the new tilt and the step.
fn better_tilt(tilt: Tilt, root: Node, demand: Demand, last_step: F64) -> (Tilt, F64) {
  var mean = 0.0, square = 0.0
  for at, value in root.values {
    chance = F64(Int(value >> 64)) / F64(1 << 62)
    (mean, square) = (mean + chance * F64(at), square + chance * F64(at) * F64(at))
  }

  density = tilt.ratio() / (1.0 + tilt.ratio())
  in_ground = density * F64(demand.ground)
  variance = square - mean * mean + in_ground * (1.0 - density)
  step = (F64(demand.spare - root.first) - mean - in_ground) / (variance + 0.25)

  // A step back only goes halfway, or it could leap to and fro forever.
  reach = if step * last_step < 0.0 { last_step.abs() / 2.0 } else { 2.0 }
  taken = step.clamp(-reach, reach)
  (Tilt.near(tilt.ratio() * taken.exp(), spread: (variance + 0.25).sqrt()), taken)
}

fn Estimator.height(self) -> Size { u64(@nodes.size).bit_width() - 2 }

fn Estimator.multiply_up(
  edit self,
  at: Int,
  height: Size,
  parts: [Counted],
  tilt: Tilt,
  edit budget: Budget,
) {
  decreases height

  if not @nodes[at].is_stale { return }
  var values = @nodes[at].values.take(), first = 0
  values.clear()
  if height > 0 {
    // allow(deep-input): the tree's height is the logarithm of the number of parts.
    @multiply_up(2 * at, height - 1, parts, tilt, edit budget)
    @multiply_up(2 * at + 1, height - 1, parts, tilt, edit budget)
    (left, right) = (@nodes[2 * at].values[..], @nodes[2 * at + 1].values[..])
    first = @nodes[2 * at].first + @nodes[2 * at + 1].first
    if left.is_empty() or right.is_empty() {
      values.extend(if left.is_empty() { right } else { left })
    } else {
      budget.spend(left.size * right.size)
      @spare.clear()
      for value in reverse right { @spare.push(value) }
      values.grow_to(left.size + right.size - 1, 0)
      @convolver.slide(@spare, left, 1 - right.size, edit values)
      first += trim(edit values)
    }
  } else if parts.get(at - @nodes.size / 2) is some(part) and part.leeway() > 0 {
    budget.spend(tilt_work * part.layouts.words.size)
    tilt.part(part.layouts, edit values, edit @scratch)
  }

  @nodes[at] = Node { first, values, is_stale: false }
}

// Drops the negligible values at both ends, and returns how many were at the start.
fn trim(edit values: List<Fixed>) -> Int {
  while values[values.size - 1] < negligible { values.pop() }
  dropped = values.find_where(value => value >= negligible) else panic("they add up to nearly one")
  values.remove_range(0, dropped)
  dropped
}
