// Joins the parts with the ground that no clue smells. Only the total links them.
//
// A part's layouts, listed by how many truffles they have above its fewest, are the coefficients of
// a polynomial, and the product of those gives the layouts of all the parts together. `spare` is
// how many truffles are left once each part has its fewest.
import big { Nat, limbs_value }
import ./binomial { Stretch }
import ./budget { Budget }
import ./counts { Counts, limbs_for_sum }
import ./multiplier { Multiplier }
import ./tilt { Tilt }
import ./wide

// weights[j] stands for the ways to fill the ground, if the parts have j of the spare truffles.
// There can be too many to make in one step, so it has none until it's filled.
pub type Ground {
  pub readonly size: Size,
  spare: Int,
  most: Size,
  scale: Scale,
  weights: Counts,
  filled: Int = 0,
}

// Exact weights leave out the stretch's factor, which keeps them far narrower than the real counts.
// Tilted ones are fractions of the largest, and no more than `most` units too low.
type Scale = exact(Stretch) | tilted(Tilt)

// `most` is the most spare truffles that the parts can have. Returns none if no number would do.
pub fn Ground.of(size: Size, spare: Int, most: Size) -> Ground? {
  (low, high) = (max(0, spare - most), min(size, spare))
  if low > high { return none }
  stretch = Stretch.of(size, low, high)
  weights = Counts.zeros(0, stretch.multiple.size)
  Ground { size, spare, most, scale: :exact(stretch), weights }
}

pub fn Ground.tilted(size: Size, spare: Int, most: Size, tilt: Tilt, precision: Size) -> Ground {
  require 0 <= spare <= size + most

  Ground { size, spare, most, scale: :tilted(tilt), weights: Counts.zeros(0, precision) }
}

// The real counts are this many times the weights, which must be exact.
pub fn Ground.factor(self) -> Nat {
  :exact(stretch) = @scale else panic("the weights are exact")
  stretch.factor.value()
}

// Returns how many limbs of a weight come after the point.
fn Ground.precision(self) -> Size {
  if @scale is :tilted(_) { @weights.limbs } else { 0 }
}

pub fn Ground.fill(edit self, edit budget: Budget) {
  (low, high, limbs) = (max(0, @spare - @most), min(@size, @spare), @weights.limbs)
  budget.grow(edit @weights.words, (@most + 1) * limbs, 0, work: 8 * @most * limbs)
  while @filled <= high - low {
    if @filled > 0 { budget.spend(4 * limbs) }
    match edit @scale {
      :exact(stretch) => {
        if @filled > 0 { stretch.step() }
        @weights.at(@spare - (low + @filled)).copy_from(stretch.multiple)
      }
      :tilted(tilt) => {
        peak = tilt.peak(@size, low, high)
        k = if peak + @filled <= high { peak + @filled } else { high - @filled }
        @set_tilted(copy tilt, peak, k)
      }
    }

    @filled += 1
  }
}

// Sets the weight for k truffles in the ground, from its neighbor on the side of the peak.
fn Ground.set_tilted(edit self, tilt: Tilt, peak: Int, k: Int) {
  if k == peak { return @weights.at(@spare - k).fill(u64.max_value()) }
  nearer = if k > peak { k - 1 } else { k + 1 }
  (fewer, more) = tilt.proportion(@size, max(k, nearer))
  (numerator, denominator) = if k > peak { (more, fewer) } else { (fewer, more) }
  var weight = copy @weights.at(@spare - nearer)
  _ = wide.scale_down(edit weight, numerator, denominator)
  @weights.at(@spare - k).copy_from(weight)
}

// Adds up the ways to complete each of the parts' layouts, which start from `first` spare truffles.
pub fn Ground.total(self, joint: Counts, first: Int = 0) -> Nat {
  claim result.value() == dot(joint, @weights, first, joint.size())

  var sum = List<u64>.filled(joint.limbs + @weights.limbs + 1, 0)
  proof big.value_of_zeros(sum)
  add_dot(edit sum, joint, @weights, first, joint.size())
  Nat.from_limbs(sum)
}

// This is the work of one `total`, or of either of the two below.
pub fn Ground.work_of_total(self, joint: Counts) -> Size {
  (joint.size() - 1) * joint.limbs * @weights.limbs
}

// Adds up the truffles that the ground has in all those ways.
pub fn Ground.truffles(self, joint: Counts, first: Int = 0) -> Nat {
  @total_times(joint, first, j => @spare - j)
}

// Adds up the spare truffles that the parts have in all those ways.
pub fn Ground.truffles_in_parts(self, joint: Counts) -> Nat { @total_times(joint, 0, j => j) }

inline fn Ground.total_times(self, joint: Counts, first: Int, factor_at: fn(Int) -> Int) -> Nat {
  var scaled = Counts.zeros(joint.size(), joint.limbs + 1)
  for at in 0..min(joint.size(), @spare - first + 1) {
    wide.add_product(edit scaled.at(at), joint.at(at), [u64(factor_at(first + at))])
  }

  @total(scaled, first)
}

inline fn add_dot(edit sum: [u64], a: Counts, b: Counts, offset: Int, size: Int) {
  claim limbs_value(sum) == limbs_value(old sum) + dot(a, b, offset, size)

  for at in 0..size { wide.add_product(edit sum, b.at(offset + at), a.at(at)) }
}

spec fn dot(a: Counts, b: Counts, offset: Int, size: Int) -> Int {
  if size <= 0 { return 0 }
  dot(a, b, offset, size - 1) + a.value(size - 1) * b.value(offset + size - 1)
}

// `whole` stands for all the layouts, and a part's weights for the ways to complete one layout of
// it. `ground_truffles` stands for the truffles that the ground has in all of them.
pub data Weighed { whole: Nat, ground_truffles: Nat, weights: List<Counts> }

// The layouts of the parts under a node, which leave out this many zeros `before` and `after`.
data Node { layouts: Counts, before: Size = 0, after: Size = 0 }

fn Node.trimmed(take layouts: Counts) -> Node {
  first = layouts.words.find_where(word => word != 0) else panic("some layout is likely")
  (before, end) = (first / layouts.limbs, wide.trimmed(layouts.words).size.ceil_div(layouts.limbs))
  after = layouts.size() - end
  layouts.words.truncate(end * layouts.limbs)
  layouts.words.remove_range(0, before * layouts.limbs)
  Node { layouts, before, after }
}

// Gives no weight to the totals that were left out.
fn Node.padded(self, take weights: Counts) -> Counts {
  if @before + @after == 0 { return weights }
  var padded = Counts.zeros(@before + weights.size() + @after, weights.limbs)
  padded.run(@before, weights.size()).copy_from(weights.words)
  padded
}

// Multiplies the parts up a tree. Going back down then tells each one how many ways the rest of the
// board can make up the total, with no need to multiply all the others again.
//
// That's exact, unless the ground is tilted. The parts must then be fractions with the same tilt
// and precision, and each sum of products is rounded down to that. So only likely totals are kept.
pub type Weigher {
  ground: Ground,
  levels: List<List<Node>>,  // The parts come first. A level is dropped once it has its weights.
  first: Int = 0,            // This is how many spare truffles the root's first layouts have.
  next_level: List<Node> = [],
  next_weights: List<Counts> = [],
  multiplier: Multiplier? = none,
  weighed: Weighed,        // On the way down, this has the weights of the level above.
  handed: Counts? = none,  // This is the node's weights so far, and `done` how many products.
  done: Int = 0,
}

pub fn Weigher.new(take parts: List<Counts>, take ground: Ground) -> Weigher {
  var leaves = List<Node>()
  for layouts in take parts { leaves.push(Node { layouts }) }
  if leaves.is_empty() { leaves.push(Node { layouts: Counts.one() }) }
  weighed = Weighed { whole: Nat.zero(), ground_truffles: Nat.zero(), weights: [] }
  Weigher { ground, levels: [leaves], weighed }
}

pub fn Weigher.run(edit self, edit budget: Budget) -> Weighed {
  if @weighed.weights.is_empty() {
    while @levels[@levels.size - 1].size > 1 { @multiply_level(edit budget) }
    @weigh_root(edit budget)
  }

  while not @levels.is_empty() { @weigh_level(edit budget) }
  weights = @weighed.weights.take()
  Weighed { ..@weighed, weights }
}

fn Weigher.multiply_level(edit self, edit budget: Budget) {
  level = @levels[@levels.size - 1][..]
  while level.get(2 * @next_level.size + 1) is some(right) {
    if @multiplier is none {
      @multiplier = Multiplier.new(level[2 * @next_level.size].layouts, right.layouts)
    }

    edit multiplier = @multiplier else panic("it has just been set")
    node = Node.trimmed(rounded(multiplier.run(edit budget), @ground.precision()))
    @first += node.before
    @next_level.push(node)
    @multiplier = none
  }

  if level.size % 2 == 1 {
    @next_level.push(Node { layouts: level[level.size - 1].layouts })
  }

  @levels.push(@next_level.take())
}

fn Weigher.weigh_root(edit self, edit budget: Budget) {
  @ground.fill(edit budget)
  root = @levels[@levels.size - 1][0]
  (size, work) = (root.layouts.size(), 2 * @ground.work_of_total(root.layouts))
  budget.in_batches(edit @done, size, work, extra: 0, (start, end) => {
    batch = root.layouts.slice(start, end - start)
    @weighed.whole = @weighed.whole.add(@ground.total(batch, @first + start))
    @weighed.ground_truffles = @weighed.ground_truffles.add(@ground.truffles(batch, @first + start))
  })

  @weighed.weights.push(root.padded(@ground.weights.slice(@first, size)))
  @ground.weights.words = []
  @levels.pop()
}

fn Weigher.weigh_level(edit self, edit budget: Budget) {
  below = @levels[@levels.size - 1][..]
  for at in @next_weights.size..below.size {
    parent = @weighed.weights[at / 2]
    weights = if below.get(at ^ 1) is some(sibling) {
      sums = hand_down(parent, sibling.layouts, edit @handed, edit @done, edit budget)
      rounded(sums, @ground.precision())
    } else {
      copy parent
    }

    @next_weights.push(below[at].padded(weights))
  }

  @weighed.weights = @next_weights.take()
  @levels.pop()
}

// Rounds down sums of products of fractions. Whole numbers have no limbs after the point to drop.
fn rounded(take sums: Counts, precision: Size) -> Counts {
  if precision == 0 { return sums }
  var fractions = Counts.zeros(sums.size(), precision)
  for at in 0..sums.size() {
    sum = wide.trimmed(sums.at(at))
    if sum.size > precision {
      fractions.at(at)[..sum.size - precision].copy_from(sum[precision..])
    }
  }

  fractions
}

// A node's weight for k truffles adds up its parent's weights over all its sibling's layouts.
fn hand_down(
  parent: Counts,
  sibling: Counts,
  edit handed: Counts?,
  edit done: Int,
  edit budget: Budget,
) -> Counts {
  (size, terms) = (parent.size() - sibling.size() + 1, sibling.size())
  var weights =
    handed.take() else Counts.zeros(size, limbs_for_sum(terms, parent.bits(), sibling.bits()))
  work = size * parent.limbs * sibling.words.size
  budget.in_batches(edit done, size * terms, work, extra: 0, (start, end) => {
    for k in start / terms..end.ceil_div(terms) {
      for at in max(0, start - k * terms)..min(terms, end - k * terms) {
        wide.add_product(edit weights.at(k), parent.at(k + at), sibling.at(at))
      }
    }
  }) catch over {
    handed = weights
    fail over
  }

  weights
}
