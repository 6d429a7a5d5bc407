// Joins the parts with the ground that no clue smells. Only the total links them.
//
// A part's layouts, listed by how many truffles they have above its fewest, are the coefficients of
// a polynomial, and the product of those gives the layouts of all the parts together. `spare` is
// how many truffles are left once each part has its fewest.
import big { Nat, limbs_value }
import ./binomial { Product, Stretch }
import ./budget { Budget }
import ./counts { Counts, limbs_for_sum }
import ./sums { Sums }
import ./tilt { Tilt }
import ./wide

// weights[j] stands for the ways to fill the ground, if the parts have j of the spare truffles.
// There can be too many to make in one step, so it has none until it's filled.
pub type Ground {
  pub readonly size: Size,
  spare: Int,
  most: Size,
  scale: Scale,
  weights: Counts,
  filled: Int = 0,
}

// Exact weights leave out the stretch's factor, which keeps them far narrower than the real counts.
// Tilted ones are fractions of the largest, and no more than `most` units too low.
type Scale = exact(Stretch) | tilted(Tilt)

// `most` is the most spare truffles that the parts can have. Returns none if no number would do.
pub fn Ground.of(size: Size, spare: Int, most: Size) -> Ground? {
  (low, high) = (max(0, spare - most), min(size, spare))
  if low > high { return none }
  stretch = Stretch.of(size, low, high)
  weights = Counts.zeros(0, stretch.multiple.size)
  Ground { size, spare, most, scale: :exact(stretch), weights }
}

pub fn Ground.tilted(size: Size, spare: Int, most: Size, tilt: Tilt, precision: Size) -> Ground {
  require 0 <= spare <= size + most

  Ground { size, spare, most, scale: :tilted(tilt), weights: Counts.zeros(0, precision) }
}

// The real counts are this many times the weights, which must be exact.
pub fn Ground.factor(self) -> Nat {
  :exact(stretch) = @scale else panic("the weights are exact")
  stretch.factor.value()
}

// Returns how many limbs of a weight come after the point.
fn Ground.precision(self) -> Size {
  if @scale is :tilted(_) { @weights.limbs } else { 0 }
}

pub fn Ground.fill(edit self, edit budget: Budget) {
  (low, high, limbs) = (max(0, @spare - @most), min(@size, @spare), @weights.limbs)
  budget.grow(edit @weights.words, (@most + 1) * limbs, 0, work: 8 * @most * limbs)
  while @filled <= high - low {
    if @filled > 0 { budget.spend(4 * limbs) }
    match edit @scale {
      :exact(stretch) => {
        if @filled > 0 { stretch.step() }
        @weights.at(@spare - (low + @filled)).copy_from(stretch.multiple)
      }
      :tilted(tilt) => {
        peak = tilt.peak(@size, low, high)
        k = if peak + @filled <= high { peak + @filled } else { high - @filled }
        @set_tilted(copy tilt, peak, k)
      }
    }

    @filled += 1
  }
}

// Sets the weight for k truffles in the ground, from its neighbor on the side of the peak.
fn Ground.set_tilted(edit self, tilt: Tilt, peak: Int, k: Int) {
  if k == peak { return @weights.at(@spare - k).fill(u64.max_value()) }
  nearer = if k > peak { k - 1 } else { k + 1 }
  (fewer, more) = tilt.proportion(@size, max(k, nearer))
  (numerator, denominator) = if k > peak { (more, fewer) } else { (fewer, more) }
  var weight = copy @weights.at(@spare - nearer)
  _ = wide.scale_down(edit weight, numerator, denominator)
  @weights.at(@spare - k).copy_from(weight)
}

// Adds up the ways to complete each of the parts' layouts, which start from `first` spare truffles.
pub fn Ground.total(self, joint: Counts, first: Int = 0) -> Nat {
  claim result.value() == dot(joint, @weights, first, joint.size())

  var sum = List<u64>.filled(joint.limbs + @weights.limbs + 1, 0)
  proof big.value_of_zeros(sum)
  add_dot(edit sum, joint, @weights, first, joint.size())
  Nat.from_limbs(sum)
}

// This is the work of one `total`, or of either of the two below.
pub fn Ground.work_of_total(self, joint: Counts) -> Size {
  (joint.size() - 1) * joint.limbs * @weights.limbs
}

// Adds up the truffles that the ground has in all those ways.
pub fn Ground.truffles(self, joint: Counts, first: Int = 0) -> Nat {
  @total_times(joint, first, j => @spare - j)
}

// Adds up the spare truffles that the parts have in all those ways.
pub fn Ground.truffles_in_parts(self, joint: Counts) -> Nat { @total_times(joint, 0, j => j) }

inline fn Ground.total_times(self, joint: Counts, first: Int, factor_at: fn(Int) -> Int) -> Nat {
  var scaled = Counts.zeros(joint.size(), joint.limbs + 1)
  for at in 0..min(joint.size(), @spare - first + 1) {
    wide.add_product(edit scaled.at(at), joint.at(at), [u64(factor_at(first + at))])
  }

  @total(scaled, first)
}

inline fn add_dot(edit sum: [u64], a: Counts, b: Counts, offset: Int, size: Int) {
  claim limbs_value(sum) == limbs_value(old sum) + dot(a, b, offset, size)

  for at in 0..size { wide.add_product(edit sum, b.at(offset + at), a.at(at)) }
}

spec fn dot(a: Counts, b: Counts, offset: Int, size: Int) -> Int {
  if size <= 0 { return 0 }
  dot(a, b, offset, size - 1) + a.value(size - 1) * b.value(offset + size - 1)
}

// The layouts of some parts together are `common` times `layouts`.
pub data Joint { layouts: Counts, common: Product }

// Taking the parts one at a time costs less than a tree would, since one factor is always small.
// The wide ones go first, while the product is still short, and narrow ones go a batch at a time.
pub fn Joint.of(count: Size, part_at: fn(Int) -> read Counts, edit budget: Budget) -> Joint {
  var joint = Joint { layouts: unit(), common: Product.new() }, factors = List<Counts>()
  for at in 0..count {
    part = part_at(at)
    if part.size() == 1 {
      joint.common.include(part.words)
      continue
    }

    (common, factor) = without_common(part)
    joint.common.include([common])
    if factor.limbs > 1 { joint.layouts = times(joint.layouts, factor, edit budget) }
    factors.push(factor)
  }

  var batch = unit()
  for factor in factors {
    if factor.limbs > 1 { continue }
    if batch.bits() + sum_bits(factor) > 64 {
      joint.layouts = times(joint.layouts, replace(edit batch, unit()), edit budget)
    }

    batch = times(batch, factor, edit budget)
  }

  joint.layouts = times(joint.layouts, batch, edit budget)

  // The check is only cheap beside the product, so it waits until that has been paid for.
  var expected = Sums.one()
  for factor in factors { expected.include(factor) }
  if not expected.are_those_of(joint.layouts) {
    panic("the counts add up to the layouts times the truffles")
  }

  joint
}

fn unit() -> Counts { Counts { limbs: 1, words: [1] } }

// Returns enough bits for the sum of a list's numbers.
fn sum_bits(numbers: Counts) -> Int { numbers.bits() + u64(numbers.size() - 1).bit_width() }

// No number outgrows its limbs, so the whole list can be scaled as one long number.
fn times(take product: Counts, factor: Counts, edit budget: Budget) -> Counts {
  limbs = limbs_for_sum(factor.size(), product.bits(), factor.bits())
  roomy = if limbs == product.limbs { product } else { product.resized(limbs) }
  budget.spend(roomy.words.size * factor.words.size)
  var next = Counts.zeros(roomy.size() + factor.size() - 1, roomy.limbs)
  for k in 0..factor.size() {
    wide.add_product(edit next.words[k * next.limbs..], roomy.words, factor.at(k))
  }

  next
}

// Takes out the factor that all of a narrow part's counts have.
fn without_common(part: Counts) -> (u64, Counts) {
  if part.limbs > 1 { return (1, part) }
  var common: u64 = 0
  for count in part.words { common = count.gcd(common) }
  (common, Counts { limbs: 1, words: part.words.map(count => count / common) })
}

// Returns the product with one of its parts swapped for some of that part's layouts, and how many
// times too large that is.
pub fn replaced(joint: Counts, part: Counts, replacement: Counts) -> (Counts, u64) {
  (common, factor) = without_common(part)
  others = divide(joint, factor) else panic("the part is a factor of the product")
  var budget = Budget.unlimited(), multiplier = Multiplier.new(others, replacement)
  swapped = multiplier.run(edit budget) catch _ { panic("no run lasts long enough to use that up") }
  (swapped, common)
}

// Returns none unless the division is exact. The divisor's first number isn't zero.
fn divide(product: Counts, divisor: Counts) -> Counts? {
  lowest = Nat.from_limbs(divisor.at(0))
  size = product.size() - divisor.size() + 1
  var quotient = Counts.zeros(size, product.limbs)
  var known = List<u64>.filled(product.limbs, 0)
  for at in 0..product.size() {
    known.fill(0)
    for k in max(1, at - size + 1)..min(divisor.size(), at + 1) {
      wide.add_product(edit known, quotient.at(at - k), divisor.at(k))
    }

    if at >= size {
      if known != product.at(at) { return none }
      continue
    }

    rest = try Nat.from_limbs(product.at(at)).checked_sub(Nat.from_limbs(known))
    next = try rest.div_rem(lowest)
    if not next.remainder.is_zero() { return none }
    quotient.at(at)[..next.quotient.limbs.size].copy_from(next.quotient.limbs)
  }

  quotient
}

type Multiplier { a: Counts, b: Counts, product: Counts, i: Int = 0, j: Int = 0 }
  // It has the products with the first i numbers of `a`, and the next one's with j of `b`.
  claim 0 <= @i <= @a.size() and 0 <= @j <= @b.size() and (@i < @a.size() or @j == 0)
  claim every k: Int { @product.value(k) == partial_coefficient(@a, @b, k, @i, @j) }

fn Multiplier.new(take a: Counts, take b: Counts) -> Multiplier {
  claim result.a == old a and result.b == old b

  limbs = limbs_for_sum(min(a.size(), b.size()), a.bits(), b.bits())
  Multiplier { product: Counts.zeros(a.size() + b.size() - 1, limbs), a, b }
}

fn Multiplier.run(edit self, edit budget: Budget) -> Counts {
  claim @a == old @a and @b == old @b
  claim if succeeds {
    every k: Int { result.value(k) == coefficient(@a, @b, k, @a.size()) }
  }

  budget.check_room(max(0, @a.size() - @i - 1) * @a.limbs * @b.words.size)
  while @i < @a.size() {
    invariant every k: Int { @product.value(k) == partial_coefficient(@a, @b, k, @i, @j) }

    while @j < @b.size() {
      budget.spend(@a.limbs * @b.limbs)
      @product.add_product_at(@i + @j, @a.at(@i), @b.at(@j))
      @j += 1
    }

    (@i, @j) = (@i + 1, 0)
  }

  @product
}

spec fn partial_coefficient(a: Counts, b: Counts, k: Int, i: Int, j: Int) -> Int {
  coefficient(a, b, k, i) + if i <= k < i + j { a.value(i) * b.value(k - i) } else { 0 }
}

// The ways to make a total of k from the two lists, using only the first few of `a`.
spec fn coefficient(a: Counts, b: Counts, k: Int, terms: Int) -> Int {
  if terms <= 0 { return 0 }
  coefficient(a, b, k, terms - 1) + a.value(terms - 1) * b.value(k - (terms - 1))
}

// `whole` stands for all the layouts, and a part's weights for the ways to complete one layout of
// it. `ground_truffles` stands for the truffles that the ground has in all of them.
pub data Weighed { whole: Nat, ground_truffles: Nat, weights: List<Counts> }

// The layouts of the parts under a node, which leave out this many zeros `before` and `after`.
data Node { layouts: Counts, before: Size = 0, after: Size = 0 }

fn Node.trimmed(take layouts: Counts) -> Node {
  first = layouts.words.find_where(word => word != 0) else panic("some layout is likely")
  (before, end) = (first / layouts.limbs, wide.trimmed(layouts.words).size.ceil_div(layouts.limbs))
  after = layouts.size() - end
  layouts.words.truncate(end * layouts.limbs)
  layouts.words.remove_range(0, before * layouts.limbs)
  Node { layouts, before, after }
}

// Gives no weight to the totals that were left out.
fn Node.padded(self, take weights: Counts) -> Counts {
  if @before + @after == 0 { return weights }
  var padded = Counts.zeros(@before + weights.size() + @after, weights.limbs)
  padded.run(@before, weights.size()).copy_from(weights.words)
  padded
}

// Multiplies the parts up a tree. Going back down then tells each one how many ways the rest of the
// board can make up the total, with no need to multiply all the others again.
//
// That's exact, unless the ground is tilted. The parts must then be fractions with the same tilt
// and precision, and each sum of products is rounded down to that. So only likely totals are kept.
pub type Weigher {
  ground: Ground,
  levels: List<List<Node>>,  // The parts come first. A level is dropped once it has its weights.
  first: Int = 0,            // This is how many spare truffles the root's first layouts have.
  next_level: List<Node> = [],
  next_weights: List<Counts> = [],
  multiplier: Multiplier? = none,
  weighed: Weighed,        // On the way down, this has the weights of the level above.
  handed: Counts? = none,  // This is the node's weights so far, and `done` how many products.
  done: Int = 0,
}

pub fn Weigher.new(take parts: List<Counts>, take ground: Ground) -> Weigher {
  var leaves = List<Node>()
  for layouts in take parts { leaves.push(Node { layouts }) }
  if leaves.is_empty() { leaves.push(Node { layouts: unit() }) }
  weighed = Weighed { whole: Nat.zero(), ground_truffles: Nat.zero(), weights: [] }
  Weigher { ground, levels: [leaves], weighed }
}

pub fn Weigher.run(edit self, edit budget: Budget) -> Weighed {
  if @weighed.weights.is_empty() {
    while @levels[@levels.size - 1].size > 1 { @multiply_level(edit budget) }
    @weigh_root(edit budget)
  }

  while not @levels.is_empty() { @weigh_level(edit budget) }
  weights = @weighed.weights.take()
  Weighed { ..@weighed, weights }
}

fn Weigher.multiply_level(edit self, edit budget: Budget) {
  level = @levels[@levels.size - 1][..]
  while level.get(2 * @next_level.size + 1) is some(right) {
    if @multiplier is none {
      @multiplier = Multiplier.new(level[2 * @next_level.size].layouts, right.layouts)
    }

    edit multiplier = @multiplier else panic("it has just been set")
    node = Node.trimmed(rounded(multiplier.run(edit budget), @ground.precision()))
    @first += node.before
    @next_level.push(node)
    @multiplier = none
  }

  if level.size % 2 == 1 {
    @next_level.push(Node { layouts: level[level.size - 1].layouts })
  }

  @levels.push(@next_level.take())
}

fn Weigher.weigh_root(edit self, edit budget: Budget) {
  @ground.fill(edit budget)
  root = @levels[@levels.size - 1][0]
  (size, work) = (root.layouts.size(), 2 * @ground.work_of_total(root.layouts))
  budget.in_batches(edit @done, size, work, extra: 0, (start, end) => {
    batch = root.layouts.slice(start, end - start)
    @weighed.whole = @weighed.whole.add(@ground.total(batch, @first + start))
    @weighed.ground_truffles = @weighed.ground_truffles.add(@ground.truffles(batch, @first + start))
  })

  @weighed.weights.push(root.padded(@ground.weights.slice(@first, size)))
  @ground.weights.words = []
  @levels.pop()
}

fn Weigher.weigh_level(edit self, edit budget: Budget) {
  below = @levels[@levels.size - 1][..]
  for at in @next_weights.size..below.size {
    parent = @weighed.weights[at / 2]
    weights = if below.get(at ^ 1) is some(sibling) {
      sums = hand_down(parent, sibling.layouts, edit @handed, edit @done, edit budget)
      rounded(sums, @ground.precision())
    } else {
      copy parent
    }

    @next_weights.push(below[at].padded(weights))
  }

  @weighed.weights = @next_weights.take()
  @levels.pop()
}

// Rounds down sums of products of fractions. Whole numbers have no limbs after the point to drop.
fn rounded(take sums: Counts, precision: Size) -> Counts {
  if precision == 0 { return sums }
  var fractions = Counts.zeros(sums.size(), precision)
  for at in 0..sums.size() {
    sum = wide.trimmed(sums.at(at))
    if sum.size > precision {
      fractions.at(at)[..sum.size - precision].copy_from(sum[precision..])
    }
  }

  fractions
}

// A node's weight for k truffles adds up its parent's weights over all its sibling's layouts.
fn hand_down(
  parent: Counts,
  sibling: Counts,
  edit handed: Counts?,
  edit done: Int,
  edit budget: Budget,
) -> Counts {
  (size, terms) = (parent.size() - sibling.size() + 1, sibling.size())
  var weights =
    handed.take() else Counts.zeros(size, limbs_for_sum(terms, parent.bits(), sibling.bits()))
  work = size * parent.limbs * sibling.words.size
  budget.in_batches(edit done, size * terms, work, extra: 0, (start, end) => {
    for k in start / terms..end.ceil_div(terms) {
      for at in max(0, start - k * terms)..min(terms, end - k * terms) {
        wide.add_product(edit weights.at(k), parent.at(k + at), sibling.at(at))
      }
    }
  }) catch over {
    handed = weights
    fail over
  }

  weights
}
