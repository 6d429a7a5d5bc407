// Joins the parts with the ground that no clue smells, exactly. Only the total links them.
//
// A part's layouts, listed by how many truffles they have above its fewest, are the coefficients of
// a polynomial, and the product of those gives the layouts of all the parts together. `spare` is
// how many truffles are left once each part has its fewest.
import big { Nat, limbs_value }
import ./binomial { Product, Stretch }
import ./budget { Budget }
import ./counts { Counts, limbs_for_sum }
import ./sums { Sums }
import ./wide

// The ways to fill the ground, if the parts have j of the spare truffles, are `factor` times
// weights[j]. Leaving that factor out keeps the weights far narrower than the real counts.
// There are still too many to make in one step, so it has none until it's filled.
pub type Ground {
  pub readonly size: Size,
  spare: Int,
  most: Size,
  stretch: Stretch,
  weights: Counts,
  filled: Int = 0,
}

// `most` is the most spare truffles that the parts can have. Returns none if no number would do.
pub fn Ground.of(size: Size, spare: Int, most: Size) -> Ground? {
  (low, high) = (max(0, spare - most), min(size, spare))
  if low > high { return none }
  stretch = Stretch.of(size, low, high)
  Ground { size, spare, most, weights: Counts.zeros(0, stretch.multiple.size), stretch }
}

pub fn Ground.factor(self) -> Nat { @stretch.factor.value() }

pub fn Ground.fill(edit self, edit budget: Budget) {
  (low, high, limbs) = (max(0, @spare - @most), min(@size, @spare), @weights.limbs)
  budget.grow(edit @weights.words, (@most + 1) * limbs, 0, work: 8 * @most * limbs)
  for k in low + @filled..=high {
    if k > low {
      budget.spend(4 * limbs)
      @stretch.step()
    }

    @weights.at(@spare - k).copy_from(@stretch.multiple)
    @filled += 1
  }
}

// Adds up the ways to complete each of the parts' layouts, which start from `first` spare truffles.
pub fn Ground.total(self, joint: Counts, first: Int = 0) -> Nat {
  claim result.value() == dot(joint, @weights, first, joint.size())

  var sum = List<u64>.filled(joint.limbs + @weights.limbs + 1, 0)
  proof big.value_of_zeros(sum)
  add_dot(edit sum, joint, @weights, first, joint.size())
  Nat.from_limbs(sum)
}

// This is the work of one `total`, or of either of the two below.
pub fn Ground.work_of_total(self, joint: Counts) -> Size {
  (joint.size() - 1) * joint.limbs * @weights.limbs
}

// Adds up the truffles that the ground has in all those ways.
pub fn Ground.truffles(self, joint: Counts, first: Int = 0) -> Nat {
  @total_times(joint, first, j => @spare - j)
}

// Adds up the spare truffles that the parts have in all those ways.
pub fn Ground.truffles_in_parts(self, joint: Counts) -> Nat { @total_times(joint, 0, j => j) }

inline fn Ground.total_times(self, joint: Counts, first: Int, factor_at: fn(Int) -> Int) -> Nat {
  var scaled = Counts.zeros(joint.size(), joint.limbs + 1)
  for at in 0..min(joint.size(), @spare - first + 1) {
    wide.add_product(edit scaled.at(at), joint.at(at), [u64(factor_at(first + at))])
  }

  @total(scaled, first)
}

inline fn add_dot(edit sum: [u64], a: Counts, b: Counts, offset: Int, size: Int) {
  claim limbs_value(sum) == limbs_value(old sum) + dot(a, b, offset, size)

  for at in 0..size { wide.add_product(edit sum, b.at(offset + at), a.at(at)) }
}

spec fn dot(a: Counts, b: Counts, offset: Int, size: Int) -> Int {
  if size <= 0 { return 0 }
  dot(a, b, offset, size - 1) + a.value(size - 1) * b.value(offset + size - 1)
}

// The layouts of some parts together are `common` times `layouts`.
pub data Joint { layouts: Counts, common: Product }

// Taking the parts one at a time costs less than a tree would, since one factor is always small.
// The wide ones go first, while the product is still short, and narrow ones go a batch at a time.
pub fn Joint.of(count: Size, part_at: fn(Int) -> read Counts, edit budget: Budget) -> Joint {
  var joint = Joint { layouts: unit(), common: Product.new() }, factors = List<Counts>()
  for at in 0..count {
    part = part_at(at)
    if part.size() == 1 {
      joint.common.include(part.words)
      continue
    }

    (common, factor) = without_common(part)
    joint.common.include([common])
    if factor.limbs > 1 { joint.layouts = times(joint.layouts, factor, edit budget) }
    factors.push(factor)
  }

  var batch = unit()
  for factor in factors {
    if factor.limbs > 1 { continue }
    if batch.bits() + sum_bits(factor) > 64 {
      joint.layouts = times(joint.layouts, replace(edit batch, unit()), edit budget)
    }

    batch = times(batch, factor, edit budget)
  }

  joint.layouts = times(joint.layouts, batch, edit budget)

  // The check is only cheap beside the product, so it waits until that has been paid for.
  var expected = Sums.one()
  for factor in factors { expected.include(factor) }
  if not expected.are_those_of(joint.layouts) {
    panic("the counts add up to the layouts times the truffles")
  }

  joint
}

fn unit() -> Counts { Counts { limbs: 1, words: [1] } }

// Returns enough bits for the sum of a list's numbers.
fn sum_bits(numbers: Counts) -> Int { numbers.bits() + u64(numbers.size() - 1).bit_width() }

// No number outgrows its limbs, so the whole list can be scaled as one long number.
fn times(take product: Counts, factor: Counts, edit budget: Budget) -> Counts {
  limbs = limbs_for_sum(factor.size(), product.bits(), factor.bits())
  roomy = if limbs == product.limbs { product } else { product.resized(limbs) }
  budget.spend(roomy.words.size * factor.words.size)
  var next = Counts.zeros(roomy.size() + factor.size() - 1, roomy.limbs)
  for k in 0..factor.size() {
    wide.add_product(edit next.words[k * next.limbs..], roomy.words, factor.at(k))
  }

  next
}

// Takes out the factor that all of a narrow part's counts have.
fn without_common(part: Counts) -> (u64, Counts) {
  if part.limbs > 1 { return (1, part) }
  var common: u64 = 0
  for count in part.words { common = count.gcd(common) }
  (common, Counts { limbs: 1, words: part.words.map(count => count / common) })
}

// Returns the product with one of its parts swapped for some of that part's layouts, and how many
// times too large that is.
pub fn replaced(joint: Counts, part: Counts, replacement: Counts) -> (Counts, u64) {
  (common, factor) = without_common(part)
  others = divide(joint, factor) else panic("the part is a factor of the product")
  var budget = Budget.unlimited(), multiplier = Multiplier.new(others, replacement)
  swapped = multiplier.run(edit budget) catch _ { panic("no run lasts long enough to use that up") }
  (swapped, common)
}

// Returns none unless the division is exact. The divisor's first number isn't zero.
fn divide(product: Counts, divisor: Counts) -> Counts? {
  lowest = Nat.from_limbs(divisor.at(0))
  size = product.size() - divisor.size() + 1
  var quotient = Counts.zeros(size, product.limbs)
  var known = List<u64>.filled(product.limbs, 0)
  for at in 0..product.size() {
    known.fill(0)
    for k in max(1, at - size + 1)..min(divisor.size(), at + 1) {
      wide.add_product(edit known, quotient.at(at - k), divisor.at(k))
    }

    if at >= size {
      if known != product.at(at) { return none }
      continue
    }

    rest = try Nat.from_limbs(product.at(at)).checked_sub(Nat.from_limbs(known))
    next = try rest.div_rem(lowest)
    if not next.remainder.is_zero() { return none }
    quotient.at(at)[..next.quotient.limbs.size].copy_from(next.quotient.limbs)
  }

  quotient
}

type Multiplier { a: Counts, b: Counts, product: Counts, i: Int = 0, j: Int = 0 }
  // It has the products with the first i numbers of `a`, and the next one's with j of `b`.
  claim 0 <= @i <= @a.size() and 0 <= @j <= @b.size() and (@i < @a.size() or @j == 0)
  claim every k: Int { @product.value(k) == partial_coefficient(@a, @b, k, @i, @j) }

fn Multiplier.new(take a: Counts, take b: Counts) -> Multiplier {
  claim result.a == old a and result.b == old b

  limbs = limbs_for_sum(min(a.size(), b.size()), a.bits(), b.bits())
  Multiplier { product: Counts.zeros(a.size() + b.size() - 1, limbs), a, b }
}

fn Multiplier.run(edit self, edit budget: Budget) -> Counts {
  claim @a == old @a and @b == old @b
  claim if succeeds {
    every k: Int { result.value(k) == coefficient(@a, @b, k, @a.size()) }
  }

  budget.check_room(max(0, @a.size() - @i - 1) * @a.limbs * @b.words.size)
  while @i < @a.size() {
    invariant every k: Int { @product.value(k) == partial_coefficient(@a, @b, k, @i, @j) }

    while @j < @b.size() {
      budget.spend(@a.limbs * @b.limbs)
      @product.add_product_at(@i + @j, @a.at(@i), @b.at(@j))
      @j += 1
    }

    (@i, @j) = (@i + 1, 0)
  }

  @product
}

spec fn partial_coefficient(a: Counts, b: Counts, k: Int, i: Int, j: Int) -> Int {
  coefficient(a, b, k, i) + if i <= k < i + j { a.value(i) * b.value(k - i) } else { 0 }
}

// The ways to make a total of k from the two lists, using only the first few of `a`.
spec fn coefficient(a: Counts, b: Counts, k: Int, terms: Int) -> Int {
  if terms <= 0 { return 0 }
  coefficient(a, b, k, terms - 1) + a.value(terms - 1) * b.value(k - (terms - 1))
}

// `whole` stands for all the layouts, and a part's weights for the ways to complete one layout of
// it. `ground_truffles` stands for the truffles that the ground has in all of them.
pub data Weighed { whole: Nat, ground_truffles: Nat, weights: List<Counts> }

// Multiplies the parts up a tree. Going back down then tells each one how many ways the rest of the
// board can make up the total, with no need to multiply all the others again.
pub type Weigher {
  ground: Ground,
  levels: List<List<Counts>>,  // The parts come first. A level is dropped once it has its weights.
  next: List<Counts> = [],     // This is the level that's being made, or its weights.
  multiplier: Multiplier? = none,
  weighed: Weighed,        // On the way down, this has the weights of the level above.
  handed: Counts? = none,  // This is the node's weights so far, and `done` how many products.
  done: Int = 0,
}

pub fn Weigher.new(take parts: List<Counts>, take ground: Ground) -> Weigher {
  weighed = Weighed { whole: Nat.zero(), ground_truffles: Nat.zero(), weights: [] }
  Weigher { ground, levels: [if parts.is_empty() { [unit()] } else { parts }], weighed }
}

pub fn Weigher.run(edit self, edit budget: Budget) -> Weighed {
  if @weighed.weights.is_empty() {
    while @levels[@levels.size - 1].size > 1 { @multiply_level(edit budget) }
    @weigh_root(edit budget)
  }

  while not @levels.is_empty() { @weigh_level(edit budget) }
  weights = @weighed.weights.take()
  Weighed { ..@weighed, weights }
}

fn Weigher.weigh_root(edit self, edit budget: Budget) {
  @ground.fill(edit budget)
  joint = @levels[@levels.size - 1][0]
  work = 2 * @ground.work_of_total(joint)
  budget.in_batches(edit @done, joint.size(), work, extra: 0, (start, end) => {
    batch = Counts { limbs: joint.limbs, words: joint.run(start, end - start) }
    @weighed.whole = @weighed.whole.add(@ground.total(batch, start))
    @weighed.ground_truffles = @weighed.ground_truffles.add(@ground.truffles(batch, start))
  })

  @weighed.weights.push(replace(edit @ground.weights, unit()))
  @levels.pop()
}

fn Weigher.multiply_level(edit self, edit budget: Budget) {
  level = @levels[@levels.size - 1][..]
  while level.get(2 * @next.size + 1) is some(right) {
    if @multiplier is none { @multiplier = Multiplier.new(level[2 * @next.size], right) }
    edit multiplier = @multiplier else panic("it has just been set")
    @next.push(multiplier.run(edit budget))
    @multiplier = none
  }

  if level.size % 2 == 1 { @next.push(level[level.size - 1]) }
  @levels.push(@next.take())
}

fn Weigher.weigh_level(edit self, edit budget: Budget) {
  below = @levels[@levels.size - 1][..]
  for at in @next.size..below.size {
    parent = @weighed.weights[at / 2]
    if below.get(at ^ 1) is some(sibling) {
      @next.push(hand_down(parent, sibling, edit @handed, edit @done, edit budget))
    } else {
      @next.push(parent)
    }
  }

  @weighed.weights = @next.take()
  @levels.pop()
}

// A node's weight for k truffles adds up its parent's weights over all its sibling's layouts.
fn hand_down(
  parent: Counts,
  sibling: Counts,
  edit handed: Counts?,
  edit done: Int,
  edit budget: Budget,
) -> Counts {
  (size, terms) = (parent.size() - sibling.size() + 1, sibling.size())
  var weights =
    handed.take() else Counts.zeros(size, limbs_for_sum(terms, parent.bits(), sibling.bits()))
  work = size * parent.limbs * sibling.words.size
  budget.in_batches(edit done, size * terms, work, extra: 0, (start, end) => {
    for k in start / terms..end.ceil_div(terms) {
      for at in max(0, start - k * terms)..min(terms, end - k * terms) {
        wide.add_product(edit weights.at(k), parent.at(k + at), sibling.at(at))
      }
    }
  }) catch over {
    handed = weights
    fail over
  }

  weights
}
