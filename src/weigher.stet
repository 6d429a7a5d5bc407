// Weighs the parts against each other and the ground.
//
// It multiplies the parts' layouts up a tree, as polynomials in their spare truffles. Going back
// down then tells each part how many ways the rest of the board can make up the total, with no need
// to multiply all the others again.
import big { Nat }
import ./budget { Budget }
import ./counts { Counts, limbs_for_sum }
import ./demand { Demand }
import ./ground { ExactGround, Ground, TiltedGround }
import ./multiplier { Multiplier }
import ./tilt { Tilt }
import ./wide

// `whole` stands for all the layouts, and a part's weights for the ways to complete one layout of
// it. `ground_truffles` stands for the truffles that the ground has in all of them.
pub data Weighed { whole: Nat, ground_truffles: Nat, weights: List<Counts> }

pub fn Weighed.empty() -> Weighed {
  Weighed { whole: Nat.zero(), ground_truffles: Nat.zero(), weights: [] }
}

pub type Weigher {
  scale: Scale,
  levels: List<List<Node>>,  // The parts come first. A level is dropped once it has its weights.
  first: Int = 0,            // This is how many spare truffles the root's first layouts have.
  next_level: List<Node> = [],
  next_weights: List<Counts> = [],
  weighed: Weighed = Weighed.empty(),  // On the way down, this has the weights of the level above.
  stage: Stage = :climbing,
}

// The first two stages are repeated for each node on the way up, and the last two on the way down.
type Stage =
  | climbing
  | multiplying(Multiplier)
  | filling
  | totaling(ground: Ground, totals_done: Int)
  | descending
  | handing_down(sums: Counts, products_done: Int)

// The parts are lists of layouts, and nothing is rounded.
pub fn Weigher.exact(take parts: List<Counts>, demand: Demand) -> Weigher {
  Weigher.on(:exact(ExactGround.new(demand)), parts)
}

// The parts must be fractions with this tilt and precision, and each sum of products is rounded
// down to that. So only likely totals are kept.
pub fn Weigher.rounded(
  take parts: List<Counts>,
  demand: Demand,
  tilt: Tilt,
  precision: Size,
) -> Weigher {
  Weigher.on(:rounded(TiltedGround.new(demand, tilt, precision)), parts)
}

fn Weigher.on(take scale: Scale, take parts: List<Counts>) -> Weigher {
  var leaves = List<Node>()
  for layouts in take parts { leaves.push(Node { layouts }) }
  if leaves.is_empty() { leaves.push(Node { layouts: Counts.one() }) }
  Weigher { scale, levels: [leaves] }
}

pub fn Weigher.run(edit self, edit budget: Budget) -> Weighed {
  loop {
    match edit @stage {
      :climbing => @stage = @climb()
      :multiplying(multiplier) => {
        node = Node.trimmed(@scale.round(multiplier.run(edit budget)))
        @first += node.before
        @next_level.push(node)
        @stage = :climbing
      }
      :filling => @stage = :totaling(@scale.fill(edit budget), 0)
      :totaling(ground, done) => {
        @weighed.total(@levels[@levels.size - 1][0], @first, ground, edit done, edit budget)
        @levels.pop()
        @stage = :descending
      }
      :descending => @stage = @descend() else break
      :handing_down(sums, done) => {
        (level, at) = (@levels[@levels.size - 1][..], @next_weights.size)
        (parent, sibling) = (@weighed.weights[at / 2], level[at ^ 1].layouts)
        hand_down(parent, sibling, edit sums, edit done, edit budget)
        weights = @scale.round(replace(edit sums, Counts.zeros(0, 1)))
        @next_weights.push(level[at].padded(weights))
        @stage = :descending
      }
    }
  }

  replace(edit @weighed, Weighed.empty())
}

// Finds the next pair to multiply, unless it has reached the root.
fn Weigher.climb(edit self) -> Stage {
  loop {
    (level, left) = (@levels[@levels.size - 1][..], 2 * @next_level.size)
    if level.size == 1 { return :filling }
    if level.get(left + 1) is some(right) {
      return :multiplying(Multiplier.new(level[left].layouts, right.layouts))
    }

    if level.get(left) is some(odd) { @next_level.push(Node { layouts: odd.layouts }) }
    @levels.push(@next_level.take())
  }
}

// Finds the next node to weigh, or returns none once the parts have their weights.
fn Weigher.descend(edit self) -> Stage? {
  while @levels.last() is some(level) {
    for at in @next_weights.size..level.size {
      parent = @weighed.weights[at / 2]
      if level.get(at ^ 1) is some(sibling) {
        terms = sibling.layouts.size()
        limbs = limbs_for_sum(terms, parent.bits(), sibling.layouts.bits())
        return :handing_down(Counts.zeros(parent.size() - terms + 1, limbs), 0)
      }

      @next_weights.push(level[at].padded(parent))
    }

    @weighed.weights = @next_weights.take()
    @levels.pop()
  }

  none
}

// Totals the root's layouts against the ground, whose weights then become the root's.
fn Weighed.total(
  edit self,
  root: Node,
  first: Int,
  ground: Ground,
  edit done: Int,
  edit budget: Budget,
) {
  // This is the time of two totals, one for the layouts and one for their truffles.
  (size, work) = (root.layouts.size(), 2 * ground.work_of_total(root.layouts))
  budget.in_batches(edit done, size, work, extra: 0, (start, end) => {
    batch = root.layouts.slice(start, end - start)
    @whole = @whole.add(ground.total(batch, first + start))
    @ground_truffles = @ground_truffles.add(ground.truffles(batch, first + start))
  })

  @weights.push(root.padded(ground.weights.slice(first, size)))
}

// A node's weight for k truffles adds up its parent's weights over all its sibling's layouts.
fn hand_down(
  parent: Counts,
  sibling: Counts,
  edit sums: Counts,
  edit done: Int,
  edit budget: Budget,
) {
  (size, terms) = (sums.size(), sibling.size())
  work = size * parent.limbs * sibling.words.size
  budget.in_batches(edit done, size * terms, work, extra: 0, (start, end) => {
    for k in start / terms..end.ceil_div(terms) {
      for at in max(0, start - k * terms)..min(terms, end - k * terms) {
        wide.add_product(edit sums.at(k), parent.at(k + at), sibling.at(at))
      }
    }
  })
}

// The kind of numbers that a weighing works in, with a ground to match.
type Scale = exact(ExactGround) | rounded(TiltedGround)

fn Scale.fill(edit self, edit budget: Budget) -> Ground {
  match edit self {
    :exact(ground) => ground.fill(edit budget)
    :rounded(ground) => ground.fill(edit budget)
  }
}

fn Scale.round(self, take sums: Counts) -> Counts {
  match self {
    :exact(_) => sums
    :rounded(ground) => rounded_down(sums, ground.precision)
  }
}

// A product of two fractions has twice their limbs after the point, so this drops the low half.
fn rounded_down(sums: Counts, precision: Size) -> Counts {
  var fractions = Counts.zeros(sums.size(), precision)
  for at in 0..sums.size() {
    sum = wide.trimmed(sums.at(at))
    if sum.size > precision {
      fractions.at(at)[..sum.size - precision].copy_from(sum[precision..])
    }
  }

  fractions
}

// The layouts of the parts under a node, which leave out this many zeros `before` and `after`.
data Node { layouts: Counts, before: Size = 0, after: Size = 0 }

fn Node.trimmed(take layouts: Counts) -> Node {
  first = layouts.words.find_where(word => word != 0) else panic("some layout is likely")
  (before, end) = (first / layouts.limbs, wide.trimmed(layouts.words).size.ceil_div(layouts.limbs))
  after = layouts.size() - end
  layouts.words.truncate(end * layouts.limbs)
  layouts.words.remove_range(0, before * layouts.limbs)
  Node { layouts, before, after }
}

// Gives no weight to the totals that were left out.
fn Node.padded(self, take weights: Counts) -> Counts {
  if @before + @after == 0 { return weights }
  var padded = Counts.zeros(@before + weights.size() + @after, weights.limbs)
  padded.run(@before, weights.size()).copy_from(weights.words)
  padded
}
