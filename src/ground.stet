// The ways to fill the ground, which is the covered cells that no clue smells.
import big { Nat, limbs_value }
import ./binomial { Stretch }
import ./budget { Budget, word_bytes }
import ./counts { Counts }
import ./demand { Demand }
import ./tilt { Tilt }
import ./wide

// weights[j] stands for the ways to fill the ground, if the parts have j of the spare truffles.
// There can be too many to make in one step, so it comes from an ExactGround or a TiltedGround.
pub type Ground { pub readonly size: Size, spare: Int, pub readonly weights: Counts }

// Adds up the ways to complete each of the parts' layouts, which start from `first` spare truffles.
pub fn Ground.total(self, joint: Counts, first: Int = 0) -> Nat {
  claim result.value() == dot(joint, @weights, first, joint.size())

  var sum = List<u64>.filled(joint.limbs + @weights.limbs + 1, 0)
  proof big.value_of_zeros(sum)
  add_dot(edit sum, joint, @weights, first, joint.size())
  Nat.from_limbs(sum)
}

// This is the time of one `total`, or of either of the two below, in products of limbs.
pub fn Ground.work_of_total(self, joint: Counts) -> Size {
  (joint.size() - 1) * joint.limbs * @weights.limbs
}

// Adds up the truffles that the ground has in all those ways.
pub fn Ground.truffles(self, joint: Counts, first: Int = 0) -> Nat {
  @total_times(joint, first, j => @spare - j)
}

// Adds up the spare truffles that the parts have in all those ways.
pub fn Ground.truffles_in_parts(self, joint: Counts) -> Nat { @total_times(joint, 0, j => j) }

inline fn Ground.total_times(self, joint: Counts, first: Int, factor_at: fn(Int) -> Int) -> Nat {
  var scaled = Counts.zeros(joint.size(), joint.limbs + 1)
  for at in 0..min(joint.size(), @spare - first + 1) {
    wide.add_product(edit scaled.at(at), joint.at(at), [u64(factor_at(first + at))])
  }

  @total(scaled, first)
}

inline fn add_dot(edit sum: [u64], a: Counts, b: Counts, offset: Int, size: Int) {
  claim limbs_value(sum) == limbs_value(old sum) + dot(a, b, offset, size)

  for at in 0..size { wide.add_product(edit sum, b.at(offset + at), a.at(at)) }
}

spec fn dot(a: Counts, b: Counts, offset: Int, size: Int) -> Int {
  if size <= 0 { return 0 }
  dot(a, b, offset, size - 1) + a.value(size - 1) * b.value(offset + size - 1)
}

// Makes exact weights. They leave out a factor that they all have, which keeps them far narrower
// than the real counts.
pub type ExactGround { filling: Filling, stretch: Stretch }

pub fn ExactGround.new(demand: Demand) -> ExactGround {
  (low, high) = demand.ground_range()
  stretch = Stretch.of(demand.ground, low, high)
  ExactGround { filling: Filling.new(demand, stretch.multiple.size), stretch }
}

pub fn ExactGround.fill(edit self, edit budget: Budget) -> Ground {
  spare = @filling.demand.spare
  (low, _) = @filling.demand.ground_range()
  @filling.run(edit budget, (filled, edit weights) => {
    if filled > 0 { @stretch.step() }
    weights.at(spare - (low + filled)).copy_from(@stretch.multiple)
  })
}

// The real counts are this many times the weights.
pub fn ExactGround.factor(self) -> Nat { @stretch.factor.value() }

// Makes tilted weights, as fractions of the largest with `precision` limbs. Each is no more than
// the demand's `most` units too low.
pub type TiltedGround { pub readonly precision: Size, filling: Filling, tilt: Tilt }

pub fn TiltedGround.new(demand: Demand, tilt: Tilt, precision: Size) -> TiltedGround {
  TiltedGround { precision, filling: Filling.new(demand, precision), tilt }
}

// It goes up from the peak and then down, so each weight comes from a neighbor that's no smaller.
pub fn TiltedGround.fill(edit self, edit budget: Budget) -> Ground {
  Demand { ground, spare, .. } = @filling.demand
  (low, high) = @filling.demand.ground_range()
  peak = @tilt.peak(ground, low, high)
  @filling.run(edit budget, (filled, edit weights) => {
    k = if peak + filled <= high { peak + filled } else { high - filled }
    if k == peak { return weights.at(spare - k).fill(u64.max_value()) }
    nearer = if k > peak { k - 1 } else { k + 1 }
    (fewer, more) = @tilt.proportion(ground, max(k, nearer))
    (numerator, denominator) = if k > peak { (more, fewer) } else { (fewer, more) }
    var weight = copy weights.at(spare - nearer)
    _ = wide.scale_down(edit weight, numerator, denominator)
    weights.at(spare - k).copy_from(weight)
  })
}

// `filled` of the weights have been made so far.
data Filling { demand: Demand, weights: Counts, filled: Int = 0 }

fn Filling.new(demand: Demand, limbs: Size) -> Filling {
  require demand.is_in_range()

  Filling { demand, weights: Counts.zeros(0, limbs) }
}

// A weight comes from its neighbor by a multiplication and a division, and is then copied. This is
// the time that those take for each limb.
const next_weight_work = 4

// Has `set_next` make one weight for each number of truffles that the ground can have.
inline fn Filling.run(edit self, edit budget: Budget, set_next: fn(Int, edit Counts)) -> Ground {
  Demand { ground, spare, most } = @demand
  (low, high) = @demand.ground_range()
  limbs = @weights.limbs
  budget.grow(edit @weights.words, (most + 1) * limbs, 0, work: word_bytes * most * limbs)
  while @filled <= high - low {
    if @filled > 0 { budget.spend(next_weight_work * limbs) }
    set_next(@filled, edit @weights)
    @filled += 1
  }

  Ground { size: ground, spare, weights: Counts { limbs, words: @weights.words.take() } }
}
