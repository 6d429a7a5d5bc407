// Weighs the parts in whole numbers, which leaves no chance in doubt.
import big { Nat }
import ./budget { Budget }
import ./chances
import ./counted { Counted, Counter }
import ./counts { Counts }
import ./demand { Demand }
import ./fixed { Divisor }
import ./rounding { round, round_limbs }
import ./weigher { Weighed, Weigher }
import ./wide

// The patches of the part in each place have shares[place] out of `whole`.
pub data ExactShares { whole: Nat, shares: List<Counts> }

// `places` are those of the parts whose totals vary, and `parts_done` of them have their shares.
pub type ExactWeighing {
  places: List<Int>,
  demand: Demand,
  weighed: Weighed = Weighed.empty(),
  shares: List<Counts>,
  parts_done: Int = 0,
  counter: Box<Counter>? = none,  // It has one of its own once a part's shares are cut short.
  stage: Stage,
}

type Stage = weighing(Weigher) | sharing

pub fn ExactWeighing.new(
  parts: [Counted],
  take places: List<Int>,
  demand: Demand,
) -> ExactWeighing {
  weigher = Weigher.exact(places.map(place => parts[place].layouts), demand)
  shares = List.filled(parts.size, Counts.zeros(0, 1))
  ExactWeighing { places, demand, shares, stage: :weighing(weigher) }
}

// Tells `found` the chance of each group that depends on the total. Returns false if no layout
// fits.
pub fn ExactWeighing.run(
  edit self,
  parts: [Counted],
  edit counter: Counter,
  edit budget: Budget,
  found: fn(u32, F64),
) -> Bool {
  if edit @stage is :weighing(weigher) {
    @weighed = weigher.run(edit budget)
    @stage = :sharing
  }

  if @weighed.whole.is_zero() { return false }
  @share_out(parts, edit counter, edit budget)
  truffles = @places.sum(place => parts[place].fewest) + @demand.spare
  if not adds_up(parts, @shares, @weighed, truffles) {
    panic("the counts add up to the layouts times the truffles")
  }

  @round_chances(parts, found)
  true
}

// Gives up the shares, once `run` has returned true.
pub fn ExactWeighing.take_shares(edit self) -> ExactShares {
  ExactShares { whole: @weighed.whole, shares: @shares.take() }
}

// Turns each part's weights into its patches' shares.
fn ExactWeighing.share_out(
  edit self,
  parts: [Counted],
  edit counter: Counter,
  edit budget: Budget,
) {
  limbs = @weighed.whole.limbs.size
  counter.lend(edit @counter, (edit lent) => {
    for at in @parts_done..@places.size {
      place = @places[at]
      @shares[place] = lent.shares(parts[place], @weighed.weights[at], limbs, edit budget)
      @parts_done += 1
    }
  })
}

fn adds_up(all: [Counted], shares: [Counts], weighed: Weighed, truffles: Int) -> Bool {
  var sum = weighed.ground_truffles.low_limbs(weighed.whole.limbs.size + 2)
  for place, row in shares {
    for at in 0..row.size() {
      wide.add_product(edit sum, row.at(at), [u64(all[place].patches[at].size)])
    }
  }

  Nat.from_limbs(sum) == weighed.whole.mul(Nat.from_u64(u64(truffles)))
}

fn ExactWeighing.round_chances(self, parts: [Counted], found: fn(u32, F64)) {
  whole = @weighed.whole.limbs
  divisor = Divisor.of(whole)
  for place in @places {
    for patch, group in parts[place].groups {
      found(group, round_limbs(@shares[place].at(patch), whole, divisor))
    }
  }

  if @demand.ground > 0 {
    room = @weighed.whole.mul(Nat.from_u64(u64(@demand.ground)))
    found(chances.ground, round(@weighed.ground_truffles, room))
  }
}
