// Weighs the parts again with more bits, where 126 have left some chance in doubt and exact numbers
// would be far too wide.
//
// As in estimate.stet, every step rounds down, and a float is only accepted if what's missing can't
// change it. No number of bits shows that a chance is 0 or 1, so those come from the totals that a
// part has room for.
import big { Nat }
import ./budget { Budget }
import ./chances
import ./counted { Counted }
import ./counts { Counts, limbs_for }
import ./demand { Demand }
import ./rounding { round }
import ./tilt { Tilt }
import ./weigher { Weighed, Weigher }
import ./wide

// This is the time of dividing one wide number by another, for each limb of the quotient.
const division_work = 60

// `places` are those of the parts whose totals vary, all of which must have tables. A fraction has
// `precision` limbs.
pub type Refiner {
  pub readonly precision: Size,
  places: List<Int>,
  demand: Demand,
  tilt: Tilt,
  tilted: List<Counts> = [],  // These are the parts' layouts, as fractions.
  stage: Stage = :tilting,
}

type Stage = tilting | weighing(Weigher) | sharing(Sharing)

// The parts take turns to share their weight among their patches.
data Sharing { weighed: Weighed, ceiling: Nat, parts_done: Int = 0, stage: PartStage = :dividing }
type PartStage = dividing | rounding(weights: Weights, patches_done: Int)

pub fn Refiner.new(take places: List<Int>, demand: Demand, tilt: Tilt, precision: Size) -> Refiner {
  Refiner { precision, places, demand, tilt }
}

// Tells `found` the chance of each group that depends on the total. Returns false if any is in
// doubt, as all are if no layout fits.
pub fn Refiner.run(edit self, parts: [Counted], edit budget: Budget, found: fn(u32, F64)) -> Bool {
  loop {
    match edit @stage {
      :tilting => {
        for place in @places[@tilted.size..] {
          budget.spend(division_work * @precision * parts[place].layouts.size())
          @tilted.push(@tilt.wide_part(parts[place].layouts, @precision))
        }

        @stage = :weighing(Weigher.rounded(@tilted, @demand, @tilt, @precision))
      }
      :weighing(weigher) => {
        weighed = weigher.run(edit budget)
        if weighed.whole.is_zero() { return false }
        @stage = :sharing(Sharing { ceiling: @ceiling(weighed.whole), weighed })
      }
      :sharing(sharing) => {
        for at in sharing.parts_done..@places.size {
          part = parts[@places[at]]
          if not sharing.share_part(part, @tilted[at], @demand, edit budget, found) { return false }
        }

        if @demand.ground == 0 { return true }
        found(chances.ground, @chance_of_ground(sharing.weighed, sharing.ceiling) else return false)
        return true
      }
    }
  }
}

// Takes the next part's turn, and returns false if one of its chances is in doubt.
fn Sharing.share_part(
  edit self,
  part: Counted,
  tilted: Counts,
  demand: Demand,
  edit budget: Budget,
  found: fn(u32, F64),
) -> Bool {
  if @stage is :dividing {
    budget.spend(division_work * tilted.limbs * part.layouts.size())
    @stage = :rounding(Weights.of(part.layouts, tilted, @weighed.weights[@parts_done], @ceiling), 0)
  }

  if edit @stage is :rounding(weights, patches_done) {
    for patch in patches_done..part.groups.size {
      // This is the time of adding up its share, and rounding the least and the most that it can
      // be.
      budget.spend(2 * division_work + part.shares.limbs * weights.each.words.size)
      found(part.groups[patch], chance_of_patch(part, patch, weights, demand) else return false)
      patches_done += 1
    }
  }

  (@parts_done, @stage) = (@parts_done + 1, :dividing)
  true
}

// Returns a fraction that's at least the exact whole. Each level of the tree has up to twice `most`
// fractions, which lose less than a unit each, and the ground's weights lose up to `most`.
fn Refiner.ceiling(self, whole: Nat) -> Nat {
  levels = u64(@places.size).bit_width() + 1
  whole.shr(64 * @precision).add(Nat.from_u64(u64(1 + (2 * levels + 1) * @demand.most)))
}

fn Refiner.chance_of_ground(self, weighed: Weighed, ceiling: Nat) -> F64? {
  if @demand.spare == 0 { return 0.0 }
  if @demand.spare == @demand.ground + @demand.most { return 1.0 }
  cells = Nat.from_u64(u64(@demand.ground))
  whole = Whole {
    known: weighed.whole.mul(cells),
    ceiling: ceiling.shl(64 * @precision).mul(cells),
  }

  whole.chance(weighed.ground_truffles)
}

// One of a part's layouts with k spare truffles weighs at least each[k].
data Weights { each: Counts, whole: Whole }

// The unit is so small that even a total with very many layouts loses little to rounding.
fn Weights.of(layouts: Counts, tilted: Counts, rest: Counts, ceiling: Nat) -> Weights {
  (bits, point) = (layouts.bits(), 64 * tilted.limbs)
  var each = Counts.zeros(layouts.size(), limbs_for(point + bits)), known = Nat.zero()
  for k, count in layouts.numbers() {
    if count.is_zero() { continue }
    all = Nat.from_limbs(tilted.at(k)).mul(Nat.from_limbs(rest.at(k)))
    weight = wide.quotient(all.shl(bits).shr(point), count)
    each.at(k).copy_from(weight.low_limbs(each.limbs))
    known = known.add(weight.mul(count))
  }

  Weights { each, whole: Whole { known, ceiling: ceiling.shl(bits) } }
}

fn chance_of_patch(part: Counted, patch: Int, weights: Weights, demand: Demand) -> F64? {
  row = part.shares.slice(patch * part.layouts.size(), part.layouts.size())
  elsewhere = demand.ground + demand.most - part.leeway()
  var share = List<u64>.filled(weights.each.limbs, 0), is_empty = true, is_full = true
  for k in max(0, demand.spare - elsewhere)..=min(part.leeway(), demand.spare) {
    with_truffle = wide.trimmed(row.at(k))
    is_empty = is_empty and with_truffle.is_empty()
    is_full = is_full and with_truffle == wide.trimmed(part.layouts.at(k))
    wide.add_product(edit share, with_truffle, weights.each.at(k))
  }

  if is_empty { return 0.0 }
  if is_full { return 1.0 }
  weights.whole.chance(Nat.from_limbs(share))
}

// All the layouts weigh no more than `ceiling`, and we can say where `known` of that weight lies.
data Whole { known: Nat, ceiling: Nat }

// Returns a cell's chance from its share of the known weight, or none if the rest could change it.
fn Whole.chance(self, share: Nat) -> F64? {
  lowest = round(share, @ceiling)
  if round(@most_for(share), @ceiling) == lowest { lowest } else { none }
}

fn Whole.most_for(self, share: Nat) -> Nat {
  // Wherever the rest lies, the chance is from `share` to the result, out of the ceiling.
  claim every hits: Int {
    every misses: Int {
      all = @known.value() + hits + misses
      if hits >= 0 and misses >= 0 and all <= @ceiling.value() and share.value() <= @known.value() {
        share.value() * all <= (share.value() + hits) * @ceiling.value() <= result.value() * all
      }
    }
  }

  share.add(@ceiling.checked_sub(@known) else panic("every weight is rounded down"))
}
