// Finds the chances that depend on the total, in the cheapest way that's sure to be right.
//
// There are three ways. The estimator keeps 126 bits, a refiner keeps as many as it's given, and an
// exact weighing keeps them all. Each reports its chances as it finds them, and then says whether
// it was sure of them all. If it wasn't, the next way starts afresh and overwrites them.
import ./budget { Budget }
import ./chances { Chances }
import ./counted { Counted, Counter }
import ./decided { Verdict }
import ./demand { Demand }
import ./estimate { Estimator }
import ./exact_weighing { ExactShares, ExactWeighing }
import ./refine { Refiner }

// The stage and the verdicts so far are for `demand`, and for the parts as they are now. Only the
// estimator keeps anything from one weighing to the next.
pub type Weighing {
  estimator: Estimator = Estimator.new(),
  demand: Demand = Demand { ground: 0, spare: 0, most: 0 },
  verdicts: List<Verdict> = [],
  stage: Stage = :starting,
}

// An answer has its shares if it was weighed exactly.
type Stage =
  | starting
  | tabulating
  | estimating
  | refining(Box<Refiner>)
  | exact(Box<ExactWeighing>)
  | answered(ExactShares?)
  | no_layouts

pub fn Weighing.new() -> Weighing { Weighing {} }

// Drops a weighing that no longer holds, whether it had ended or not.
pub fn Weighing.restart(edit self) { @stage = :starting }

// Notes that a part whose total varies has come to this place, or left it.
pub fn Weighing.note_part(edit self, place: Int) {
  @estimator.touch(place)
  @restart()
}

// Returns the demand that the chances are for, if they have all been set and no part has changed.
pub fn Weighing.answered_demand(self) -> Demand? {
  if @stage is :answered(_) { @demand } else { none }
}

pub fn Weighing.finish(take self) -> ExactShares? {
  if take @stage is :answered(shares) { shares } else { none }
}

// Sets each group's chance, apart from those that are 0 or 1, which it returns verdicts on. Returns
// none if no layout fits. It carries on an unfinished weighing if that was for the same demand.
pub fn Weighing.run(
  edit self,
  demand: Demand,
  edit parts: [Counted],
  edit counter: Counter,
  edit found: Chances,
  edit budget: Budget,
) -> List<Verdict>? {
  if demand != @demand or @stage is :answered(_) { (@demand, @stage) = (demand, :starting) }
  loop {
    match edit @stage {
      :starting => @start(parts, edit found)
      :tabulating => {
        for edit part in parts { counter.tabulate(edit part, edit budget) }
        @estimator.start(parts, demand)
        @stage = :estimating
      }
      :estimating => {
        is_sure = @estimator.run(parts, demand, edit budget, (group, chance) => {
          record(group, chance, edit found, edit @verdicts)
        })

        if is_sure { @stage = :answered(none) } else { @start_finer(parts, first_precision) }
      }
      :refining(refiner) => {
        is_sure = refiner.run(parts, edit budget, (group, chance) => {
          record(group, chance, edit found, edit @verdicts)
        })

        if is_sure { @stage = :answered(none) } else { @start_finer(parts, 2 * refiner.precision) }
      }
      :exact(exact) => {
        fits = exact.run(parts, edit counter, edit budget, (group, chance) => {
          record(group, chance, edit found, edit @verdicts)
        })

        @stage = if fits { :answered(exact.take_shares()) } else { :no_layouts }
      }
      :answered(_) => return @verdicts.take()
      :no_layouts => return none
    }
  }
}

inline fn record(group: u32, chance: F64, edit found: Chances, edit verdicts: List<Verdict>) {
  if 0.0 < chance < 1.0 {
    found.set_chance(group, chance)
  } else {
    verdicts.push(Verdict { group, is_full: chance == 1.0 })
  }
}

// If no part's total varies, the ground has all the spare truffles, and there's nothing to weigh.
fn Weighing.start(edit self, parts: [Counted], edit found: Chances) {
  Demand { ground, spare, most } = @demand
  @verdicts.clear()
  if not @demand.is_in_range() {
    @stage = :no_layouts
  } else if most == 0 {
    if ground > 0 {
      record(chances.ground, F64(spare) / F64(ground), edit found, edit @verdicts)
    }

    @stage = :answered(none)
  } else if are_tables_cheaper(parts, @demand) {
    @stage = :tabulating
  } else {
    @stage = :exact(Box.of(ExactWeighing.new(parts, varying_places(parts), @demand)))
  }
}

// Estimating needs a table for each part. Those are costly for a tangled part, and exact weights
// are costly if there are many parts.
fn are_tables_cheaper(parts: [Counted], demand: Demand) -> Bool {
  if parts.all(part => part.tally is none) { return true }
  var tables = 0.0, passes = 0.0, pairs = 0.0, bits = 0
  for part in parts {
    if part.leeway() == 0 { continue }
    tables += part.table_work()
    passes += F64(part.tally?.work else part.shares.words.size)
    pairs += F64(part.leeway()) * F64(demand.most - part.leeway())
    bits += part.layouts.bits()
  }

  ground_bits = min(demand.ground, demand.most * u64(demand.ground).bit_width())
  (limbs, weight_limbs) = (F64(bits / 64 + 1), F64((bits + ground_bits) / 64 + 1))
  tables <= (passes + pairs * limbs / 4.0) * weight_limbs
}

// These are counted in limbs. Rounding only pays if exact numbers would be several times as wide.
const first_precision = 3
const least_saving = 4

// Moves on from a weighing that left some doubt.
fn Weighing.start_finer(edit self, parts: [Counted], precision: Size) {
  @verdicts.clear()
  places = varying_places(parts)
  bits = places.sum(place => parts[place].layouts.bits())
  @stage = if bits < least_saving * 64 * precision {
    :exact(Box.of(ExactWeighing.new(parts, places, @demand)))
  } else {
    :refining(Box.of(Refiner.new(places, @demand, @estimator.tilt_for(@demand), precision)))
  }
}

fn varying_places(parts: [Counted]) -> List<Int> {
  List.filled_by(parts.size, at => at).filter(at => parts[at].leeway() > 0)
}
