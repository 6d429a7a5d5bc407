// Finds the chances that depend on the total, in the cheapest way that's sure to be right.
part of engine

type Weighing =
  | starting
  | tabulating
  | estimating
  | refining(Box<Refiner>)
  | exact(Box<ExactWeighing>)
  | done
  | failed

// `places` are those of the parts whose totals vary, and the first `shared` of them have their
// shares.
data ExactWeighing {
  places: List<Int>,
  weigher: Weigher,
  weighed: Weighed? = none,
  shares: List<Counts>,
  shared: Int = 0,
  counter: Box<Counter>? = none,
}

// Once the total has decided the ground, digs there that bear it out change no chance.
inline fn Engine.is_weighing_for(self, demand: Demand) -> Bool {
  weighed = @weighed else return false
  if weighed == demand { return true }
  is_full = @decided?.is_ground_full else return false
  @weighing is :done
    and weighed.spare - demand.spare == if is_full { weighed.ground - demand.ground } else { 0 }
}

// Sets each group's chance, or returns a verdict on it if that's 0 or 1.
fn Engine.weigh(edit self, demand: Demand, edit budget: Budget) -> List<Verdict> {
  if @weighing is :starting {
    @exact = none
    @verdicts.clear()
    if not demand.is_in_range() { fail @wrong_total(demand) }
    if demand.most == 0 {
      var verdicts = List<Verdict>()
      if demand.ground > 0 {
        record(
          chances.ground,
          F64(demand.spare) / F64(demand.ground),
          edit @grid.chances,
          edit verdicts,
        )
      }

      return verdicts
    }

    @weighing = if @are_tables_cheaper(demand) { :tabulating } else { @start_exact(demand) }
  }

  if @weighing is :tabulating {
    for edit part in @parts { @counter.tabulate(edit part, edit budget) }
    @estimator.start(@parts, demand)
    @weighing = :estimating
  }

  if @weighing is :estimating {
    is_sure = @estimator.run(@parts, demand, edit budget, (group, chance) => {
      @grid.chances.set_chance(group, chance)
    })

    if is_sure { return [] }
    @weighing = @start_finer(demand, first_precision)
  }

  while edit @weighing is :refining(refiner) {
    is_sure = refiner.run(@parts, edit budget, (group, chance) => {
      record(group, chance, edit @grid.chances, edit @verdicts)
    })

    if is_sure { return @verdicts.take() }
    @verdicts.clear()
    @weighing = @start_finer(demand, 2 * refiner.precision)
  }

  @weigh_exactly(demand, edit budget)
}

fn Engine.wrong_total(self, demand: Demand) -> Contradiction {
  fewest = @truffles - demand.spare
  :total(@truffles, fewest, fewest + demand.ground + demand.most)
}

inline fn record(group: u32, chance: F64, edit found: Chances, edit verdicts: List<Verdict>) {
  if chance == 0.0 or chance == 1.0 {
    verdicts.push(Verdict { group, is_full: chance == 1.0 })
  } else {
    found.set_chance(group, chance)
  }
}

// Estimating needs a table for each part. Those are costly for a tangled part, and exact weights
// are costly if there are many parts.
fn Engine.are_tables_cheaper(self, demand: Demand) -> Bool {
  if @parts.all(part => part.tally is none) { return true }
  var tables = 0.0, passes = 0.0, pairs = 0.0, bits = 0
  for part in @parts {
    if part.leeway() == 0 { continue }
    tables += part.table_work()
    passes += F64(part.tally?.work else part.shares.words.size)
    pairs += F64(part.leeway()) * F64(demand.most - part.leeway())
    bits += part.layouts.bits()
  }

  ground_bits = min(demand.ground, demand.most * u64(demand.ground).bit_width())
  (limbs, weight_limbs) = (F64(bits / 64 + 1), F64((bits + ground_bits) / 64 + 1))
  tables <= (passes + pairs * limbs / 4.0) * weight_limbs
}

// These are counted in limbs. Rounding only pays if exact numbers would be several times as wide.
const first_precision = 3
const least_saving = 4

fn Engine.start_finer(edit self, demand: Demand, precision: Size) -> Weighing {
  places = @varying_places()
  bits = places.sum(place => @parts[place].layouts.bits())
  if bits < least_saving * 64 * precision { return @start_exact(demand) }
  :refining(Box.of(Refiner.new(places, demand, @estimator.tilt_for(demand), precision)))
}

fn Engine.varying_places(self) -> List<Int> {
  List.filled_by(@parts.size, at => at).filter(at => @parts[at].leeway() > 0)
}

fn Engine.start_exact(edit self, demand: Demand) -> Weighing {
  places = @varying_places()
  weigher = Weigher.exact(places.map(place => @parts[place].layouts), demand)
  shares = List.filled(@parts.size, Counts.zeros(0, 1))
  :exact(Box.of(ExactWeighing { places, weigher, shares }))
}

fn Engine.weigh_exactly(edit self, demand: Demand, edit budget: Budget) -> List<Verdict> {
  :exact(exact) = edit @weighing else panic("the exact weighing has been started")
  if exact.weighed is none { exact.weighed = exact.weigher.run(edit budget) }
  if exact.weighed is some(weighed) and not weighed.whole.is_zero() {
    @counter.lend(edit exact.counter, (edit counter) => {
      for at in exact.shared..exact.places.size {
        (place, limbs) = (exact.places[at], weighed.whole.limbs.size)
        exact.shares[place] = counter.shares(@parts[place], weighed.weights[at], limbs, edit budget)
        exact.shared += 1
      }
    })
  }

  (places, shares) = (exact.places.take(), exact.shares.take())
  weighed = exact.weighed.take() else panic("it has just been set")
  if weighed.whole.is_zero() { fail @wrong_total(demand) }
  whole = weighed.whole.limbs
  fewest = places.sum(place => @parts[place].fewest)
  if not adds_up(@parts, shares, weighed, fewest + demand.spare) {
    panic("the counts add up to the layouts times the truffles")
  }

  var verdicts = List<Verdict>()
  for place in places { @set_part(place, shares[place], whole, edit verdicts) }
  if demand.ground > 0 {
    room = weighed.whole.mul(Nat.from_u64(u64(demand.ground)))
    record(chances.ground, round(weighed.ground_truffles, room), edit @grid.chances, edit verdicts)
  }

  @exact = Exact { whole: weighed.whole, shares }
  verdicts
}

fn adds_up(all: [Counted], shares: [Counts], weighed: Weighed, truffles: Int) -> Bool {
  var sum = weighed.ground_truffles.low_limbs(weighed.whole.limbs.size + 2)
  for place, row in shares {
    for at in 0..row.size() {
      wide.add_product(edit sum, row.at(at), [u64(all[place].patches[at].size)])
    }
  }

  Nat.from_limbs(sum) == weighed.whole.mul(Nat.from_u64(u64(truffles)))
}

fn Engine.set_part(
  edit self,
  place: Int,
  shares: Counts,
  whole: [u64],
  edit verdicts: List<Verdict>,
) {
  divisor = Divisor.of(whole)
  for patch in 0..@parts[place].groups.size {
    chance = round_limbs(shares.at(patch), whole, divisor)
    record(@parts[place].groups[patch], chance, edit @grid.chances, edit verdicts)
  }
}
