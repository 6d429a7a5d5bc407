import random { Rng }
import ./samples { demand_of, exact_chances, lopsided, some_parts }

// The ground's chance comes first, as it does in `exact_chances`.
fn refined(
  parts: [Counted],
  demand: Demand,
  tilt: Tilt,
  precision: Size,
  slice: Size,
) -> List<F64>? {
  places = List.filled_by(parts.size, at => at).filter(at => parts[at].leeway() > 0)
  var refiner = Refiner.new(places, demand, tilt, precision), is_sure = false
  var found = List<(u32, F64)>()
  _ = samples.in_slices(slice, (edit budget) => {
    is_sure = refiner.run(parts, edit budget, (group, chance) => found.push((group, chance)))
  })

  if not is_sure { return none }
  found.sorted_by(((group, _)) => group != chances.ground).map(((_, chance)) => chance)
}

fn any_parts(edit rng: Rng) -> List<Counted> {
  var parts = some_parts(rng.between(1, 12), edit rng)
  for group in 1990..rng.between(1991, 1995) {
    parts.push(lopsided(group, rng.next() >> rng.below(64) | 1, rng.next() >> rng.below(64) | 1))
  }

  rng.shuffle(edit parts)
  parts
}

fn any_demand(parts: [Counted], edit rng: Rng) -> Demand {
  var demand = demand_of(parts, rng.below(1 << rng.below(8)), 0)
  inside = rng.between(0, demand.ground + demand.most) >> rng.below(8)
  demand.spare = if rng.chance(0.5) { inside } else { demand.ground + demand.most - inside }
  demand
}

// A poor tilt wastes bits, so these leave every amount of doubt.
test "chances that are accepted are exact, for any total, tilt, precision and slice" (seed: Int) {
  set_time_limit(120s)
  var rng = random.new(seed)
  parts = any_parts(edit rng)
  demand = any_demand(parts, edit rng)
  expected = exact_chances(parts, demand)
  for _ in 0..8 {
    tilt = Tilt.near((8.0 * rng.float() - 4.0).exp())
    found = refined(parts, demand, tilt, rng.between(1, 3), 1 << rng.below(16))
    expect found is none or found == expected
  }
}

test "enough bits leave no doubt, even about long shots and cells that the total decides" (
  seed: Int,
) {
  set_time_limit(120s)
  var rng = random.new(seed)
  parts = any_parts(edit rng)
  demand = any_demand(parts, edit rng)
  expect refined(parts, demand, Tilt.near(1.0), 12, 100_000) == exact_chances(parts, demand)
}

test "a total that the parts skip gets no chances" {
  parts = samples.counted_in(". 1 # 1 .\n# # . # #\n# # 1 # #\n# # . # #")
  demand = demand_of(parts, 0, each(0..=2))
  expect (refined(parts, demand, Tilt.near(1.0), 3, 1000) is none) == (demand.spare == 1)
}

test "a share of none or all of the known weight is in doubt, and so is one near halfway" {
  one = Nat.from_u64(1).shl(2000)
  whole = Whole { known: one, ceiling: one.add(Nat.from_u64(2)) }
  expect whole.chance(Nat.zero()) is none and whole.chance(one) is none
  expect whole.chance(Nat.from_u64(1)) == F64.from_bits(1) and whole.chance(one.shr(1)) == 0.5
  expect whole.chance(one.shr(1).add(one.shr(54))) is none
}
