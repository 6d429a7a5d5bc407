import big { Nat }
import random
import ./counted { Counter }
import ./samples { demand_of, exact_chances, lopsided, some_parts }
import ./weigher { Weigher }

fn Estimator.chances(
  edit self,
  parts: [Counted],
  demand: Demand,
  slice: Size = 1 << 56,
) -> List<F64>? {
  var found = List<F64>(), is_sure = false, groups = List<u32>()
  @start(parts, demand)
  _ = samples.in_slices(slice, (edit budget) => {
    is_sure = @run(parts, demand, edit budget, (group, chance) => {
      expect 0.0 < chance < 1.0
      groups.push(group)
      found.push(chance)
    })
  })

  if not is_sure { return none }
  expect groups == samples.weighed_groups(parts, demand)
  found
}

test "an estimate that's accepted is exact, for any total" (seed: Int) {
  var rng = random.new(seed), estimator = Estimator.new()
  parts = some_parts(rng.between(1, 8), edit rng)
  for _ in 0..4 {
    var demand = demand_of(parts, rng.below(40), 0)
    demand.spare = rng.between(0, demand.ground + demand.most)
    if estimator.chances(parts, demand) is some(found) {
      expect found == exact_chances(parts, demand)
    }
  }
}

test "many parts are accepted, even if the first tilt is far off or they change" {
  var rng = random.new(1), estimator = Estimator.new()
  var parts = some_parts(70, edit rng)
  slice = each(1, 500, 1 << 56)
  for (ground, spare) in [(500, 150), (500, 420), (0, 40), (100_000, 60)] {
    place = rng.below(parts.size)
    parts[place] = Counted {}
    estimator.touch(place)
    demand = demand_of(parts, ground, spare)
    expect estimator.chances(parts, demand, slice) == exact_chances(parts, demand)
    expect estimator.nodes[1].values.size <= demand.most
  }
}

test "a tilt is found for any amount of ground, from one end of its range to the other" {
  var rng = random.new(1), estimator = Estimator.new()
  parts = some_parts(5, edit rng)
  ground = each(1000, 1_000_000, 100_000_000)
  for spare in [ground / 5, ground / 1000, ground - ground / 1000, ground / 3] {
    demand = demand_of(parts, ground, spare)
    expect estimator.chances(parts, demand) is not none
  }
}

// The floats near a long shot are so close together that what's dropped can change which is
// nearest.
test "a long shot that's accepted is exact, in a part or in the ground" (seed: Int) {
  var rng = random.new(seed)
  is_in_ground = each(false, true)
  for bits in 30..62 {
    parts = List.filled_by(rng.between(2, 5), at => {
      (few, many) = (u64(rng.between(1, 9)), rng.next() >> (64 - bits) | 1)
      group = chances.first_patch + at
      if is_in_ground { lopsided(group, few, many) } else { lopsided(group, many, few) }
    })

    demand = demand_of(parts, 10, parts.size)
    var estimator = Estimator.new()
    found = estimator.chances(parts, demand)
    if bits == 30 or found is not none { expect found == exact_chances(parts, demand) }
  }
}

// The proof of the error bound takes this as given. The last part's shares are the ones still held.
test "no total's share is above its exact value" (seed: Int) {
  set_time_limit(120s)
  var rng = random.new(seed), estimator = Estimator.new(), budget = Budget.unlimited()
  var parts = some_parts(rng.between(1, 50), edit rng).filter(part => part.leeway() > 0)
  for group in 1990..rng.between(1991, 1995) {
    parts.push(lopsided(group, rng.next() >> rng.below(64) | 1, rng.next() >> rng.below(64) | 1))
  }

  rng.shuffle(edit parts)
  var demand = demand_of(parts, rng.below(300), 0)
  demand.spare = rng.between(0, demand.ground + demand.most)
  _ = estimator.chances(parts, demand) else return
  var weigher = Weigher.exact(parts.map(part => part.layouts), demand)
  weighed = weigher.run(edit budget)
  weights = weighed.weights[parts.size - 1].numbers()
  for k, layouts in parts[parts.size - 1].layouts.numbers() {
    share = big.Integer.from_i128(estimator.posterior.shares[k])
    expect not share.negative
    expect share.magnitude.mul(weighed.whole).compare(layouts.mul(weights[k]).shl(126)) <= 0
  }
}
