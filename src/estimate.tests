import big { Nat }
import random
import ./combine { Ground }
import ./counted { Counter }
import ./rounding { round }
import ./samples { counted_in }

// Parts with from 0 to 3 spare truffles.
const shapes: List<Text> = [". 1 . 1 .", ". 1 .", ". 2 . 3 .", ". 3 . 2 . 2 . 3 .", ". 1 . 5 ."]

fn some_parts(count: Size, edit rng: random.Rng) -> List<Counted> {
  middle = List.filled_by(count, _ => shapes[rng.below(shapes.size)]).join(" # ")
  edge = middle.words().map(word => if word == "#" { "#" } else { "." }).join(" ")
  counted_in("{edge}\n{middle}\n{edge}")
}

fn demand_of(parts: [Counted], ground: Size, spare: Int) -> Demand {
  Demand { ground, spare, most: parts.sum(part => part.leeway()) }
}

// Returns the ground's chance and then those of the varying parts, from exact arithmetic.
fn exact_chances(parts: [Counted], demand: Demand) -> List<F64> {
  var budget = Budget.unlimited(), counter = Counter.new()
  varying = parts.filter(part => part.leeway() > 0)
  ground = Ground.of(demand.ground, demand.spare, demand.most) else panic("the total fits")
  weighed = combine.weigh(varying.map(part => part.layouts), ground, edit budget)
  cells = Nat.from_u64(u64(demand.ground))
  var found: List<F64> = [round(weighed.ground_truffles, weighed.whole.mul(cells))]
  for at, part in varying {
    shares = counter.shares(part, weighed.weights[at], weighed.whole.limbs.size, edit budget)
    found.append(shares.numbers().map(share => round(share, weighed.whole)))
  }

  found
}

fn Estimator.chances(edit self, parts: [Counted], demand: Demand) -> List<F64>? {
  var budget = Budget.unlimited(), chance_of = List.filled(2000, 0.0)
  if not @estimate(parts, demand, edit chance_of, edit budget) { return none }
  groups = parts.filter(part => part.leeway() > 0).flat_map(part => part.groups)
  [chance_of[chances.ground]] + groups.map(group => chance_of[group])
}

test "an estimate that's accepted is exact, for any total" (seed: Int) {
  var rng = random.new(seed), estimator = Estimator.new()
  parts = some_parts(rng.between(1, 8), edit rng)
  for _ in 0..4 {
    var demand = demand_of(parts, rng.below(40), 0)
    demand.spare = rng.between(0, demand.ground + demand.most)
    if estimator.chances(parts, demand) is some(found) {
      expect found == exact_chances(parts, demand)
    }
  }
}

test "many parts are accepted, even if the first tilt is far off or they change" {
  var rng = random.new(1), estimator = Estimator.new()
  var parts = some_parts(70, edit rng)
  for (ground, spare) in [(500, 150), (500, 420), (0, 40), (100_000, 60)] {
    place = rng.below(parts.size)
    parts[place] = Counted {}
    estimator.touch(place)
    demand = demand_of(parts, ground, spare)
    expect estimator.chances(parts, demand) == exact_chances(parts, demand)
    expect estimator.nodes[1].values.size <= demand.most
  }
}
