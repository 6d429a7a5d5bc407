import random
import tasks
import ./budget { OverBudget }
import ./samples { narrow, nats }

// Returns the real counts that a weighing stands for: the whole and the ground's truffles, and then
// each part's weights.
fn weighed(take parts: List<Counts>, size: Size, spare: Int) -> List<List<Nat>>? {
  var budget = Budget.unlimited()
  demand = Demand { ground: size, spare, most: parts.sum(part => part.size() - 1) }
  if not demand.is_in_range() { return none }
  var weigher = Weigher.exact(parts, demand)
  found = weigher.run(edit budget)
  if found.whole.is_zero() { return none }
  var rows: List<List<Nat>> = [[found.whole, found.ground_truffles]]
  for at in 0..parts.size { rows.push(found.weights[at].numbers()) }
  rows.map(row => row.map(number => number.mul(ExactGround.new(demand).factor())))
}

test "with no parts, the ground has every truffle" {
  expect weighed([], 10, 3) == [nats([120, 10 * 36])]
}

test "each part is weighed by the ways to fill the rest" {
  expect weighed([narrow([1, 2]), narrow([3, 4]), narrow([5, 6, 7])], 2, 1) == [
    nats([30 + 20 + 18 + 30, 2 * 15]),
    nats([20 + 18 + 30, 15]),
    nats([10 + 6 + 10, 5]),
    nats([6 + 4 + 6, 3, 0]),
  ]
}

test "a total that's too low, too high or skipped has no layouts" {
  spare = each(-1..=3)
  expect (weighed([narrow([1, 0, 1])], 0, spare) is none) == (spare != 0 and spare != 2)
}

test "weighing in slices gives the same weights for the same work" (
  rows: [[u64; 4]; 7],
  slice: u8,
) {
  parts = List.filled_by(7, at => narrow([1] + rows[at][..at % 4 + 1]))
  demand = Demand { ground: 50, spare: 20, most: parts.sum(part => part.size() - 1) }
  var whole = Weigher.exact(parts, demand), budget = Budget.unlimited()
  var sliced = copy whole, found: Weighed? = none
  work = samples.in_slices(Int(slice) + 1, (edit each) => { found = sliced.run(edit each) })
  expect found == whole.run(edit budget) and work == Budget.unlimited().work - budget.work
}

test "a weighing pays for its memory, and takes small steps, however large the ground" (seed: Int) {
  set_time_limit(120s)
  var rng = random.new(seed)
  parts = List.filled(rng.between(1, 4), narrow(List.filled(rng.between(2, 600), 1)))
  (size, most) = (rng.below(20_000), parts.sum(part => part.size() - 1))
  demand = Demand { ground: size, spare: rng.between(0, size + most), most }
  (calls, slice) = (1 << rng.between(0, 7), 20_000)
  tasks.isolated(limits: tasks.Limits { memory: 2 * calls * slice + 400 * (most + 500) }, () => {
    var weigher = Weigher.exact(parts, demand)
    for _ in 0..calls {
      var budget = Budget.sliced(slice)
      _ = weigher.run(edit budget) catch OverBudget(_) {
        expect budget.slice > -5000
        continue
      }

      return
    }
  })
}

// With this tilt, the fractions are of the parts' own sums, and of the ground's largest weight.
test "a tilted weighing is just below the exact one" (seed: Int) {
  set_time_limit(120s)
  var rng = random.new(seed), budget = Budget.unlimited()
  parts = List.filled_by(rng.between(1, 12), _ => {
    narrow(List.filled_by(rng.between(2, 4), _ => rng.next() >> rng.between(3, 63) | 1))
  })

  (size, most) = (rng.below(200), parts.sum(part => part.size() - 1))
  (spare, precision) = (rng.between(0, size + most), rng.between(1, 3))
  tilt = Tilt { above: 1, below: 1 }
  demand = Demand { ground: size, spare, most }
  var exact = Weigher.exact(parts, demand)
  var tilted =
    Weigher.rounded(parts.map(part => tilt.wide_part(part, precision)), demand, tilt, precision)
  var exact_ground = ExactGround.new(demand)
  ground = exact_ground.fill(edit budget)
  peak = tilt.peak(size, max(0, spare - most), min(size, spare))
  sums = parts.map(part => Nat.from_u64(part.words.sum()))
  one = Nat.from_limbs(List.filled(precision, u64.max_value()))
  (expected, found) = (exact.run(edit budget), tilted.run(edit budget))
  for at in 0..parts.size {
    scale = wide.product(sums[..at] + sums[at + 1..] + [ground.weights.numbers()[spare - peak]])
    for k, weight in found.weights[at].numbers() {
      truth = wide.quotient(expected.weights[at].numbers()[k].mul(one), scale)
      lost = truth.checked_sub(weight) else panic("every weight is rounded down")

      // An unlikely total may lose all its weight, so the loss is in proportion to its layouts.
      layouts = tilt.wide_part(parts[at], precision).numbers()[k]
      expect lost.mul(layouts).compare(one.mul(Nat.from_u64(u64(20 * most)))) <= 0
    }
  }
}
