import big { Nat }
import ./samples { nats, parts_in }
import ./wide { exact_quotient }

test "layouts are counted by their number of truffles, and shared out by weight" {
  // Three patches of two cells hold either 0, 1 and 1 truffles, or 1, 0 and 2.
  only = parts_in(". 1 2 .\n. . . .")[0]
  var budget = Budget.unlimited(), joins = List<Join>(), sweep = Sweep.new()
  var tally = Tally.new(), scratch = Scratch.new()
  plan.chain(3, edit joins)
  sweep.start(only, joins)
  sweep.run(only, joins, edit budget)
  tally.start(only, sweep, edit scratch)
  tally.read(sweep, edit scratch, edit budget)
  tally.count(edit budget)
  var layouts = Counts.zeros(0, 1)
  tally.list_layouts(edit layouts)
  expect tally.fewest() == 2 and layouts.numbers() == nats([4, 2])
  expect tally.table(edit scratch, edit budget).numbers() == nats([0, 1, 2, 0, 2, 2])
  (weights, shares) = each(([1, 0], [0, 2, 2]), ([1, 100], [100, 2, 202]))
  shift = each(0, 60, 120, 180, 240)
  wide_weights = nats(weights.map(n => u64(n))).map(weight => weight.shl(shift))
  limbs = limbs_for(shift + 8)
  given = Counts { limbs, words: wide_weights.flat_map(weight => weight.low_limbs(limbs)) }
  expect tally.shares(given, limbs, edit scratch, edit budget).numbers()
    == nats(shares.map(n => u64(n))).map(share => share.shl(shift))
}

fn choose(n: Size, k: Size) -> Nat {
  var ways = Nat.from_u64(1)
  for done in 0..k {
    ways = exact_quotient(ways.mul(Nat.from_u64(u64(n - done))), Nat.from_u64(u64(done + 1)))
  }

  ways
}

// For some of these sizes, each product fits in its words and only their sum needs another.
test "one clue's patches have the counts of a single patch, at each width" {
  (size, patches) = (each(30..70), each(2, 3))
  (cells, need) = (size * patches, size * patches / 2)
  var part = Part { needs: [need] }, budget = Budget.unlimited(), joins = List<Join>()
  for group in 0..patches { part.add_patch(u32(group), size, [0]) }
  var sweep = Sweep.new()
  var tally = Tally.new()
  var scratch = Scratch.new()
  var layouts = Counts.zeros(0, 1)
  plan.chain(patches, edit joins)
  sweep.start(part, joins)
  sweep.run(part, joins, edit budget)
  tally.start(part, sweep, edit scratch)
  tally.read(sweep, edit scratch, edit budget)
  tally.count(edit budget)
  tally.list_layouts(edit layouts)
  expect layouts.numbers() == [choose(cells, need)]

  shares = List.filled(patches, choose(cells - 1, need - 1))
  expect tally.table(edit scratch, edit budget).numbers() == shares
  expect tally.shares(Counts { limbs: 1, words: [1] }, 4, edit scratch, edit budget).numbers()
    == shares
}

test "each unrolled copy of a loop has the widths that it stands for" {
  (left, right, product) = (each(1..=4), each(1..=3), each(1..=5))
  widths = Widths { left, right, product }
  with_known(widths, known => { expect known == widths })
  weights = WeightWidths { left, right, weights: product, right_weights: each(1..=5) }
  with_known_weights(weights, known => { expect known == weights })
}

// Returns a tangle's tally, and the work that it took in slices of this size.
fn tallied(seed: Int, slice: Size) -> (Tally, Int) {
  part = samples.tangle(seed)
  joins = samples.planned(part)
  var sweep = Sweep.new(), tally = Tally.new(), scratch = Scratch.new(), budget = Budget.unlimited()
  sweep.start(part, joins)
  sweep.run(part, joins, edit budget)
  tally.start(part, sweep, edit scratch)
  _ = samples.in_slices(slice, (edit each) => tally.read(sweep, edit scratch, edit each))
  work = samples.in_slices(slice, (edit each) => tally.count(edit each))
  (tally, work)
}

test "a tally in slices has the same counts for the same work" {
  seed = each(0..3)
  expect tallied(seed, each(1, 100, 10_000)) == tallied(seed, Budget.unlimited().work)
}
