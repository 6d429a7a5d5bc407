import ./samples { nats, parts_in }

test "layouts are counted by their number of truffles, and shared out by weight" {
  // Three patches of two cells hold either 0, 1 and 1 truffles, or 1, 0 and 2.
  only = parts_in(". 1 2 .\n. . . .")[0]
  var budget = Budget.unlimited(), joins = List<Join>(), sweep = Sweep.new()
  var tally = Tally.new(), scratch = Scratch.new()
  plan.chain(3, edit joins)
  sweep.run(only, joins, edit budget)
  tally.read(only, sweep, edit scratch)
  tally.count(edit budget)
  var layouts = Counts.zeros(0, 1)
  tally.list_layouts(edit layouts)
  expect tally.fewest() == 2 and layouts.numbers() == nats([4, 2])
  expect tally.table(edit scratch, edit budget).numbers() == nats([0, 1, 2, 0, 2, 2])
  (weights, shares) = each(([1, 0], [0, 2, 2]), ([1, 100], [100, 2, 202]))
  shift = each(0, 60, 120, 180, 240)
  wide_weights = nats(weights.map(n => u64(n))).map(weight => weight.shl(shift))
  limbs = limbs_for(shift + 8)
  given = Counts { limbs, words: wide_weights.flat_map(weight => weight.low_limbs(limbs)) }
  expect tally.shares(given, limbs, edit scratch, edit budget).numbers()
    == nats(shares.map(n => u64(n))).map(share => share.shl(shift))
}
