import ./samples { counted_in, nats, tangle }

test "a table has each patch's share for each total" {
  // Three patches of two cells hold either 0, 1 and 1 truffles, or 1, 0 and 2.
  counted = counted_in(". 1 2 .\n. . . .")[0]
  expect counted.fewest == 2 and counted.layouts.numbers() == nats([4, 2])
  expect counted.shares.numbers() == nats([0, 1, 2, 0, 2, 2])
  for at, halves in [0, 1, 1, 0, 1, 2] {
    expect 0 <= fixed.one / 2 * halves - counted.given[at] < fixed.fraction_error
  }
}

test "patches that are always empty or full are left out" {
  var counter = Counter.new(), counted = Counted {}, budget = Budget.unlimited()
  counter.count(samples.parts_in(". 1 3 .\n. . . .")[0], true, edit counted, edit budget)
  expect counter.sure == [(0, false), (2, true)]
  expect counted.groups == [1] and counted.fewest == 1 and counted.leeway() == 0
}

test "a costly part gives the same shares before and after its table is made" {
  var counter = Counter.new(), counted = Counted {}, budget = Budget.unlimited()
  counter.count(tangle(1), false, edit counted, edit budget)
  expect counted.table_work() > 0.0
  weights = Counts { limbs: 1, words: List.filled_by(counted.layouts.size(), k => u64(7 * k + 1)) }
  before = counter.shares(counted, weights, 2, edit budget)
  counter.tabulate(edit counted, edit budget)
  expect counted.table_work() == 0.0 and counter.shares(counted, weights, 2, edit budget) == before
}

test "weights that outgrow a word on the way down give the table's shares" {
  var counter = Counter.new(), counted = Counted {}, budget = Budget.unlimited()
  counter.count(tangle(1), false, edit counted, edit budget)
  (limbs, spare_bits) = (each(1, 2, 4), each(0, 12))
  top = u64.max_value() >> spare_bits
  weights = Counts { limbs, words: List.filled(counted.layouts.size() * limbs, top) }
  before = counter.shares(counted, weights, limbs + 2, edit budget)
  counter.tabulate(edit counted, edit budget)
  expect before.bits() > 64 * limbs
  expect counter.shares(counted, weights, limbs + 2, edit budget) == before
}

test "a wrong share doesn't add up" {
  share = each(1..=3)
  var counted = copy counted_in(". 1 2 .\n. . . .")[0], sums = List<u64>()
  counted.shares.words[each(2, 4, 5)] = u64(share)
  expect counted.adds_up(edit sums) == (share == 2)
}
