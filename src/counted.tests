import ./samples { counted_in, in_slices, nats, tangle }

test "a table has each patch's share for each total" {
  // Three patches of two cells hold either 0, 1 and 1 truffles, or 1, 0 and 2.
  counted = counted_in(". 1 2 .\n. . . .")[0]
  expect counted.fewest == 2 and counted.layouts.numbers() == nats([4, 2])
  expect counted.shares.numbers() == nats([0, 1, 2, 0, 2, 2])
  for at, halves in [0, 1, 1, 0, 1, 2] {
    expect 0 <= fixed.one / 2 * halves - counted.given[at] < fixed.fraction_error
  }
}

test "patches that are always empty or full are left out" {
  var counter = Counter.new(), counted = Counted {}, budget = Budget.unlimited()
  counter.count(samples.parts_in(". 1 3 .\n. . . .")[0], true, edit counted, edit budget)
  expect counter.sure == [(0, false), (2, true)]
  expect counted.groups == [1] and counted.fewest == 1 and counted.leeway() == 0
}

test "a costly part gives the same shares before and after its table is made" {
  var counter = Counter.new(), counted = Counted {}, budget = Budget.unlimited()
  counter.count(tangle(1), false, edit counted, edit budget)
  expect counted.table_work() > 0.0
  weights = Counts { limbs: 1, words: List.filled_by(counted.layouts.size(), k => u64(7 * k + 1)) }
  before = counter.shares(counted, weights, 2, edit budget)
  counter.tabulate(edit counted, edit budget)
  expect counted.table_work() == 0.0 and counter.shares(counted, weights, 2, edit budget) == before
}

test "weights that outgrow a word on the way down give the table's shares" {
  var counter = Counter.new(), counted = Counted {}, budget = Budget.unlimited()
  counter.count(tangle(1), false, edit counted, edit budget)
  (limbs, spare_bits) = (each(1, 2, 4), each(0, 12))
  top = u64.max_value() >> spare_bits
  weights = Counts { limbs, words: List.filled(counted.layouts.size() * limbs, top) }
  before = counter.shares(counted, weights, limbs + 2, edit budget)
  counter.tabulate(edit counted, edit budget)
  expect before.bits() > 64 * limbs
  expect counter.shares(counted, weights, limbs + 2, edit budget) == before
}

test "a wrong share doesn't add up" {
  share = each(1..=3)
  var counted = copy counted_in(". 1 2 .\n. . . .")[0], sums = List<u64>()
  counted.shares.words[each(2, 4, 5)] = u64(share)
  expect counted.adds_up(edit sums) == (share == 2)
}

// Returns a tangle's shares before and after its table is made, and the work of each stage.
fn counted_by(slice: Size, seed: Int) -> (Counted, List<Counts>, List<Int>) {
  part = tangle(seed)
  var counter = Counter.new(), counted = Counted {}, shares = List<Counts>(), work = List<Int>()
  work.push(
    in_slices(slice, (edit budget) => counter.count(part, false, edit counted, edit budget))
  )
  weights = Counts { limbs: 1, words: List.filled(counted.layouts.size(), u64.max_value() >> 9) }
  for _ in 0..2 {
    work.push(in_slices(slice, (edit budget) => {
      shares.push(counter.shares(counted, weights, 3, edit budget))
    }))

    work.push(in_slices(slice, (edit budget) => counter.tabulate(edit counted, edit budget)))
  }

  (counted, shares, work)
}

test "counting in slices gives the same table and shares for the same work" {
  seed = each(0..3)
  expect counted_by(each(1, 100, 10_000), seed) == counted_by(Budget.unlimited().work, seed)
}

test "shares or a table that are cut short leave the counter free for other shares" {
  var counter = Counter.new(), counted = Counted {}, budget = Budget.unlimited()
  counter.count(tangle(1), false, edit counted, edit budget)
  ones = Counts { limbs: 1, words: List.filled(counted.layouts.size(), 1) }
  twos = Counts { limbs: 1, words: List.filled(counted.layouts.size(), 2) }
  expected = counter.shares(counted, ones, 2, edit budget)
  var short = Budget.sliced(20_000)
  expect counter.tabulate(edit counted, edit short) fails OverBudget {}
  for _ in 0..2 {
    short = Budget.sliced(300)
    var own: Box<Counter>? = none
    expect counter.lend(edit own, (edit lent) => {
      _ = lent.shares(counted, twos, 2, edit short)
    }) fails OverBudget {}

    expect counter.shares(counted, ones, 2, edit budget) == expected
    counter.tabulate(edit counted, edit budget)
  }
}
