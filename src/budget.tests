import ./samples { in_slices }

test "a slice may be overrun by one step, and a limit may not" {
  var sliced = Budget.sliced(1), limited = Budget.limited(4)
  sliced.spend(5, extra: 2)
  expect sliced.slice == -6 and sliced.spend(0) fails OverBudget {}
  expect limited.spend(5) fails OverBudget {}
  limited.spend(4, extra: 100)
}

test "work that's lent comes out of the limit, and is no more than either allows" {
  (limit, most, used) = each((100, 25, 20), (15, 25, 10))
  var budget = Budget.limited(limit)
  expect budget.lend_work(most, (edit lent) => {
    loop { lent.spend(10) }
  }) == used

  expect budget.work == limit - used and not budget.is_sliced
}

test "batches take each item once, and their work adds up to the price" (
  count: u8,
  work: u16,
  extra: u8,
  slice: u8,
) {
  var seen = List<Int>(), done = 0
  spent = in_slices(Int(slice) + 1, (edit budget) => {
    budget.in_batches(edit done, Int(count) + 1, work, extra, (start, end) => {
      for item in start..end { seen.push(item) }
    })
  })

  expect seen == List.filled_by(Int(count) + 1, item => item) and done == 0 and spent == work
}

test "a list grows no faster than it's paid for" {
  var list = List<u64>(), budget = Budget.sliced(80)
  expect budget.grow(edit list, 1000, 7, 8000) fails OverBudget {}
  expect list.size == 10
  expect in_slices(100, (edit more) => more.grow(edit list, 1000, 7, 8000)) == 7920
  expect list == List.filled(1000, u64(7))
}
