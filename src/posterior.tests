test "a chance is refused if what's missing could make it another float" {
  lost = each(0, 40, 60)
  var totals = Posterior.new()
  totals.find([one / 2, one / 2 - (i128(1) << lost)], [one, one], Divisor.of_fixed(one))

  // The floats near this chance are 2^54 units apart.
  chance = totals.chance([one >> 20, one >> 20])
  expect chance == if lost < 53 { some(1.0 / F64(1 << 20)) } else { none }
}
