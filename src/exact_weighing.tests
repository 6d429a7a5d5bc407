test "a weighing with a wrong share doesn't add up" {
  share = each(1..=3)
  pair = Counted { patches: [counted.Patch { number: 0, size: 2 }] }
  weighed = Weighed { whole: Nat.from_u64(5), ground_truffles: Nat.from_u64(1), weights: [] }

  expect adds_up([pair], [Counts { limbs: 1, words: [u64(share)] }], weighed, 1) == (share == 2)
}
