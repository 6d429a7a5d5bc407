test "with room made, a run is scaled as its numbers would be" (rows: [[u64; 2]; 3], bits: u8) {
  numbers = rows.map(limbs => Nat.from_limbs(limbs))
  factor = Nat.from_u64(2).shl(bits)
  var counts = Counts.of(numbers)
  counts.make_room(Int(bits) + 1)
  expect counts.numbers() == numbers

  var sums = Counts.zeros(3, counts.limbs)
  wide.add_product(edit sums.run(0, 3), counts.run(0, 3), factor.limbs)
  expect sums.numbers() == numbers.map(number => number.mul(factor))
}

test "limbs are added and removed at the edge of a word" {
  var counts = Counts.of([Nat.zero(), Nat.from_u64(1 << 59)])
  counts.make_room(5)
  expect counts.limbs == 2
  counts.make_room(4)
  expect counts.limbs == 1 and counts.words == [0, 1 << 59]
}
