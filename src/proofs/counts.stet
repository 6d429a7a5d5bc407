// Lemmas about how wide numbers are.
part of counts

pub proof fn below_its_width(word: u64) {
  claim word < power(2, word.bit_width())

  big.power_of_two_is_shift(word.bit_width())
}

proof fn same_limb(at: Int, later: Int, limbs: Int) {
  require 0 <= at < later < at + limbs
  claim at % limbs != later % limbs
}

proof fn all_below_top(words: [u64], limbs: Int, top: Int, bits: Int) {
  require 0 <= top < limbs, 0 <= bits
  require every at, word in words {
    if at % limbs > top { word == 0 }
  }

  require every at, word in words {
    if at % limbs == top { word < power(2, bits) }
  }

  claim all_below(words, limbs, 64 * top + bits)

  prove every at in 0..words.size / limbs {
    number_at(words, limbs, at) < power(2, 64 * top + bits)
  } by {
    prove every limb in 0..limbs { (at * limbs + limb) % limbs == limb }
    below_top(words[at * limbs..at * limbs + limbs], top, bits)
  }
}

proof fn below_top(number: [u64], top: Int, bits: Int) {
  require 0 <= top < number.size, 0 <= bits, number[top] < power(2, bits)
  require every limb in top + 1..number.size { number[limb] == 0 }
  claim limbs_value(number) < power(2, 64 * top + bits)

  big.value_split_at_limb(number, top)
  big.value_of_zeros(number[top + 1..])
  big.limb_place_value(top)
  big.exponents_add(2, 64 * top, bits)
}

proof fn keeps_others(before: [u64], after: [u64], limbs: Int, index: Int, other: Int) {
  require limbs >= 1, before.size == after.size
  require every at, word in after {
    index * limbs <= at < (index + 1) * limbs or word == before[at]
  }

  claim other == index or number_at(after, limbs, other) == number_at(before, limbs, other)

  start = other * limbs
  if other != index and 0 <= start and start + limbs <= after.size {
    prove start + limbs <= index * limbs or (index + 1) * limbs <= start
    prove after[start..start + limbs] == before[start..start + limbs]
  }
}

pub proof fn Counts.is_zero_outside(self, index: Int) {
  claim 0 <= index < @size() or @value(index) == 0
}
