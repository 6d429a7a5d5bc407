// Lemmas about how wide numbers are.
part of counts

pub proof fn below_its_width(word: u64) {
  claim word < power(2, word.bit_width())

  big.power_of_two_is_shift(word.bit_width())
}

proof fn all_below_top(words: [u64], limbs: Int, top: Int, bits: Int) {
  require 0 <= top < limbs, 0 <= bits
  require every at, word in words {
    if at % limbs > top { word == 0 }
  }

  require every at, word in words {
    if at % limbs == top { word < power(2, bits) }
  }

  claim all_below(words, limbs, 64 * top + bits)

  prove every at in 0..words.size / limbs {
    number_at(words, limbs, at) < power(2, 64 * top + bits)
  } by {
    below_top(words[at * limbs..at * limbs + limbs], top, bits)
  }
}

proof fn below_top(number: [u64], top: Int, bits: Int) {
  require 0 <= top < number.size, 0 <= bits, number[top] < power(2, bits)
  require every limb in top + 1..number.size { number[limb] == 0 }
  claim limbs_value(number) < power(2, 64 * top + bits)

  big.value_split_at_limb(number, top)
  big.value_of_zeros(number[top + 1..])
  big.limb_place_value(top)
  big.exponents_add(2, 64 * top, bits)
}
