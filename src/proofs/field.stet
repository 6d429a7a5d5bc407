// Lemmas about fields. A proof by bits is only quick without shifts, so these go by masks.
part of field

pub spec fn Field.lowest_bit(self) -> u64 {
  if @is_in_a_word() { u64(1) <<% @shift } else { 0 }
}

pub spec fn are_ends(lowest: u64, guard: u64) -> Bool {
  0 < lowest <= guard and lowest & (lowest -% 1) == 0 and guard & (guard -% 1) == 0
}

pub spec fn from_to(lowest: u64, guard: u64) -> u64 { guard | (guard -% lowest) }

pub proof fn Field.has_ends(self) {
  require @is_in_a_word()
  claim are_ends(@lowest_bit(), @guard()) by bits
  claim @value_bits() == @guard() -% @lowest_bit() by bits
  claim @all_bits() == from_to(@lowest_bit(), @guard()) by bits
}

pub proof fn Field.counts_in_place(self, word: u64) {
  require @is_in_a_word()
  claim @count_in(word) * @lowest_bit() == word & @all_bits()

  @has_ends()

  shifts_back(word & @all_bits(), @shift)
}

proof fn shifts_back(word: u64, shift: Int) {
  require 0 <= shift < 64, word & ((u64(1) <<% shift) -% 1) == 0
  claim (word >> shift) * (u64(1) <<% shift) == word
}

pub proof fn Field.holds_in_place(self, count: Int) {
  require @is_in_a_word(), 0 <= count < 1 << @width
  claim u64(count) <<% @shift == count * @lowest_bit() by bits
  claim (u64(count) <<% @shift) & ~@value_bits() == 0 by bits
}

proof fn Field.has_its_bits(self, bit: Int) {
  require @is_in_a_word(), 0 <= bit < 64
  claim has_bit(@all_bits(), bit) == (@shift <= bit <= @shift + @width)

  @has_ends()
  single = u64(1) <<% bit
  is_between(@lowest_bit(), @guard(), single)
  bits_are_in_order(@shift, bit)
  bits_are_in_order(bit, @shift + @width)
}

proof fn is_between(lowest: u64, guard: u64, single: u64) {
  require are_ends(lowest, guard), are_ends(single, single)
  claim (from_to(lowest, guard) & single != 0) == (lowest <= single <= guard) by bits
}

proof fn bits_are_in_order(first: Int, second: Int) {
  require 0 <= first < 64, 0 <= second < 64
  claim (u64(1) <<% first <= u64(1) <<% second) == (first <= second) by bits
}

proof fn lie_apart(first: Field, second: Field) {
  require first.is_in_a_word(), second.is_in_a_word(), first.all_bits() & second.all_bits() == 0
  claim first.shift + first.width < second.shift or second.shift + second.width < first.shift

  bit = max(first.shift, second.shift)
  first.has_its_bits(bit)
  second.has_its_bits(bit)
}

// Says that the word has neither the field's guard bit, nor the bit below the field.
spec fn Field.is_fenced_in(self, word: u64) -> Bool {
  @is_in_a_word()
    and not has_bit(word, @shift + @width)
    and (@shift == 0 or not has_bit(word, @shift - 1))
}

proof fn adds_between_gaps(left: u64, right: u64, field: Field) {
  require field.is_fenced_in(left), field.is_fenced_in(right)
  claim field.count_in(left +% right) == field.count_in(left) + field.count_in(right)

  field.has_ends()
  field.has_fences(left)
  field.has_fences(right)
  adds_in_place(left, right, field.lowest_bit(), field.guard())
  field.counts_in_place(left)
  field.counts_in_place(right)
  field.counts_in_place(left +% right)
}

proof fn Field.has_fences(self, word: u64) {
  require @is_fenced_in(word)
  claim word & @guard() == 0
  claim word & (@lowest_bit() >> 1) == 0 by bits
}

proof fn adds_in_place(left: u64, right: u64, lowest: u64, guard: u64) {
  require are_ends(lowest, guard), left & guard == 0, right & guard == 0
  require left & (lowest >> 1) == 0, right & (lowest >> 1) == 0

  spec bits = from_to(lowest, guard)
  claim (left +% right) & bits == (left & bits) + (right & bits) by bits
}

spec fn is_gap(bits: u64, shift: Int, width: Int) -> Bool {
  shift >= 0
    and shift + width < 64
    and every bit in shift..=shift + width { not has_bit(bits, bit) }
}

proof fn Field.fills_gap(self, bits: u64) {
  require @width >= 0, is_gap(bits, @shift, @width)
  claim bits & @all_bits() == 0

  both = bits & @all_bits()
  if both != 0 { @has_its_bits(both.trailing_zeros()) }
}
