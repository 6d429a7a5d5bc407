// A clue's bits in a key, which is one or more words.
part proofs/field

// `width` leaves out the guard bit. A field never spans two words.
pub data Field { word: Int, shift: Int, width: Int }

pub fn Field.guard(self) -> u64 { u64(1) << (@shift + @width) }

pub fn Field.value_bits(self) -> u64 { @guard() - (u64(1) << @shift) }

pub fn Field.all_bits(self) -> u64 { @guard() | @value_bits() }

pub spec fn Field.is_in_a_word(self) -> Bool {
  @shift >= 0 and @width >= 0 and @shift + @width < 64
}

// This reads the guard bit too.
pub spec fn Field.count_in(self, word: u64) -> Int {
  if @is_in_a_word() { (word & @all_bits()) >> @shift } else { 0 }
}

// Says that the word has nothing but counts in these fields, which share no bits.
pub spec fn is_packed(word: u64, fields: [Field]) -> Bool {
  (every field in fields { field.is_in_a_word() })
    and (every first in fields {
      every second in fields { first == second or first.all_bits() & second.all_bits() == 0 }
    })
    and every bit in 0..64 {
      if has_bit(word, bit) {
        any field in fields { field.shift <= bit < field.shift + field.width }
      }
    }
}

// Adding two words adds each clue's counts, and none spills into the next.
pub proof fn counts_never_spill(left: u64, right: u64, fields: [Field], field: Field) {
  require is_packed(left, fields), is_packed(right, fields), fields.has(field)
  claim field.count_in(left +% right) == field.count_in(left) + field.count_in(right)

  prove every other in fields {
    other == field
      or other.shift + other.width < field.shift
      or field.shift + field.width < other.shift
  } by {
    if other != field { lie_apart(field, other) }
  }

  adds_between_gaps(left, right, field)
}

// Takes the first free bits that can hold a field, adding a word if there are none.
pub fn allocate(edit used: List<u64>, width: Size) -> Field {
  spec before = (old used).get(result.word) else 0
  claim result.width == width and result.is_in_a_word()
  claim before & result.all_bits() == 0 and used.get(result.word) == before | result.all_bits()
  claim every word, bits in old used { word == result.word or used.get(word) == bits }

  field = first_gap(used, width) else Field { word: used.size, shift: 0, width }
  used.grow_to(field.word + 1, 0)
  used[field.word] |= field.all_bits()
  field
}

fn first_gap(used: [u64], width: Size) -> Field? {
  claim if result is some(field) {
    field.width == width
      and field.is_in_a_word()
      and 0 <= field.word < used.size
      and used[field.word] & field.all_bits() == 0
  }

  for word, bits in used {
    var starts = ~bits
    for more in 0..width {
      invariant every shift in 0..64 {
        if has_bit(starts, shift) { is_gap(bits, shift, more) }
      }

      starts &= starts >> 1
    }

    if starts == 0 { continue }
    field = Field { word, shift: starts.trailing_zeros(), width }
    proof field.fills_gap(bits)
    return field
  }

  none
}
