// A clue's bits in a key, which is one or more words.

// `width` leaves out the guard bit. A field never spans two words.
pub data Field { word: Int, shift: Int, width: Int }

pub fn Field.guard(self) -> u64 { u64(1) << (@shift + @width) }

pub fn Field.value_bits(self) -> u64 { @guard() - (u64(1) << @shift) }

pub fn Field.all_bits(self) -> u64 { @guard() | @value_bits() }

// Takes the first free bits that can hold a field, adding a word if there are none.
pub fn allocate(edit used: List<u64>, width: Int) -> Field {
  field = first_gap(used, width) else Field { word: used.size, shift: 0, width }
  used.grow_to(field.word + 1, 0)
  used[field.word] |= field.all_bits()
  field
}

fn first_gap(used: [u64], width: Int) -> Field? {
  for word, bits in used {
    var starts = ~bits
    for _ in 0..width { starts &= starts >> 1 }
    if starts != 0 { return Field { word, shift: starts.trailing_zeros(), width } }
  }

  none
}
