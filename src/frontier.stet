// Packs a sweep's unfinished clues into words.
//
// A clue is unfinished while some of its patches have been swept and some haven't. It then has a
// bit field that holds how many truffles it still needs, with a guard bit above that's kept at 0.
// The words of all the fields are a key. A clue finishes at 0, so its bits are ready for reuse.
import ./parts { Part }

// What sweeping one patch does to one word of a key. Only the fields of the patch's clues change.
pub data Masks {
  opening: u64 = 0,  // This has the need of each clue that starts at this patch.
  ones: u64 = 0,     // This has a 1 in each field.
  guards: u64 = 0,
  ceilings: u64 = u64.max_value(),  // This has the most that each field may keep, and 1s elsewhere.
}

// Returns the word after the patch gets this many truffles, which is no more than a Step's `most`.
pub inline fn Masks.advance(self, word: u64, truffles: u64) -> u64 {
  (word | @opening) -% truffles *% @ones
}

// Says whether every clue in an advanced word can still be met. The lowest field that went below 0
// has set its guard, and a field that's over its ceiling borrows the guard from `ceilings`.
pub inline fn Masks.allows(self, advanced: u64) -> Bool {
  (@ceilings -% advanced) & ~advanced & @guards == @guards
}

// One patch's turn. It can't have more than `most` truffles, and it has Masks for each word.
pub data Step { patch: Int, most: Int, masks: List<Masks> }

// `width` leaves out the guard bit. A field never spans two words.
pub data Field { word: Int, shift: Int, width: Int }

pub fn Field.guard(self) -> u64 { u64(1) << (@shift + @width) }

pub fn Field.value_bits(self) -> u64 { @guard() - (u64(1) << @shift) }

pub fn Field.all_bits(self) -> u64 { @guard() | @value_bits() }

// Returns the steps that sweep a part's patches in this order. All have the same number of words.
pub fn steps(part: Part, order: [Int]) -> List<Step> {
  var unswept = part.clue_sizes(), fields = List<Field?>.filled(unswept.size, none)
  var used = List<u64>(), planned = List<Step>()
  for patch in order {
    clues = part.clues_of.row(patch)
    var step = Step { patch, most: part.patch_size(patch), masks: [] }
    for clue in clues {
      need = part.needs[clue]
      field = fields[clue] else allocate(edit used, u64(need).bit_width())
      unswept[clue] -= part.patch_size(patch)
      step.most = min(step.most, need)
      step.masks.grow_to(used.size, Masks {})
      step.masks[field.word].include(field, ceiling: min(need, unswept[clue]))
      if fields[clue] is none { step.masks[field.word].opening |= u64(need) << field.shift }
      fields[clue] = field
    }

    // This comes last, or a clue that starts here could get the bits of one that ends here.
    for clue in clues {
      if unswept[clue] == 0 and fields[clue] is some(field) {
        used[field.word] &= ~field.all_bits()
      }
    }

    planned.push(step)
  }

  for edit step in planned { step.masks.grow_to(used.size, Masks {}) }
  planned
}

fn Masks.include(edit self, field: Field, ceiling: Int) {
  @ones |= u64(1) << field.shift
  @guards |= field.guard()
  @ceilings = (@ceilings & ~field.value_bits()) | (u64(ceiling) << field.shift)
}

// Takes the first free bits that can hold a field, adding a word if there are none.
pub fn allocate(edit used: List<u64>, width: Int) -> Field {
  field = first_gap(used, width) else Field { word: used.size, shift: 0, width }
  used.grow_to(field.word + 1, 0)
  used[field.word] |= field.all_bits()
  field
}

fn first_gap(used: [u64], width: Int) -> Field? {
  for word, bits in used {
    var starts = ~bits
    for _ in 0..width { starts &= starts >> 1 }
    if starts != 0 { return Field { word, shift: starts.trailing_zeros(), width } }
  }

  none
}
