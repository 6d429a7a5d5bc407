// Packs the unfinished clues into words, for the sweep in dead_end.stet that narrows down a clash.
// The sweep that counts layouts has its own packing, in src/packing.stet.
//
// A clue is unfinished while some of its patches have been swept and some haven't. It then has a
// bit field that holds how many truffles it still needs, with a guard bit above that's kept at 0.
// The words of all the fields are a key. A clue finishes at 0, so its bits are ready for reuse.
import ../field { Field, allocate }
import ../parts { Part }

// What sweeping one patch does to one word of a key. Only the fields of the patch's clues change.
pub data Masks {
  opening: u64 = 0,  // This has the need of each clue that starts at this patch.
  ones: u64 = 0,     // This has a 1 in each field.
  guards: u64 = 0,
  ceilings: u64 = u64.max_value(),  // This has the most that each field may keep, and 1s elsewhere.
}

// Returns the word after the patch gets this many truffles, which is no more than a Step's `most`.
pub inline fn Masks.advance(self, word: u64, truffles: u64) -> u64 {
  (word | @opening) -% truffles *% @ones
}

// Says whether every clue in an advanced word can still be met. The lowest field that went below 0
// has set its guard, and a field that's over its ceiling borrows the guard from `ceilings`.
pub inline fn Masks.allows(self, advanced: u64) -> Bool {
  (@ceilings -% advanced) & ~advanced & @guards == @guards
}

// One patch's turn. It can't have more than `most` truffles, and it has Masks for each word.
pub data Step { patch: Int, most: Int, masks: List<Masks> }

// Returns the steps that sweep a part's patches in this order. All have the same number of words.
pub fn steps(part: Part, order: [Int]) -> List<Step> {
  var unswept = part.clue_sizes(), fields = List<Field?>.filled(unswept.size, none)
  var used = List<u64>(), planned = List<Step>()
  for patch in order {
    clues = part.clues_of.row(patch)
    var step = Step { patch, most: part.patch_size(patch), masks: [] }
    for clue in clues {
      need = part.needs[clue]
      field = fields[clue] else allocate(edit used, u64(need).bit_width())
      unswept[clue] -= part.patch_size(patch)
      step.most = min(step.most, need)
      step.masks.grow_to(used.size, Masks {})
      step.masks[field.word].include(field, ceiling: min(need, unswept[clue]))
      if fields[clue] is none { step.masks[field.word].opening |= u64(need) << field.shift }
      fields[clue] = field
    }

    // This comes last, or a clue that starts here could get the bits of one that ends here.
    for clue in clues {
      if unswept[clue] == 0 and fields[clue] is some(field) {
        used[field.word] &= ~field.all_bits()
      }
    }

    planned.push(step)
  }

  for edit step in planned { step.masks.grow_to(used.size, Masks {}) }
  planned
}

fn Masks.include(edit self, field: Field, ceiling: Int) {
  @ones |= u64(1) << field.shift
  @guards |= field.guard()
  @ceilings = (@ceilings & ~field.value_bits()) | (u64(ceiling) << field.shift)
}
