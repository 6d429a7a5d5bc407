// A set of clues that share no open cell with any others, and so can be counted apart.
import ./rows { Rows }

// A patch is a set of open cells that the same clues smell. The clues can't tell those cells apart,
// so all that matters is how many truffles the patch has. A part numbers its clues and its patches
// from 0, breadth first, so its last clue is a far one.
pub data Part {
  needs: List<Int> = [],        // This is how many truffles each clue needs.
  groups: List<u32> = [],       // This is the number that the whole board knows each patch by.
  sizes: List<Int> = [],        // This is how many cells each patch has.
  clues_of: Rows = Rows.new(),  // These are the clues that smell each patch.
}

// No layout meets all the clues.
pub data Impossible {}

pub fn Part.clear(edit self) {
  @needs.clear()
  @groups.clear()
  @sizes.clear()
  @clues_of.clear()
}

pub fn Part.add_patch(edit self, group: u32, size: Int, clues: [Int]) {
  @groups.push(group)
  @sizes.push(size)
  @clues_of.push(clues)
}

pub fn Part.patch_count(self) -> Int { @sizes.size }

pub fn Part.patch_size(self, patch: Int) -> Int { @sizes[patch] }

// Returns how many open cells each clue smells.
pub fn Part.clue_sizes(self) -> List<Int> {
  var sizes = List.filled(@needs.size, 0)
  for patch, size in @sizes {
    for clue in @clues_of.row(patch) { sizes[clue] += size }
  }

  sizes
}
