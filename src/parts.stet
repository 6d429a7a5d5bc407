// A set of clues that share no open cell with any others, and so can be counted apart.
import ./rows { Rows }

// A patch is a set of open cells that the same clues smell. The clues can't tell those cells apart,
// so all that matters is how many truffles the patch has. A part numbers its clues and its patches
// from 0, breadth first, so its last clue is a far one.
pub data Part {
  needs: List<Int> = [],  // This is how many truffles each clue needs.
  groups: List<u32> = [],  // This is the number that the whole board knows each patch by.
  sizes: List<Int> = [],  // This is how many cells each patch has.
  clues_of: Rows<Int> = Rows.new(),  // These are the clues that smell each patch.
  noses: List<Int> = [],  // This is where each clue is, if the part was gathered from a grid.
}

// No layout meets all the clues.
pub data Impossible {}

// Says that every clue is met if each patch has this many truffles, and that each has room for
// them.
pub spec fn Part.is_met_by(self, truffles: [Int]) -> Bool {
  @has_room_for(truffles)
    and every clue, need in @needs { need == @smelled_by(clue, truffles, @sizes.size) }
}

pub spec fn Part.has_room_for(self, truffles: [Int]) -> Bool {
  truffles.size == @sizes.size and every patch, size in @sizes { 0 <= truffles[patch] <= size }
}

// Counts the truffles that a clue smells in the first few patches.
pub spec fn Part.smelled_by(self, clue: Int, truffles: [Int], patches: Int) -> Int {
  if not (0 < patches <= truffles.size) { return 0 }
  last = if @clues_of.row_or_empty(patches - 1).has(clue) { truffles[patches - 1] } else { 0 }
  @smelled_by(clue, truffles, patches - 1) + last
}

pub fn Part.clear(edit self) {
  @needs.clear()
  @groups.clear()
  @sizes.clear()
  @clues_of.clear()
  @noses.clear()
}

pub fn Part.add_patch(edit self, group: u32, size: Int, clues: [Int]) {
  @groups.push(group)
  @sizes.push(size)
  @clues_of.push(clues)
}

pub fn Part.patch_count(self) -> Int { @sizes.size }

pub fn Part.patch_size(self, patch: Int) -> Int { @sizes[patch] }

// Returns how many open cells each clue smells.
pub fn Part.clue_sizes(self) -> List<Int> {
  var sizes = List.filled(@needs.size, 0)
  for patch, size in @sizes {
    for clue in @clues_of.row(patch) { sizes[clue] += size }
  }

  sizes
}
