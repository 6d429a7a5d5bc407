// Settles most of a well-dug board at once, by working on whole rows of bytes side by side.
import masks
import ./board { Board }
import ./chances { Chances, certain, ground, safe }
import ./parts { Impossible }

const lanes = 64
const no_clue: u8 = 255

// A byte has room to count this many cells.
pub const max_scent = 254

// Each list has a byte for each cell, laid out as Chances has them, and a few to spare.
pub type Survey {
  groups: List<u8>,
  clues: List<u8>,     // A clue is removed once it has no open cells.
  verdicts: List<u8>,  // This is the group that a clue puts its open cells in, or else 0.
}

pub fn Survey.of(board: Board, layout: Chances) -> Survey fails Impossible {
  size = layout.group_of.size + lanes
  var groups = List<u8>.filled(size, 0), clues = List.filled(size, no_clue), largest = 0
  for y in 0..board.height {
    start = layout.origin + y * layout.stride
    edit row = groups[start..][..board.width]
    edit row_clues = clues[start..][..board.width]
    for x, square in board.squares.chunk(y, board.width) {
      row[x] = u8(chances.group_of(square))
      if square.clue() is some(clue) {
        largest = max(largest, clue)
        row_clues[x] = u8(min(clue, max_scent))
      }
    }
  }

  if largest > max_scent { fail Impossible {} }
  Survey { groups, clues, verdicts: List.filled(size, 0) }
}

// Goes over the cells from `start` to `end` for as long as that settles many.
pub fn Survey.settle(edit self, steps: [Int], start: Size, end: Size) fails Impossible {
  while judge(@groups, steps, start, end, edit @clues, edit @verdicts) > (end - start) / lanes {
    apply(@verdicts, steps, start, end, edit @groups)
  }
}

// Returns how many clues are ready to settle their cells.
simd fn judge(
  groups: [u8],
  steps: [Int],
  start: Size,
  end: Size,
  edit clues: [u8],
  edit verdicts: [u8],
) -> Int fails Impossible {
  var ready = 0
  for first in start..end by lanes {
    edit own = clues[first..][..lanes]
    edit verdict = verdicts[first..][..lanes]
    verdict.fill(0)
    if masks.bitmask_x64(lane => own[lane] != no_clue) == 0 { continue }
    var opens = [u8(0); lanes], fulls = [u8(0); lanes]
    for step in steps {
      smelled = groups[first + step..][..lanes]
      for lane in 0..lanes {
        opens[lane] +%= smelled[lane] >> 2
        fulls[lane] +%= smelled[lane] & 1
      }
    }

    // A clue that's below its truffles wraps to more than its open cells.
    broken =
      masks.bitmask_x64(lane => (own[lane] != no_clue) & (own[lane] -% fulls[lane] > opens[lane]))
    if broken != 0 { fail Impossible {} }
    for lane in 0..lanes {
      own[lane] = if opens[lane] == 0 { no_clue } else { own[lane] }
      all_full = if own[lane] == fulls[lane] +% opens[lane] { u8(certain) } else { 0 }
      verdict[lane] = if own[lane] == fulls[lane] { u8(safe) } else { all_full }
    }

    ready += masks.bitmask_x64(lane => verdict[lane] != 0).count_ones()
  }

  ready
}

// If two clues disagree about a cell, one of them is found to be broken in the next round.
simd fn apply(verdicts: [u8], steps: [Int], start: Size, end: Size, edit groups: [u8]) {
  for first in start..end by lanes {
    edit own = groups[first..][..lanes]
    if masks.bitmask_x64(lane => own[lane] == ground) == 0 { continue }
    var merged = [u8(0); lanes]
    for step in steps {
      noses = verdicts[first - step..][..lanes]
      for lane in 0..lanes { merged[lane] |= noses[lane] }
    }

    for lane in 0..lanes {
      own[lane] = if (own[lane] == ground) & (merged[lane] != 0) { merged[lane] } else { own[lane] }
    }
  }
}

// Sets each cell's group, and returns how many are open and how many hold truffles.
pub simd fn Survey.copy_groups(self, edit group_of: [u32]) -> (Int, Int) {
  var open = 0, full = 0
  for at, group in @groups[..group_of.size] {
    group_of[at] = group
    open += group >> 2
    full += group & 1
  }

  (open, full)
}

// Lists the cells whose clues may still have open cells, with those clues.
pub simd fn Survey.clues_left(self) -> List<(Int, Size)> {
  var left = List<(Int, Size)>()
  for first in 0..@clues.size - lanes by lanes {
    block = @clues[first..][..lanes]
    var found = masks.bitmask_x64(lane => block[lane] != no_clue)
    while found != 0 {
      index = first + masks.first_set_bit(found)
      left.push((index, @clues[index]))
      found = masks.clear_first_set_bit(found)
    }
  }

  left
}
