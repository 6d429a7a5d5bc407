// Settles most of a well-dug board at once, by working on whole rows of bytes side by side.
import masks
import ./board { Board, Square }
import ./chances { certain, ground, group_of, safe, suits }
import ./frame { Frame }
import ./parts { Impossible }

const lanes = 64
const no_clue: u8 = 255

// A byte has room to count this many cells.
pub const max_scent = 254

// Each list has a byte for each index of a frame, and a few to spare.
pub type Survey {
  pub readonly groups: List<u8>,
  clues: List<u8>,     // A clue is removed once it has no open cells.
  verdicts: List<u8>,  // This is the group that a clue puts its open cells in, or else 0.
  largest_clue: Int,
}
  claim every verdict in @verdicts { is_verdict(verdict) }

spec fn is_verdict(byte: u8) -> Bool { byte == 0 or byte == safe or byte == certain }

pub spec fn shows(groups: [u8], board: Board, frame: Frame) -> Bool {
  every index, group in groups {
    group <= ground and suits(group, frame.square_at(board.squares, index))
  }
}

pub fn Survey.of(board: Board, frame: Frame) -> Survey {
  proved require frame.fits(board)
  claim shows(result.groups, board, frame)

  size = frame.size() + lanes
  var groups = List<u8>.filled(size, 0), clues = List.filled(size, no_clue), largest_clue = 0
  for y in 0..board.height {
    invariant every index, group in groups {
      group
        == if index < frame.index_at(0, y) {
          group_of(frame.square_at(board.squares, index))
        } else {
          0
        }
    }

    start = frame.origin + y * frame.stride
    squares = board.squares.chunk(y, board.width)
    largest =
      read_row(squares, edit groups[start..][..board.width], edit clues[start..][..board.width])
    largest_clue = max(largest_clue, largest)
    prove every index in start..start + frame.stride {
      frame.square_at(board.squares, index) == (squares.get(index - start) else :empty(none))
    } by {
      frame.finds_square(board.squares, index - start, y)
    }
  }

  prove every index in frame.index_at(0, board.height)..size {
    frame.square_at(board.squares, index) == :empty(none)
  } by {
    frame.ends_in_margin(board.squares, index)
  }

  Survey { groups, clues, verdicts: List.filled(size, 0), largest_clue }
}

// Returns the largest clue.
inline fn read_row(squares: [Square], edit groups: [u8], edit clues: [u8]) -> Int {
  require groups.size == squares.size, clues.size == squares.size
  claim every x, square in squares { groups[x] == group_of(square) }

  var largest = 0
  for x, square in squares {
    invariant every done in 0..x { groups[done] == group_of(squares[done]) }

    groups[x] = u8(group_of(square))
    if square.clue() is some(clue) {
      largest = max(largest, clue)
      clues[x] = u8(min(clue, max_scent))
    }
  }

  largest
}

// Goes over the cells from `start` to `end` for as long as that settles many.
pub fn Survey.settle(edit self, steps: [Int], start: Size, end: Size) fails Impossible {
  claim only_settles(old @groups, @groups)

  if @largest_clue > max_scent { fail Impossible {} }
  while judge(@groups, steps, start, end, edit @clues, edit @verdicts) > (end - start) / lanes {
    invariant only_settles(old @groups, @groups)

    apply(@verdicts, steps, start, end, edit @groups)
  }
}

pub spec fn only_settles(before: [u8], after: [u8]) -> Bool {
  before.size == after.size and every at, group in after {
    group == before[at] or (before[at] == ground and (group == safe or group == certain))
  }
}

// Returns how many clues are ready to settle their cells.
simd fn judge(
  groups: [u8],
  steps: [Int],
  start: Size,
  end: Size,
  edit clues: [u8],
  edit verdicts: [u8],
) -> Int fails Impossible {
  proved require every verdict in verdicts { is_verdict(verdict) }
  claim every verdict in verdicts { is_verdict(verdict) }

  var ready = 0
  for first in start..end by lanes {
    edit own = clues[first..][..lanes]
    edit verdict = verdicts[first..][..lanes]
    verdict.fill(0)
    if masks.bitmask_x64(lane => own[lane] != no_clue) == 0 { continue }
    var opens = [u8(0); lanes], fulls = [u8(0); lanes]
    for step in steps {
      smelled = groups[first + step..][..lanes]
      for lane in 0..lanes {
        opens[lane] +%= smelled[lane] >> 2
        fulls[lane] +%= smelled[lane] & 1
      }
    }

    // A clue that's below its truffles wraps to more than its open cells.
    broken =
      masks.bitmask_x64(lane => (own[lane] != no_clue) & (own[lane] -% fulls[lane] > opens[lane]))
    if broken != 0 { fail Impossible {} }
    for lane in 0..lanes {
      own[lane] = if opens[lane] == 0 { no_clue } else { own[lane] }
      all_full = if own[lane] == fulls[lane] +% opens[lane] { u8(certain) } else { 0 }
      verdict[lane] = if own[lane] == fulls[lane] { u8(safe) } else { all_full }
    }

    ready += masks.bitmask_x64(lane => verdict[lane] != 0).count_ones()
  }

  ready
}

// If two clues disagree about a cell, one of them is found to be broken in the next round.
simd fn apply(verdicts: [u8], steps: [Int], start: Size, end: Size, edit groups: [u8]) {
  proved require every verdict in verdicts { is_verdict(verdict) }
  claim only_settles(old groups, groups)

  for first in start..end by lanes {
    invariant only_settles(old groups, groups)

    edit own = groups[first..][..lanes]
    if masks.bitmask_x64(lane => own[lane] == ground) == 0 { continue }
    var merged = [u8(0); lanes]
    for step in steps {
      invariant every lane in 0..lanes { is_verdict(merged[lane]) }

      noses = verdicts[first - step..][..lanes]
      for lane in 0..lanes { merged[lane] |= noses[lane] }
    }

    for lane in 0..lanes {
      own[lane] = if (own[lane] == ground) & (merged[lane] != 0) { merged[lane] } else { own[lane] }
    }
  }
}

// Lists the cells whose clues may still have open cells, with those clues.
pub simd fn Survey.clues_left(self) -> List<(Int, Size)> {
  var left = List<(Int, Size)>()
  for first in 0..@clues.size - lanes by lanes {
    block = @clues[first..][..lanes]
    var found = masks.bitmask_x64(lane => block[lane] != no_clue)
    while found != 0 {
      index = first + masks.first_set_bit(found)
      left.push((index, @clues[index]))
      found = masks.clear_first_set_bit(found)
    }
  }

  left
}
