// Settles most of a well-dug board at once, by working on whole rows of bytes side by side.
import masks
import ./board { Board, Square }
import ./chances { certain, ground, group_of, safe, suits }
import ./frame { Frame }
import ./layout {
  agrees, fits_by_steps, full_around, has_truffle, is_alike_around, one_clue_settles, open_around,
  smelled,
}
import ./parts { Impossible }

const lanes = 64
const no_clue: u8 = 255

// A byte has room to count this many cells.
pub const max_scent = 254

// Each list has a byte for each index of a frame, and a few to spare.
pub type Survey {
  pub readonly groups: List<u8>,
  clues: List<u8>,     // A clue is removed once it has no open cells.
  verdicts: List<u8>,  // This is the group that a clue puts its open cells in, or else 0.
  largest_clue: Int,
}
  claim every verdict in @verdicts { is_verdict(verdict) }
  claim every group in @groups { group <= ground }

pub spec fn Survey.allows(self, layout: [Bool], steps: [Int]) -> Bool {
  @largest_clue <= max_scent
    and agrees(layout, @groups)
    and meets(layout, @clues, steps)
    and obeys(layout, @verdicts, @groups, steps)
}

spec fn meets(layout: [Bool], clues: [u8], steps: [Int]) -> Bool {
  every nose, clue in clues { clue == no_clue or clue == smelled(layout, nose, steps) }
}

spec fn obeys(layout: [Bool], verdicts: [u8], groups: [u8], steps: [Int]) -> Bool {
  every nose, verdict in verdicts {
    verdict == 0 or is_alike_around(layout, groups, nose, steps, verdict == certain)
  }
}

spec fn is_verdict(byte: u8) -> Bool { byte == 0 or byte == safe or byte == certain }

pub spec fn shows(groups: [u8], board: Board, frame: Frame) -> Bool {
  every index, group in groups {
    group <= ground and suits(group, frame.square_at(board.squares, index))
  }
}

pub fn Survey.of(board: Board, frame: Frame) -> Survey {
  proved require frame.fits(board)
  claim shows(result.groups, board, frame)
  claim every layout: List<Bool> {
    every steps: List<Int> {
      if fits_by_steps(layout, board, frame, steps) {
        agrees(layout, result.groups) and (steps.size > max_scent or result.allows(layout, steps))
      }
    }
  }

  size = frame.size() + lanes
  var groups = List<u8>.filled(size, 0), clues = List.filled(size, no_clue), largest_clue = 0
  for y in 0..board.height {
    invariant every index, group in groups {
      group
        == if index < frame.index_at(0, y) {
          group_of(frame.square_at(board.squares, index))
        } else {
          0
        }
    }

    invariant every index, clue in clues {
      clue == no_clue or is_byte_of(clue, frame.square_at(board.squares, index))
    }

    invariant largest_clue == 0 or any index: Int {
      frame.square_at(board.squares, index).clue() is some(clue) and clue == largest_clue
    }

    start = frame.origin + y * frame.stride
    squares = board.squares.chunk(y, board.width)
    largest =
      read_row(squares, edit groups[start..][..board.width], edit clues[start..][..board.width])
    largest_clue = max(largest_clue, largest)
    prove every index in start..start + frame.stride {
      frame.square_at(board.squares, index) == (squares.get(index - start) else :empty(none))
    } by {
      frame.finds_square(board.squares, index - start, y)
    }
  }

  Survey { groups, clues, verdicts: List.filled(size, 0), largest_clue }
}

spec fn is_byte_of(byte: u8, square: Square) -> Bool {
  square.clue() is some(clue) and byte == min(clue, max_scent)
}

// Returns the largest clue.
inline fn read_row(squares: [Square], edit groups: [u8], edit clues: [u8]) -> Int {
  require groups.size == squares.size, clues.size == squares.size
  claim every x, square in squares { groups[x] == group_of(square) }
  claim every x, square in squares { clues[x] == (old clues)[x] or is_byte_of(clues[x], square) }
  claim result == 0 or any square in squares { square.clue() is some(clue) and clue == result }

  var largest = 0
  for x, square in squares {
    groups[x] = u8(group_of(square))
    if square.clue() is some(clue) {
      largest = max(largest, clue)
      clues[x] = u8(min(clue, max_scent))
    }
  }

  largest
}

// Goes over the cells from `start` to `end` for as long as that settles many.
pub fn Survey.settle(edit self, steps: [Int], start: Size, end: Size) fails Impossible {
  require steps.size <= max_scent
  claim only_settles(old @groups, @groups)
  claim every layout: List<Bool> {
    if (old self).allows(layout, steps) { succeeds and @allows(layout, steps) }
  }

  if @largest_clue > max_scent { fail Impossible {} }
  while judge(@groups, steps, start, end, edit @clues, edit @verdicts) > (end - start) / lanes {
    invariant every layout: List<Bool> {
      if (old self).allows(layout, steps) { @allows(layout, steps) }
    }

    apply(@verdicts, steps, start, end, edit @groups)
  }
}

pub spec fn only_settles(before: [u8], after: [u8]) -> Bool {
  before.size == after.size and every at, group in after {
    group == before[at] or (before[at] == ground and (group == safe or group == certain))
  }
}

// Returns how many clues are ready to settle their cells.
simd fn judge(
  groups: [u8],
  steps: [Int],
  start: Size,
  end: Size,
  edit clues: [u8],
  edit verdicts: [u8],
) -> Int fails Impossible {
  proved require steps.size <= max_scent and every group in groups { group <= ground }
  proved require every verdict in verdicts { is_verdict(verdict) }
  claim every verdict in verdicts { is_verdict(verdict) }
  claim every layout: List<Bool> {
    if agrees(layout, groups)
        and meets(layout, old clues, steps)
        and obeys(layout, old verdicts, groups, steps) {
      succeeds and meets(layout, clues, steps) and obeys(layout, verdicts, groups, steps)
    }
  }

  var ready = 0
  for first in start..end by lanes {
    prove every layout: List<Bool> {
      every nose, clue in clues {
        if agrees(layout, groups) and meets(layout, clues, steps) {
          verdict = verdict_of(clue, groups, nose, steps)
          not is_broken(clue, groups, nose, steps)
            and (verdict == 0 or is_alike_around(layout, groups, nose, steps, verdict == certain))
        }
      }
    } by {
      if agrees(layout, groups) { one_clue_settles(layout, groups, nose, steps) }
    }

    ready += judge_block(
      groups,
      steps,
      first,
      edit clues[first..][..lanes],
      edit verdicts[first..][..lanes],
    )
  }

  ready
}

spec fn is_broken(clue: u8, groups: [u8], nose: Int, steps: [Int]) -> Bool {
  clue != no_clue
    and not (0 <= clue - full_around(groups, nose, steps) <= open_around(groups, nose, steps))
}

spec fn verdict_of(clue: u8, groups: [u8], nose: Int, steps: [Int]) -> Int {
  (need, open) = (clue - full_around(groups, nose, steps), open_around(groups, nose, steps))
  if clue == no_clue or open == 0 { return 0 }
  if need == 0 { safe } else if need == open { certain } else { 0 }
}

inline fn judge_block(
  groups: [u8],
  steps: [Int],
  first: Int,
  edit own: [u8],
  edit verdict: [u8],
) -> Int fails Impossible {
  proved require own.size == lanes and verdict.size == lanes and steps.size <= max_scent
  proved require every group in groups { group <= ground }
  claim fails == any lane in 0..lanes { is_broken((old own)[lane], groups, first + lane, steps) }
  claim every lane in 0..lanes {
    own[lane] == (old own)[lane]
      or (own[lane] == no_clue and open_around(groups, first + lane, steps) == 0)
  }

  claim every lane in 0..lanes {
    verdict[lane]
      == if fails { 0 } else { verdict_of((old own)[lane], groups, first + lane, steps) }
  }

  verdict.fill(0)
  if masks.bitmask_x64(lane => own[lane] != no_clue) == 0 { return 0 }
  var opens = [u8(0); lanes], fulls = [u8(0); lanes]
  for done, step in steps {
    invariant every lane in 0..lanes {
      opens[lane] == open_around(groups, first + lane, steps[..done])
        and fulls[lane] == full_around(groups, first + lane, steps[..done])
        and opens[lane] + fulls[lane] <= done
    }

    cells = groups[first + step..][..lanes]
    for lane in 0..lanes {
      opens[lane] +%= cells[lane] >> 2
      fulls[lane] +%= cells[lane] & 1
    }
  }

  // A clue that's below its truffles wraps to more than its open cells.
  broken =
    masks.bitmask_x64(lane => (own[lane] != no_clue) & (own[lane] -% fulls[lane] > opens[lane]))
  prove every lane in 0..lanes {
    has_bit(broken, lane) == is_broken(own[lane], groups, first + lane, steps)
  }

  prove broken == 0 or has_bit(broken, broken.trailing_zeros())
  if broken != 0 { fail Impossible {} }
  for lane in 0..lanes {
    own[lane] = if opens[lane] == 0 { no_clue } else { own[lane] }
    all_full = if own[lane] == fulls[lane] +% opens[lane] { u8(certain) } else { 0 }
    verdict[lane] = if own[lane] == fulls[lane] { u8(safe) } else { all_full }
  }

  masks.bitmask_x64(lane => verdict[lane] != 0).count_ones()
}

// If two clues disagree about a cell, one of them is found to be broken in the next round.
simd fn apply(verdicts: [u8], steps: [Int], start: Size, end: Size, edit groups: [u8]) {
  proved require every verdict in verdicts { is_verdict(verdict) }
  claim only_settles(old groups, groups)
  claim every layout: List<Bool> {
    if agrees(layout, old groups) and obeys(layout, verdicts, old groups, steps) {
      agrees(layout, groups)
    }
  }

  for first in start..end by lanes {
    edit own = groups[first..][..lanes]
    if masks.bitmask_x64(lane => own[lane] == ground) == 0 { continue }
    var merged = [u8(0); lanes]
    for step in steps {
      invariant every lane in 0..lanes { is_verdict(merged[lane]) }
      invariant every lane in 0..lanes {
        merged[lane] == 0 or is_given(merged[lane], verdicts, first + lane, steps)
      }

      noses = verdicts[first - step..][..lanes]
      for lane in 0..lanes { merged[lane] |= noses[lane] }
    }

    for lane in 0..lanes {
      own[lane] = if (own[lane] == ground) & (merged[lane] != 0) { merged[lane] } else { own[lane] }
    }
  }
}

// Says that some clue that smells the cell has this verdict.
spec fn is_given(verdict: u8, verdicts: [u8], index: Int, steps: [Int]) -> Bool {
  any step in steps { verdicts.get(index - step) == verdict }
}

// Lists the cells whose clues may still have open cells, with those clues.
pub simd fn Survey.clues_left(self) -> List<(Int, Size)> {
  claim every layout: List<Bool> {
    every steps: List<Int> {
      if @allows(layout, steps) {
        every (nose, clue) in result { clue == smelled(layout, nose, steps) }
      }
    }
  }

  var left = List<(Int, Size)>()
  for first in 0..@clues.size - lanes by lanes {
    invariant every (nose, clue) in left { @has_clue(nose, clue) }

    block = @clues[first..][..lanes]
    var found = masks.bitmask_x64(lane => block[lane] != no_clue)
    while found != 0 {
      invariant every lane in 0..lanes {
        if has_bit(found, lane) { block[lane] != no_clue }
      }

      index = first + masks.first_set_bit(found)
      left.push((index, @clues[index]))
      found = masks.clear_first_set_bit(found)
    }
  }

  left
}

spec fn Survey.has_clue(self, nose: Int, clue: Int) -> Bool {
  0 <= nose < @clues.size and @clues[nose] == clue and clue != no_clue
}
