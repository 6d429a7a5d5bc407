// What it means for a layout to fit a board. Only claims use this.
//
// A layout says whether there's a truffle at each index of a frame.
import ./board { Board, Square }
import ./chances { certain, dug_truffle, ground }
import ./frame { Frame }
import ./scent { Offset }

pub spec fn has_truffle(layout: [Bool], index: Int) -> Bool {
  index <= Int.max_value() and layout.get(index) == true
}

// Says that the layout agrees with every dig and every clue. It may have any total.
pub spec fn fits(layout: [Bool], board: Board, frame: Frame) -> Bool {
  suits_digs(layout, board, frame) and every y in 0..board.height {
    every x in 0..board.width {
      if frame.square_of(board.squares, x, y).clue() is some(clue) {
        clue == board.scent.offsets.count(
          offset => is_buried(layout, frame, x + offset.dx, y + offset.dy)
        )
      }
    }
  }
}

spec fn is_buried(layout: [Bool], frame: Frame, x: Int, y: Int) -> Bool {
  0 <= x < frame.width and 0 <= y < frame.height and has_truffle(layout, frame.index_at(x, y))
}

spec fn suits_digs(layout: [Bool], board: Board, frame: Frame) -> Bool {
  every index: Int {
    square = frame.square_at(board.squares, index)
    square is :covered or has_truffle(layout, index) == (square is :truffle(_))
  }
}

// The same as `fits`, but a scent is a list of steps between indexes.
pub spec fn fits_by_steps(layout: [Bool], board: Board, frame: Frame, steps: [Int]) -> Bool {
  suits_digs(layout, board, frame) and every index: Int {
    if frame.square_at(board.squares, index).clue() is some(clue) {
      clue == smelled(layout, index, steps)
    }
  }
}

pub spec fn smelled(layout: [Bool], nose: Int, steps: [Int]) -> Int {
  steps.count(step => has_truffle(layout, nose + step))
}

// Says that each cell is either open, or settled as the layout has it.
pub spec fn agrees(layout: [Bool], groups: [Int]) -> Bool {
  every index: Int {
    is_open(groups, index) or has_truffle(layout, index) == is_full(groups, index)
  }
}

pub spec fn is_open(groups: [Int], index: Int) -> Bool {
  groups.get(index) is some(group) and group >= ground
}

pub spec fn is_full(groups: [Int], index: Int) -> Bool {
  groups.get(index) is some(group) and (group == dug_truffle or group == certain)
}

pub spec fn open_around(groups: [Int], nose: Int, steps: [Int]) -> Int {
  steps.count(step => is_open(groups, nose + step))
}

pub spec fn full_around(groups: [Int], nose: Int, steps: [Int]) -> Int {
  steps.count(step => is_full(groups, nose + step))
}

// Says that the layout has a truffle in all the open cells that a nose smells, or in none.
pub spec fn is_alike_around(
  layout: [Bool],
  groups: [Int],
  nose: Int,
  steps: [Int],
  in_all: Bool,
) -> Bool {
  every step in steps {
    if is_open(groups, nose + step) { has_truffle(layout, nose + step) == in_all }
  }
}

pub proof fn one_clue_settles(layout: [Bool], groups: [Int], nose: Int, steps: [Int]) {
  require agrees(layout, groups)

  spec need = smelled(layout, nose, steps) - full_around(groups, nose, steps)
  claim 0 <= need <= open_around(groups, nose, steps)
  claim if need == 0 { is_alike_around(layout, groups, nose, steps, false) }
  claim if need == open_around(groups, nose, steps) {
    is_alike_around(layout, groups, nose, steps, true)
  }

  if steps.size > 0 {
    one_clue_settles(layout, groups, nose, steps[..steps.size - 1])
  }
}

// Says that a step that leaves the board by a side lands in the margin, and not in another row.
pub spec fn are_steps_of(steps: [Int], board: Board, frame: Frame) -> Bool {
  near = board.scent.offsets.filter(offset => can_land(offset, frame))
  is_permutation(steps, near.map(offset => offset.dy * frame.stride + offset.dx))
    and every offset in near { Int(offset.dx).abs() <= frame.stride - frame.width }
}

spec fn can_land(offset: Offset, frame: Frame) -> Bool {
  Int(offset.dx).abs() < frame.width and Int(offset.dy).abs() < frame.height
}

pub proof fn steps_smell_the_same(layout: [Bool], board: Board, frame: Frame, steps: [Int]) {
  require frame.fits(board), are_steps_of(steps, board, frame), fits(layout, board, frame)
  claim fits_by_steps(layout, board, frame, steps)

  prove every index: Int {
    if frame.square_at(board.squares, index).clue() is some(clue) {
      clue == smelled(layout, index, steps)
    }
  } by {
    (x, y) = ((index - frame.origin) % frame.stride, (index - frame.origin) / frame.stride)
    counts_the_same(layout, board, frame, board.scent.offsets, x, y)
  }
}

proof fn counts_the_same(
  layout: [Bool],
  board: Board,
  frame: Frame,
  offsets: [Offset],
  x: Int,
  y: Int,
) {
  spec near = offsets.filter(offset => can_land(offset, frame))

  require suits_digs(layout, board, frame), 0 <= x < frame.width, 0 <= y < frame.height
  require every offset in near { Int(offset.dx).abs() <= frame.stride - frame.width }

  claim offsets.count(offset => is_buried(layout, frame, x + offset.dx, y + offset.dy)) == smelled(
    layout,
    frame.index_at(x, y),
    near.map(offset => offset.dy * frame.stride + offset.dx),
  )

  if offsets.last() is some(last) {
    counts_the_same(layout, board, frame, offsets[..offsets.size - 1], x, y)
    if can_land(last, frame) { frame.has_margin(board.squares, x + last.dx, y + last.dy) }
  }
}
