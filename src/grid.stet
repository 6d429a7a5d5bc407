// Follows a board dig by dig, and settles the cells that follow from one clue at a time. In a real
// game that's most of them, and what's left falls into small parts.
//
// A part stays as it is until a dig or a settled cell touches it. Then it's dropped, and its cells
// are loose until they're gathered into parts again.
part gather

import ./board { Board, Cell, Square }
import ./budget { Budget, link_bytes }
import ./chances { Chances, certain, first_patch, ground, loose, safe }
import ./frame { Frame }
import ./layout {
  agrees, are_steps_of, fits, fits_by_steps, full_around, has_truffle, is_alike_around,
  one_clue_settles, open_around, smelled, steps_smell_the_same,
}
import ./parts { Impossible, Part }
import ./survey { Survey }

// The clue in `cell` still needs `need` of its `truffles`, among `open` cells. It's dropped once it
// has none. `number` is its number in the part that's being gathered.
data Clue { cell: Int, truffles: Int, need: Int, open: Int, number: Int? = none }

// A patch's cells can all be smelled from `nose`. The groups of one part form a ring by `next`.
data Group { nose: Int, next: u32, owner: u32? = none }

pub type Grid {
  pub chances: Chances,
  steps: List<Int>,     // These lead from a cell to those that it smells, in rising order.
  is_step: List<Bool>,  // For a wide scent, this marks the steps, starting from the first.
  clue_at: List<u32>,   // This is 0 where there's no clue.
  clues: List<Clue> = [Clue { cell: 0, truffles: 0, need: 0, open: 0 }],
  groups: List<Group> = List.filled(first_patch, Group { nose: 0, next: 0 }),
  free_clues: List<u32> = [],
  free_groups: List<u32> = [],
  pending: List<u32> = [],   // These clues may be ready to settle their cells.
  told: List<u32> = [],      // These clues have lost an open cell since the last dig began.
  is_told: List<Bool> = [],  // This marks those, so that none is listed twice.
  seeds: List<Int> = [],     // Every loose cell is among these.
  dropped: List<u32> = [],
  gathered: List<u32> = [],
  first_new: Int = 0,  // This is the first patch to be found from the clue that's being gathered.
  is_half_gathered: Bool = false,
  noses: List<Int>,
}

// Says that the layout meets the clues that are held, and agrees with the cells that are settled.
pub spec fn Grid.allows(self, layout: [Bool]) -> Bool {
  agrees(layout, @chances.group_of) and every clue in @clues {
    clue.open <= 0 or clue.truffles == smelled(layout, clue.cell, @steps)
  }
}

spec fn Grid.loses_none_of(self, before: Grid) -> Bool {
  every layout: List<Bool> {
    if before.allows(layout) { @allows(layout) }
  }
}

spec fn only_loosens(before: [u32], after: [u32]) -> Bool {
  before.size == after.size and every at, group in after {
    group == before[at] or (before[at] >= ground and group == loose)
  }
}

// Asking whether a clue smells a cell costs no more than trying this many steps.
const steps_per_clue = 16

pub fn Grid.of(board: Board) -> Grid fails Impossible {
  claim if succeeds { result.chances.is_for(board) }

  // So a later dig smells the cells that the board's scent does.
  claim if succeeds { are_steps_of(result.steps, board, result.chances.frame) }

  // A cell is only settled as every layout that fits has it.
  claim if succeeds {
    every layout: List<Bool> {
      if fits(layout, board, result.chances.frame) { result.allows(layout) }
    }
  }

  // An offset that's longer than the board never lands on it.
  offsets = board.scent.offsets.filter(offset => {
    Int(offset.dx).abs() < board.width and Int(offset.dy).abs() < board.height
  })

  var margin_x = 0, margin_y = 0
  for at, offset in offsets {
    invariant every earlier in offsets[..at] { Int(earlier.dx).abs() <= margin_x }

    (margin_x, margin_y) = (max(margin_x, offset.dx.abs()), max(margin_y, offset.dy.abs()))
  }

  frame = Frame.around(board, margin_x, margin_y)
  steps = offsets.map(offset => offset.dy * frame.stride + offset.dx).sorted()
  prove are_steps_of(steps, board, frame)
  prove every layout: List<Bool> {
    if fits(layout, board, frame) { fits_by_steps(layout, board, frame, steps) }
  } by {
    steps_smell_the_same(layout, board, frame, steps)
  }

  var seen = Survey.of(board, frame)
  is_narrow = steps.size <= survey.max_scent
  if is_narrow {
    seen.settle(steps, frame.origin, frame.size() - frame.origin)
  }

  var grid = Grid {
    clue_at: List.filled(frame.size(), 0),
    noses: List.filled(steps.size, 0),
    is_step: if steps.size >= 2 * steps_per_clue { marks(steps) } else { [] },
    chances: Chances.of(board, frame, seen.groups[..frame.size()]),
    steps,
  }

  clues = if is_narrow { seen.clues_left() } else { all_clues(board, frame) }
  for (index, clue) in clues {
    invariant every layout: List<Bool> {
      if fits_by_steps(layout, board, frame, grid.steps) { grid.allows(layout) }
    }

    grid.add_clue(index, clue)
  }

  grid
}

fn marks(steps: [Int]) -> List<Bool> {
  var is_step = List.filled(steps[steps.size - 1] - steps[0] + 1, false)
  for step in steps { is_step[step - steps[0]] = true }
  is_step
}

fn all_clues(board: Board, frame: Frame) -> List<(Int, Size)> {
  proved require frame.fits(board)
  claim every (index, clue) in result { frame.square_at(board.squares, index).clue() == clue }

  var clues = List<(Int, Size)>()
  for y in 0..board.height {
    for x, square in board.squares.chunk(y, board.width) {
      proof frame.finds_square(board.squares, x, y)
      if square.clue() is some(clue) { clues.push((frame.origin + y * frame.stride + x, clue)) }
    }
  }

  clues
}

// Records the dig of a cell that was covered.
pub fn Grid.dig(edit self, cell: Cell, square: Square) {
  require square is not :covered
  claim if succeeds { @chances.is_after_dig(old @chances, cell, square) }

  // It keeps every layout in which the dig would have shown this.
  spec nose = (old @chances).frame.index_at(cell.x, cell.y)
  claim every layout: List<Bool> {
    would_show = has_truffle(layout, nose) == (square is :truffle(_))
      and if square.clue() is some(clue) { clue == smelled(layout, nose, @steps) }
    if succeeds and (old self).allows(layout) and would_show { @allows(layout) }
  }

  index = @chances.frame.index_of(cell) catch _ { panic("the cell is on the board") }
  settled = if square is :truffle(_) { certain } else { safe }
  while @next_told() is not none {}
  if @chances.group_of[index] >= ground { @settle(index, settled) }
  if @chances.group_of[index] != settled { fail Impossible {} }
  @chances.dig(cell, square)
  if square.clue() is some(clue) { @add_clue(index, clue) }
  @follow_clues()

  // A simplified part is kept as several, which still share clues. A wrong dig may settle all of
  // one in a way that only those clues together rule out, so the others have to be counted again.
  while @next_told() is some(number) {
    if @clues[number].open > 0 { @loosen_around(@clues[number].cell) }
  }
}

// Records a dig in an answer that has already settled the cell and its clue that way, so that no
// chance changes. Returns false for any other dig.
pub fn Grid.dig_foreseen(self, edit answer: Chances, cell: Cell, square: Square) -> Bool {
  require square is not :covered
  claim if result { answer.is_after_dig(old answer, cell, square) }

  index = answer.frame.index_of(cell) catch _ { panic("the cell is on the board") }
  if answer.group_of[index] != chances.group_of(square) + safe { return false }
  if square.clue() is some(clue) {
    if @steps.any(step => answer.group_of[index + step] >= ground) { return false }
    if @steps.count(step => answer.group_of[index + step] & 1 == 1) != clue { return false }
  }

  answer.dig(cell, square)
  true
}

inline fn Grid.next_told(edit self) -> u32? {
  number = try @told.pop()
  @is_told[number] = false
  number
}

// Returns what a clue still needs, and how many open cells it smells.
inline fn Grid.sniff(self, nose: Int, truffles: Int) -> (Int, Int) {
  spec groups = @chances.group_of
  claim result.0 == truffles - full_around(groups, nose, @steps)
  claim result.1 == open_around(groups, nose, @steps)
  claim every layout: List<Bool> {
    if @allows(layout)
        and truffles == smelled(layout, nose, @steps)
        and (result.0 == 0 or result.0 == result.1) {
      is_alike_around(layout, groups, nose, @steps, result.0 > 0)
    }
  } by {
    one_clue_settles(layout, groups, nose, @steps)
  }

  var need = truffles, open = 0
  for done, step in @steps {
    invariant need == truffles - full_around(groups, nose, @steps[..done])

    group = @chances.group_of[nose + step]
    open += Int(group >= ground)
    need -= Int((group < ground) & (group & 1 == 1))
  }

  (need, open)
}

fn Grid.add_clue(edit self, cell: Int, truffles: Size) fails Impossible {
  claim every layout: List<Bool> {
    if succeeds and (old self).allows(layout) and truffles == smelled(layout, cell, @steps) {
      @allows(layout)
    }
  }

  (need, open) = @sniff(cell, truffles)
  if need < 0 or need > open { fail Impossible {} }
  if open == 0 { return }
  if need == 0 or need == open {
    @settle_around(cell, need > 0)
    return @follow_clues()
  }

  number = @free_clues.pop() else u32(@clues.size)
  @clues.grow_to(number + 1, @clues[0])
  @is_told.grow_to(number + 1, false)
  @clues[number] = Clue { cell, truffles, need, open }
  @clue_at[cell] = number
  @loosen_around(cell)
}

inline fn Grid.loosen_around(edit self, nose: Int) {
  claim only_loosens(old @chances.group_of, @chances.group_of)

  for at in 0..@steps.size {
    index = nose + @steps[at]
    group = @chances.group_of[index]
    if group == ground { @loosen(index) } else if group >= first_patch { @drop_part(group) }
  }
}

inline fn Grid.loosen(edit self, index: Int) {
  @chances.move(index, loose)
  @seeds.push(index)
}

fn Grid.settle_around(edit self, nose: Int, is_full: Bool) fails Impossible {
  claim if succeeds { @keeps_alike(old self, nose, is_full) }

  for at in 0..@steps.size {
    invariant every index, group in @chances.group_of {
      group < ground or (old @chances.group_of)[index] >= ground
    }

    index = nose + @steps[at]
    if @chances.group_of[index] >= ground {
      @settle(index, if is_full { certain } else { safe })
    }
  }
}

spec fn Grid.keeps_alike(self, before: Grid, nose: Int, is_full: Bool) -> Bool {
  every layout: List<Bool> {
    is_alike = is_alike_around(layout, before.chances.group_of, nose, before.steps, is_full)
    if before.allows(layout) and is_alike { @allows(layout) }
  }
}

// Moves an open cell to the safe cells or the certain finds.
inline fn Grid.settle(edit self, index: Int, group: u32) fails Impossible {
  proved require group == safe or group == certain
  claim if succeeds {
    every layout: List<Bool> {
      if (old self).allows(layout) and has_truffle(layout, index) == (group == certain) {
        @allows(layout)
      }
    }
  }

  claim every at, now in @chances.group_of { now < ground or (old @chances.group_of)[at] >= ground }

  before = @chances.group_of[index]
  if before >= first_patch { @drop_part(before) }
  @chances.move(index, group)
  if before != ground { @tell_clues(index, group & 1) }
}

// Lists the clues that smell a cell at the start of `noses`, and returns how many there are. Cells
// with the same clues get them in the same order.
inline fn Grid.find_noses(edit self, index: Int) -> Int {
  if @clues.size < @steps.size / steps_per_clue { return @search_clues(index) }
  var count = 0
  for step in @steps {
    @noses[count] = @clue_at[index - step]
    count += Int(@clue_at[index - step] != 0)
  }

  count
}

// A very wide scent may have far more cells than the board has clues.
fn Grid.search_clues(edit self, index: Int) -> Int {
  var count = 0
  for number, clue in @clues {
    if clue.open > 0 and @is_step.get(index - clue.cell - @steps[0]) == true {
      @noses[count] = number
      count += 1
    }
  }

  count
}

fn Grid.tell_clues(edit self, index: Int, truffles: Int) fails Impossible {
  claim @clues.size == old @clues.size and every at, clue in @clues {
    was = (old @clues)[at]
    clue.cell == was.cell and clue.truffles == was.truffles and clue.open <= was.open
  }

  for at in 0..@find_noses(index) {
    number = u32(@noses[at])
    edit clue = @clues[number]
    was_ready = clue.need == 0 or clue.need == clue.open
    (clue.need, clue.open) = (clue.need - truffles, clue.open - 1)
    if clue.need < 0 or clue.need > clue.open { fail Impossible {} }
    if clue.open == 0 {
      @clue_at[clue.cell] = 0
      @free_clues.push(number)
    } else if clue.need == 0 or clue.need == clue.open {
      if not was_ready { @pending.push(number) }
    } else if not replace(edit @is_told[number], true) {
      @told.push(number)
    }
  }
}

fn Grid.follow_clues(edit self) fails Impossible {
  claim if succeeds { @loses_none_of(old self) }

  while @pending.pop() is some(number) {
    Clue { cell, truffles, need, open, .. } = @clues[number]
    if open <= 0 or (need != 0 and need != open) { continue }
    if @sniff(cell, truffles) != (need, open) {
      panic("a clue is told of each cell that's settled")
    }

    @settle_around(cell, need > 0)
  }
}

fn Grid.drop_part(edit self, first: u32) {
  claim only_loosens(old @chances.group_of, @chances.group_of)

  if @groups[first].owner is some(owner) { @dropped.push(owner) }
  var group = first
  loop {
    Group { nose, next, .. } = @groups[group]
    for at in 0..@steps.size {
      if @chances.group_of[nose + @steps[at]] == group { @loosen(nose + @steps[at]) }
    }

    @free_groups.push(group)
    group = next
    if group == first { return }
  }
}

// Returns the owner of a part that has been dropped, if there's one that hasn't been returned yet.
pub fn Grid.next_dropped(edit self) -> u32? { @dropped.pop() }

// Settles a patch that's known to be empty or full. It mustn't be in a kept part.
pub fn Grid.settle_group(edit self, group: u32, is_full: Bool) fails Impossible {
  settled = if is_full { certain } else { safe }
  for at in 0..@steps.size {
    index = @groups[group].nose + @steps[at]
    if @chances.group_of[index] != group { continue }
    @chances.move(index, loose)
    @settle(index, settled)
  }

  @free_groups.push(group)
}

pub inline fn Grid.each_in_patch(self, group: u32, visit: fn(Int)) {
  @each_around(@groups[group].nose, group, visit)
}

pub inline fn Grid.each_in_ground_around(self, cell: Cell, visit: fn(Int)) {
  nose = @chances.frame.index_of(cell) catch _ { panic("the cell is on the board") }
  @each_around(nose, ground, visit)
}

// Visits the index of each cell of the group that can be smelled from `nose`.
inline fn Grid.each_around(self, nose: Int, group: u32, visit: fn(Int)) {
  for step in @steps {
    if @chances.group_of[nose + step] == group { visit(nose + step) }
  }
}
