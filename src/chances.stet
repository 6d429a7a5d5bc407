// Every cell's chance of a truffle, as a float.
import ./board { Board, Cell, OffBoard, Square }
import ./frame { Frame }
import ./scan { find_all, in_reading_order }

// Cells that are alike share a group, and so a chance. These are the groups that are always there,
// and each patch gets one after them. Of the first four, the odd ones hold truffles.
internal const dug_empty: u32 = 0
internal const dug_truffle: u32 = 1
internal const safe: u32 = 2
internal const certain: u32 = 3
internal const ground: u32 = 4  // No clue smells these.
internal const loose: u32 = 5  // These are waiting for a patch, and are never in a finished answer.
internal const first_patch: u32 = 6

// A covered cell is in the ground until a clue is found to smell it.
internal inline fn group_of(square: Square) -> u32 {
  match square {
    :covered => ground
    :empty(_) => dug_empty
    :truffle(_) => dug_truffle
  }
}

// Says that a dug cell is in its square's group, and that a covered one is in some other.
internal spec fn suits(group: Int, square: Square) -> Bool {
  if square is :covered { group >= safe } else { group == group_of(square) }
}

// A cell is open if it's in the ground or a later group, and `sizes` counts the cells in each of
// those. `found` counts the truffles that are dug up or certain. `squares` are the board's.
pub type Chances {
  internal readonly squares: ProofOnly<List<Square>>,
  internal readonly frame: Frame,
  internal readonly group_of: List<u32>,
  internal readonly found: Int,
  internal readonly open: Int,
  internal readonly sizes: List<Int>,
  chance_of: List<F64> = [0.0, 1.0, 0.0, 1.0, 0.5, 0.5],
}
  claim @squares.size == @frame.width * @frame.height
    and @group_of.size >= @frame.index_at(0, @frame.height)
  claim every index, group in @group_of { suits(group, @frame.square_at(@squares, index)) }
  // Only the first four groups have a chance of 0 or 1.
  claim @chance_of.size >= first_patch
    and @chance_of[dug_empty] == 0.0
    and @chance_of[dug_truffle] == 1.0
    and @chance_of[safe] == 0.0
    and @chance_of[certain] == 1.0
  claim every group in Int(ground)..@chance_of.size { 0.0 < @chance_of[group] < 1.0 }
  claim every group in @group_of { group < @sizes.size }
  claim @sizes.size == @chance_of.size
  // The running counts are never stale.
  claim @found == @group_of.count(group => group == dug_truffle or group == certain)
  claim @open == @group_of.count(group => group >= ground)
  claim every group in Int(ground)..@sizes.size {
    @sizes[group] == @group_of.count(other => other == group)
  }

// `groups` has a byte for each index of the frame.
internal simd fn Chances.of(board: Board, frame: Frame, groups: [u8]) -> Chances {
  proved require frame.fits(board) and groups.size >= frame.index_at(0, frame.height)
  proved require every index, group in groups {
    group <= ground and suits(group, frame.square_at(board.squares, index))
  }

  claim result.is_for(board) and result.frame == frame
  claim result.group_of.size == groups.size
    and every index, group in groups { result.group_of[index] == group }

  var words = List<u32>.filled(groups.size, 0), open = 0, found = 0
  for at, group in groups {
    invariant every index in 0..at { words[index] == groups[index] }
    invariant found == words.count(word => word == dug_truffle or word == certain)

    words[at] = group
    open += group >> 2
    found += group & 1
  }

  Chances {
    squares: proof_only(board.squares),
    frame,
    group_of: words,
    found,
    open,
    sizes: [0, 0, 0, 0, open, 0],
  }
}

// Moves an open cell to another group.
internal inline fn Chances.move(edit self, index: Int, group: u32) {
  require 0 <= index < @group_of.size, @group_of[index] >= ground, group >= safe
  claim @group_of == (old @group_of).with_item_at(index, group)

  @sizes[@group_of[index]] -= 1
  @group_of[index] = group
  if group >= ground {
    @sizes[group] += 1
  } else {
    (@open, @found) = (@open - 1, @found + (group & 1))
  }
}

// Moves all the ground to the safe cells or the certain finds.
internal simd fn Chances.settle_ground(edit self, settled: u32) {
  proved require settled == safe or settled == certain

  for edit group in @group_of {
    group = if group == ground { settled } else { group }
  }

  cells = replace(edit @sizes[ground], 0)
  (@open, @found) = (@open - cells, @found + if settled == certain { cells } else { 0 })
}

// Records the dig of a cell that has been settled as what it turns out to be.
internal inline fn Chances.dig(edit self, cell: Cell, square: Square) {
  proved require @frame.has(cell) and square is not :covered
  proved require @group_of.get(@frame.index_at(cell.x, cell.y)) is some(group)
    and group == group_of(square) + safe
  claim @is_after_dig(old self, cell, square)
  claim @group_of == (old @group_of).with_item_at(@frame.index_at(cell.x, cell.y), group_of(square))

  index = @frame.index_of(cell) catch _ { panic("the cell is on the board") }
  spec dug = @squares.with_item_at(cell.y * @frame.width + cell.x, square)

  @group_of[index] = group_of(square)
  @squares = proof_only(dug)
}

pub spec fn Chances.is_for(self, board: Board) -> Bool {
  @frame.fits(board) and @squares == board.squares
}

internal spec fn Chances.has_board_of(self, other: Chances) -> Bool {
  @frame == other.frame and @squares == other.squares
}

internal spec fn Chances.is_after_dig(self, before: Chances, cell: Cell, square: Square) -> Bool {
  at = cell.y * @frame.width + cell.x
  @frame == before.frame
    and 0 <= at < before.squares.size
    and @squares == before.squares.with_item_at(at, square)
}

// Makes room for a group's number.
internal inline fn Chances.add_group(edit self, group: u32) {
  prove every later in @sizes.size..=Int(group) { not @group_of.has(u32(later)) }
  @chance_of.grow_to(group + 1, 0.5)
  @sizes.grow_to(group + 1, 0)
}

// A group whose chance is 0 or 1 has to have its cells moved instead.
internal inline fn Chances.set_chance(edit self, group: u32, chance: F64) {
  require group >= ground, 0.0 < chance < 1.0

  @chance_of[group] = chance
}

// Returns the chance of a truffle in the cell, rounded to a float. It's 0 or 1 only if that's
// exact.
pub inline fn Chances.chance(self, cell: Cell) -> F64 fails OffBoard {
  claim succeeds == @frame.has(cell)
  claim if succeeds { @chance_at(cell) == result }

  @chance_of[@group_of[@frame.index_of(cell)]]
}

internal spec fn Chances.chance_at(self, cell: Cell) -> F64? {
  @chance_of.get(try @group_of.get(@frame.index_at(cell.x, cell.y)))
}

// Returns the covered cells that have a truffle in no layout, in reading order.
pub fn Chances.safe_cells(self) -> List<Cell> {
  claim @lists_exactly(result, 0.0)

  @cells_in(safe)
}

// Returns the covered cells that have a truffle in every layout, in reading order.
pub fn Chances.certain_finds(self) -> List<Cell> {
  claim @lists_exactly(result, 1.0)

  @cells_in(certain)
}

// Says that `cells` has all the covered cells with this chance, and no others, in reading order.
internal spec fn Chances.lists_exactly(self, cells: [Cell], chance: F64) -> Bool {
  in_reading_order(cells) and every cell: Cell { cells.has(cell) == @is_covered_with(cell, chance) }
}

spec fn Chances.is_covered_with(self, cell: Cell, chance: F64) -> Bool {
  @frame.has(cell)
    and @frame.square_of(@squares, cell.x, cell.y) is :covered
    and @chance_at(cell) == chance
}

simd fn Chances.cells_in(self, group: u32) -> List<Cell> {
  proved require group == safe or group == certain
  spec chance = if group == safe { 0.0 } else { 1.0 }
  claim @lists_exactly(result, chance)

  cells =
    find_all(@group_of[@frame.origin..][..@frame.height * @frame.stride], @frame.stride, group)

  cells
}
