// Every cell's chance of a truffle, as a float.
import masks
import ./board { Cell, OffBoard, Square }

// Cells that are alike share a group, and so a chance. These are the groups that are always there,
// and each patch gets one after them. Of the first four, the odd ones hold truffles.
internal const dug_empty: u32 = 0
internal const dug_truffle: u32 = 1
internal const safe: u32 = 2
internal const certain: u32 = 3
internal const ground: u32 = 4  // No clue smells these.
internal const loose: u32 = 5  // These are waiting for a patch, and are never in a finished answer.
internal const first_patch: u32 = 6

// A covered cell is in the ground until a clue is found to smell it.
internal inline fn group_of(square: Square) -> u32 {
  match square {
    :covered => ground
    :empty(_) => dug_empty
    :truffle(_) => dug_truffle
  }
}

// The cells go row by row, inside a margin that's wide enough for a scent to run off the board. The
// margin counts as dug and empty. Only the first four groups have a chance of 0 or 1.
pub type Chances {
  internal width: Size,
  internal height: Size,
  internal stride: Size,
  internal origin: Size,
  internal group_of: List<u32>,
  internal chance_of: List<F64> = [0.0, 1.0, 0.0, 1.0, 0.5, 0.5],
}

// Every cell starts out dug and empty.
internal fn Chances.new(width: Size, height: Size, margin_x: Size, margin_y: Size) -> Chances {
  stride = width + margin_x
  origin = margin_y * stride + margin_x
  Chances { width, height, stride, origin, group_of: List.filled(height * stride + 2 * origin, 0) }
}

internal inline fn Chances.index_of(self, cell: Cell) -> Int fails OffBoard {
  if not (0 <= cell.x < @width and 0 <= cell.y < @height) { fail OffBoard { cell } }
  @origin + cell.y * @stride + cell.x
}

// Returns the chance of a truffle in the cell, rounded to a float. It's 0 or 1 only if that's
// exact.
pub inline fn Chances.chance(self, cell: Cell) -> F64 fails OffBoard {
  @chance_of[@group_of[@index_of(cell)]]
}

// Returns the covered cells that have a truffle in no layout, in reading order.
pub fn Chances.safe_cells(self) -> List<Cell> { @cells_in(safe) }

// Returns the covered cells that have a truffle in every layout, in reading order.
pub fn Chances.certain_finds(self) -> List<Cell> { @cells_in(certain) }

simd fn Chances.cells_in(self, group: u32) -> List<Cell> {
  var cells = List<Cell>(), y = 0, row_start = 0
  each_equal(@group_of[@origin..][..@height * @stride], group, index => {
    while index - row_start >= @stride { (y, row_start) = (y + 1, row_start + @stride) }
    cells.push(Cell { x: index - row_start, y })
  })

  cells
}

inline fn each_equal(groups: [u32], group: u32, visit: fn(Int)) {
  var at: Size = 0
  while at + 64 <= groups.size {
    block = groups[at..at + 64]
    var found = masks.bitmask_x64(lane => block[lane] == group)
    while found != 0 {
      visit(at + masks.first_set_bit(found))
      found = masks.clear_first_set_bit(found)
    }

    at += 64
  }

  for index in at..groups.size {
    if groups[index] == group { visit(index) }
  }
}
