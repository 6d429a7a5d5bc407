// Finds the cells of one group, 64 at a time.
import masks
import ./board { Cell }

// The groups go row by row, with `stride` in each.
pub inline fn find_all(groups: [u32], stride: Size, group: u32) -> List<Cell> {
  claim lists_up_to(result, groups, stride, group, groups.size)

  var found = Found {}, at: Size = 0
  while at + 64 <= groups.size {
    invariant found.is_up_to(groups, stride, group, at)

    block = groups[at..at + 64]
    var bits = masks.bitmask_x64(lane => block[lane] == group)
    spec var from = 0
    while bits != 0 {
      invariant 0 <= from <= 64 and found.is_up_to(groups, stride, group, at + from)
      invariant every lane in 0..64 {
        has_bit(bits, lane) == (lane >= from and groups[at + lane] == group)
      }

      lane = masks.first_set_bit(bits)

      found.add(groups, stride, group, at + lane)
      bits = masks.clear_first_set_bit(bits)
      spec from = lane + 1
    }

    at += 64
  }

  for index in at..groups.size {
    if groups[index] == group { found.add(groups, stride, group, index) }
  }

  found.cells
}

// The last cell that was found is in row `y`.
data Found { cells: List<Cell> = [], y: Int = 0, row_start: Int = 0 }

inline fn Found.add(edit self, groups: [u32], stride: Size, group: u32, index: Int) {
  proved require @is_up_to(groups, stride, group, index) and groups.get(index) == group
  claim @is_up_to(groups, stride, group, index + 1)

  while index - @row_start >= stride {
    invariant @row_start == @y * stride <= index and @y >= old @y

    (@y, @row_start) = (@y + 1, @row_start + stride)
  }

  @cells.push(Cell { x: index - @row_start, y: @y })
}

spec fn lists_up_to(cells: [Cell], groups: [u32], stride: Int, group: u32, end: Int) -> Bool {
  in_reading_order(cells) and every cell: Cell {
    cells.has(cell)
      == (0 <= cell.x < stride
        and cell.y >= 0
        and cell.y * stride + cell.x < end
        and groups.get(cell.y * stride + cell.x) == group)
  }
}

spec fn Found.is_up_to(self, groups: [u32], stride: Int, group: u32, end: Int) -> Bool {
  lists_up_to(@cells, groups, stride, group, end)
    and @y >= 0
    and @row_start == @y * stride <= end
    and (@cells.size == 0
      or (@cells[@cells.size - 1].y == @y and @row_start + @cells[@cells.size - 1].x < end))
}

pub spec fn in_reading_order(cells: [Cell]) -> Bool {
  every at in 1..cells.size {
    cells[at - 1].y < cells[at].y
      or (cells[at - 1].y == cells[at].y and cells[at - 1].x < cells[at].x)
  }
}
