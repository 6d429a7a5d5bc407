// Many short lists, stored end to end in one allocation.

// Row i runs from starts[i] to starts[i + 1].
pub type Rows<T: Plain> { starts: List<Int>, items: List<T> }

pub fn Rows.new() -> Rows<T> { Rows { starts: [0], items: [] } }

pub fn Rows.count(self) -> Int { @starts.size - 1 }

pub fn Rows.row(self, at: Int) -> [T] { @items[@starts[at]..@starts[at + 1]] }

pub spec fn Rows.row_or_empty(self, at: Int) -> [T] {
  is_row = 0 <= at < @starts.size - 1 and 0 <= @starts[at] <= @starts[at + 1] <= @items.size
  if is_row { @items[@starts[at]..@starts[at + 1]] } else { [] }
}

pub spec fn Rows.is_whole(self) -> Bool {
  @starts.last() == @items.size and every start in @starts { 0 <= start <= @items.size }
}

pub fn Rows.clear(edit self) {
  @starts.truncate(1)
  @items.clear()
}

pub fn Rows.push(edit self, row: [T]) {
  claim if (old self).is_whole() {
    @is_whole() and @starts.size == old @starts.size + 1 and every at in 0..@starts.size - 1 {
      @row_or_empty(at) == if at == @starts.size - 2 { row } else { (old self).row_or_empty(at) }
    }
  }

  @items.extend(row)
  @starts.push(@items.size)
}

// A row can also be built an item at a time, from the items of earlier ones.
pub inline fn Rows.add(edit self, item: T) { @items.push(item) }

pub inline fn Rows.end_row(edit self) { @starts.push(@items.size) }

// Returns where a row starts and ends among all the items.
pub inline fn Rows.bounds(self, at: Int) -> (Int, Int) { (@starts[at], @starts[at + 1]) }

pub inline fn Rows.item(self, at: Int) -> T { @items[at] }

// Returns a row for each item below `item_count`, which lists the rows that have it, in order.
pub fn transposed(rows: Rows<Int>, item_count: Size) -> Rows<Int> {
  // Each start begins at the end of its row, and moves back as the row is filled.
  var starts = List.filled(item_count + 1, 0), items = List.filled(rows.items.size, 0)
  for item in rows.items { starts[item] += 1 }
  for item in 0..item_count { starts[item + 1] += starts[item] }
  for at in reverse 0..rows.count() {
    for item in rows.row(at) {
      starts[item] -= 1
      items[starts[item]] = at
    }
  }

  Rows { starts, items }
}
