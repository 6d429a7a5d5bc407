// Splits the unsettled clues into parts that share no open cell, and so can be counted apart.
import ./clues { Clues }
import ./rows { Rows }

// A patch is a set of open cells that the same clues smell. The clues can't tell those cells apart,
// so all that matters is how many truffles the patch has. A part numbers its clues and its patches
// from 0.
pub data Part {
  board_clues: List<Int>,  // This is each clue's number on the whole board.
  needs: List<Int>,        // This is how many truffles each clue needs.
  cells_of: Rows,          // These are the cells of each patch.
  clues_of: Rows,          // These are the clues that smell each patch.
}

pub fn Part.patch_count(self) -> Int { @cells_of.count() }

pub fn Part.patch_size(self, patch: Int) -> Int { @cells_of.row(patch).size }

// Returns how many open cells each clue smells.
pub fn Part.clue_sizes(self) -> List<Int> {
  var sizes = List.filled(@needs.size, 0)
  for patch in 0..@patch_count() {
    for clue in @clues_of.row(patch) { sizes[clue] += @patch_size(patch) }
  }

  sizes
}

// What has been given to a part so far. A clue's entry is its number in that part.
type Taken { clues: List<Int?>, cells: List<Bool> }

pub fn split(clues: Clues) -> List<Part> {
  var parts = List<Part>()
  var taken = Taken {
    clues: List.filled(clues.list.size, none),
    cells: List.filled(clues.statuses.size, false),
  }

  for first, clue in clues.list {
    if clue.open > 0 and taken.clues[first] is none { parts.push(grow(clues, first, edit taken)) }
  }

  parts
}

// Collects all that's linked to the first clue, breadth first, so the part's last clue is a far
// one.
fn grow(clues: Clues, first: Int, edit taken: Taken) -> Part {
  var board_clues: List<Int> = [first], cells_of = Rows.new(), clues_of = Rows.new()
  var row = List<Int>(), visited = 0
  taken.clues[first] = 0
  while visited < board_clues.size {
    smelled = clues.cells_of.row(board_clues[visited])
    visited += 1
    for at, cell in smelled {
      if taken.cells[cell] or clues.statuses[cell] is not :open { continue }

      // The rest of this cell's patch must be among the cells that the same clue smells.
      noses = clues.clues_of.row(cell)
      row.clear()
      for other in smelled[at..] {
        if clues.clues_of.row(other) != noses { continue }
        taken.cells[other] = true
        row.push(other)
      }

      cells_of.push(row)
      row.clear()
      for clue in noses {
        number = taken.clues[clue] else board_clues.size
        if number == board_clues.size { board_clues.push(clue) }
        taken.clues[clue] = number
        row.push(number)
      }

      clues_of.push(row)
    }
  }

  needs = board_clues.map(clue => clues.list[clue].need)
  Part { board_clues, needs, cells_of, clues_of }
}
