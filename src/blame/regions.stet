// Finds the part that a clash is in, from the clues as they were read for the report. It shares no
// code with the engine's gathering, whose part has to match this one.
import ../board { Cell }
import ./clues { Clues }
import ../parts { Part }

// `board_clues` has each clue's number on the whole board. A patch's group is its own number.
pub data Region { part: Part, board_clues: List<Int> }

// What has been given to a part so far. A clue's entry is its number in that part.
type Taken { clues: List<Int?>, cells: List<Bool> }

pub fn split(clues: Clues) -> List<Region> {
  var regions = List<Region>()
  var taken = Taken {
    clues: List.filled(clues.list.size, none),
    cells: List.filled(clues.statuses.size, false),
  }

  for first, clue in clues.list {
    if clue.open > 0 and taken.clues[first] is none { regions.push(grow(clues, first, edit taken)) }
  }

  regions
}

// Returns the region that has the clue in this cell.
pub fn around(clues: Clues, nose: Cell) -> Region {
  split(clues).first_where(region => region.board_clues.any(clue => clues.list[clue].cell == nose))
    else panic("the clue has open cells")
}

// Collects all that's linked to the first clue, breadth first, so the part's last clue is a far
// one.
fn grow(clues: Clues, first: Int, edit taken: Taken) -> Region {
  var board_clues: List<Int> = [first], part = Part {}
  var row = List<Int>(), visited = 0
  taken.clues[first] = 0
  while visited < board_clues.size {
    smelled = clues.cells_of.row(board_clues[visited])
    visited += 1
    for at, cell in smelled {
      if taken.cells[cell] or clues.statuses[cell] is not :open { continue }

      // The rest of this cell's patch must be among the cells that the same clue smells.
      noses = clues.clues_of.row(cell)
      var size = 0
      for other in smelled[at..] {
        if clues.clues_of.row(other) != noses { continue }
        taken.cells[other] = true
        size += 1
      }

      row.clear()
      for clue in noses {
        number = taken.clues[clue] else board_clues.size
        if number == board_clues.size { board_clues.push(clue) }
        taken.clues[clue] = number
        row.push(number)
      }

      part.add_patch(u32(part.patch_count()), size, row)
    }
  }

  part.needs = board_clues.map(clue => clues.list[clue].need)
  Region { part, board_clues }
}
