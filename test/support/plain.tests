// The plain version. It tries every way to fill the covered cells, and shares no code with the
// solver.
import big { Nat }
import truffles { Board, Cell }

pub fn cells_of(board: Board) -> List<Cell> {
  List.filled_by(board.squares.size, at => Cell { x: at % board.width, y: at / board.width })
}

// A layout says whether each cell has a truffle, in reading order.
pub fn smelled(board: Board, layout: [Bool], nose: Cell) -> Size {
  board.scent.offsets.count(offset => {
    (x, y) = (nose.x + offset.dx, nose.y + offset.dy)
    0 <= x < board.width and 0 <= y < board.height and layout[y * board.width + x]
  })
}

// Returns the layouts, with any number of truffles, in which the clues in these cells are true.
pub fn layouts_that_fit(board: Board, noses: [Cell]) -> List<List<Bool>> {
  covered = List.filled_by(board.squares.size, at => at).filter(at => board.squares[at] is :covered)
  var layout = board.squares.map(square => square is :truffle(_)), found = List<List<Bool>>()
  for bits in 0..1 << covered.size {
    for bit, at in covered { layout[at] = (bits >> bit) & 1 == 1 }
    fits = noses.all(nose => match board.squares[nose.y * board.width + nose.x] {
      :empty(some(clue)) | :truffle(some(clue)) => smelled(board, layout, nose) == clue
      else => true
    })

    if fits { found.push(layout) }
  }

  found
}

pub fn truffles_in(layout: [Bool]) -> Int { layout.count(has_truffle => has_truffle) }

// A second plain version, for boards with too many layouts to list. It goes cell by cell in reading
// order, and keeps a count for each list of what the total and the clues still need.
pub fn count_layouts(board: Board) -> Nat {
  var noses = List<Cell>(), needs: List<Int> = [board.truffles]
  for at, cell in cells_of(board) {
    if board.squares[at] is :empty(some(clue)) | :truffle(some(clue)) {
      noses.push(cell)
      needs.push(clue)
    }
  }

  var counts = Map.of_pairs([(needs, Nat.from_u64(1))])
  for at, square in board.squares {
    here = tallies(board, noses, List.filled_by(board.squares.size, other => other == at))
    later = tallies(board, noses, List.filled_by(board.squares.size, other => other > at))
    var next = Map<List<Int>, Nat>()
    for before, count in counts {
      for placed in Int(square is :truffle(_))..=Int(square is not :empty(_)) {
        after = List.filled_by(before.size, k => before[k] - placed * here[k])
        if List.filled_by(after.size, k => 0 <= after[k] <= later[k]).has(false) { continue }
        edit sum = next.get_or_insert(after, Nat.zero())
        sum = sum.add(count)
      }
    }

    counts = next
  }

  counts.get(List.filled(needs.size, 0)) else Nat.zero()
}

// Goes the same way, but lists the totals for which the clues in these cells can all be true.
pub fn totals_that_fit(board: Board, noses: [Cell]) -> List<Int> {
  clues = noses.map(nose => Int(board.get(nose).clue() else panic("each nose has a clue")))
  var sums = Set.of([List.filled(1 + noses.size, 0)])
  for at, square in board.squares {
    here = tallies(board, noses, List.filled_by(board.squares.size, other => other == at))
    later = tallies(board, noses, List.filled_by(board.squares.size, other => other > at))
    var next = Set<List<Int>>()
    for before in sums {
      for placed in Int(square is :truffle(_))..=Int(square is not :empty(_)) {
        after = List.filled_by(before.size, k => before[k] + placed * here[k])
        if every k, clue in clues { 0 <= clue - after[k + 1] <= later[k + 1] } { next.add(after) }
      }
    }

    sums = next
  }

  sums.keys().map(sum => sum[0])
}

// Returns how many truffles the layout has, and then how many each nose smells.
fn tallies(board: Board, noses: [Cell], layout: [Bool]) -> List<Int> {
  [truffles_in(layout)] + noses.map(nose => Int(smelled(board, layout, nose)))
}

// Returns the safe cells and the certain finds that follow from one clue at a time.
pub fn settled_by_one_clue(board: Board) -> (List<Cell>, List<Cell>) {
  cells = cells_of(board)
  var full = board.squares.map(square => square is :truffle(_))
  var open = board.squares.map(square => square is :covered), has_changed = true
  while replace(edit has_changed, false) {
    for at, nose in cells {
      need = (board.squares[at].clue() else continue) - smelled(board, full, nose)
      room = smelled(board, open, nose)
      if room == 0 or (need != 0 and need != room) { continue }
      has_changed = true
      for offset in board.scent.offsets {
        cell = Cell { x: nose.x + offset.dx, y: nose.y + offset.dy }
        index = cell.y * board.width + cell.x
        if board.has(cell) and open[index] { (open[index], full[index]) = (false, need > 0) }
      }
    }
  }

  settled = List
    .filled_by(cells.size, at => at)
    .filter(at => board.squares[at] is :covered and not open[at])
  (
    settled.filter(at => not full[at]).map(at => cells[at]),
    settled.filter(at => full[at]).map(at => cells[at]),
  )
}
