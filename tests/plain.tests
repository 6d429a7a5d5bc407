// The plain version. It tries every way to fill the covered cells, and shares no code with the
// solver.
import truffles { Board, Cell }

pub fn cells_of(board: Board) -> List<Cell> {
  List.filled_by(board.squares.size, at => Cell { x: at % board.width, y: at / board.width })
}

// A layout says whether each cell has a truffle, in reading order.
pub fn smelled(board: Board, layout: [Bool], nose: Cell) -> Size {
  board.scent.offsets.count(offset => {
    (x, y) = (nose.x + offset.dx, nose.y + offset.dy)
    0 <= x < board.width and 0 <= y < board.height and layout[y * board.width + x]
  })
}

// Returns the layouts, with any number of truffles, in which the clues in these cells are true.
pub fn layouts_that_fit(board: Board, noses: [Cell]) -> List<List<Bool>> {
  covered = List.filled_by(board.squares.size, at => at).filter(at => board.squares[at] is :covered)
  var layout = board.squares.map(square => square is :truffle(_)), found = List<List<Bool>>()
  for bits in 0..1 << covered.size {
    for bit, at in covered { layout[at] = (bits >> bit) & 1 == 1 }
    fits = noses.all(nose => match board.squares[nose.y * board.width + nose.x] {
      :empty(some(clue)) | :truffle(some(clue)) => smelled(board, layout, nose) == clue
      else => true
    })

    if fits { found.push(layout) }
  }

  found
}

pub fn truffles_in(layout: [Bool]) -> Int { layout.count(has_truffle => has_truffle) }
