// A board that remembers its last refresh, so that the next one only redoes what a dig has changed.
import ./board { Board, Cell, OffBoard, Square }
import ./budget { Budget, OverBudget }
import ./chances { Chances }
import ./contradiction { Contradiction }
import ./solver { Solver }

// The solver has seen every dig. It starts again if one is changed or undone, or if anything fails.
pub type Tracker { pub readonly board: Board, solver: Solver = Solver.new() }
  claim @solver.is_for(@board)

pub fn Tracker.new(take board: Board) -> Tracker {
  claim result.board == old board

  Tracker { board }
}

// Records a dig, or changes or undoes one, as `Board.set` does. It counts nothing.
pub fn Tracker.set(edit self, cell: Cell, square: Square) fails OffBoard {
  claim succeeds == @board.has(cell)
  claim @board.truffles == old @board.truffles and @board.scent == old @board.scent
  claim if fails { @board == old @board }
  claim if succeeds {
    @board.squares == (old @board.squares).with_item_at(cell.y * @board.width + cell.x, square)
  }

  before = @board.get(cell)
  @board.set(cell, square)
  if square == before { return }
  if before is :covered { @solver.dig(cell, square) } else { @solver = Solver.new() }
}

// Returns the same chances that `solve` would for the board, or fails with the same report.
pub fn Tracker.refresh(edit self) -> Chances fails Contradiction {
  claim @board == old @board
  claim if succeeds { result.is_for(@board) }

  @refresh_within(Budget.unlimited().work) else panic("no run lasts long enough to use that up")
}

// The same as `refresh`, but it gives up and returns none after `max_work` units of work, as
// `solve_within` does. The refresh after that starts from nothing.
pub fn Tracker.refresh_within(edit self, max_work: Size) -> Chances? fails Contradiction {
  claim @board == old @board
  claim if succeeds and result is some(answer) { answer.is_for(@board) }

  var budget = Budget { work: max_work }
  @solver.run(@board, edit budget) catch failure {
    @solver = Solver.new()
    match failure {
      OverBudget(_) => return none
      Contradiction(report) => fail report
    }
  }

  engine = try @solver.engine
  engine.grid.chances
}
