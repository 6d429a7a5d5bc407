// A board that remembers its last refresh, so that the next one only redoes what a dig has changed.
import ./board { Board, Cell, OffBoard, Square }
import ./budget { Budget, OverBudget }
import ./chances { Chances }
import ./contradiction { Contradiction }
import ./engine { Engine }
import ./parts { Impossible }
import ./solver

// The engine has seen every dig. It's dropped if one is changed or undone, or if anything fails.
pub type Tracker { pub readonly board: Board, engine: Engine? = none }
  claim if @engine is some(engine) { engine.is_for(@board) }

pub fn Tracker.new(take board: Board) -> Tracker {
  claim result.board == old board

  Tracker { board }
}

// Records a dig, or changes or undoes one, as `Board.set` does. It counts nothing.
pub fn Tracker.set(edit self, cell: Cell, square: Square) fails OffBoard {
  claim succeeds == @board.has(cell)
  claim @board.truffles == old @board.truffles and @board.scent == old @board.scent
  claim if fails { @board == old @board }
  claim if succeeds {
    @board.squares == (old @board.squares).with_item_at(cell.y * @board.width + cell.x, square)
  }

  before = @board.get(cell)
  @board.set(cell, square)
  if square == before { return }
  if before is not :covered or not follows(edit @engine, cell, square) { @engine = none }
}

fn follows(edit kept: Engine?, cell: Cell, square: Square) -> Bool {
  edit engine = kept else return false
  engine.dig(cell, square) catch Impossible(_) { return false }
  true
}

// Returns the same chances that `solve` would for the board, or fails with the same report.
pub fn Tracker.refresh(edit self) -> Chances fails Contradiction {
  claim @board == old @board
  claim if succeeds { result.is_for(@board) }

  @refresh_within(Budget.unlimited().work) else panic("no run lasts long enough to use that up")
}

// The same as `refresh`, but it gives up and returns none after `max_work` units of work, as
// `solve_within` does. The refresh after that starts from nothing.
pub fn Tracker.refresh_within(edit self, max_work: Size) -> Chances? fails Contradiction {
  claim @board == old @board
  claim if succeeds and result is some(answer) { answer.is_for(@board) }

  @update(max_work)
  engine = try @engine
  engine.grid.chances
}

// It leaves no engine if it gives up or fails.
fn Tracker.update(edit self, max_work: Size) fails Contradiction {
  claim if fails { @engine is none }

  var budget = Budget { work: max_work }
  {
    if not @catches_up(edit budget) {
      @engine = none
      @engine = solver.start(@board, edit budget)
    }
  } catch OverBudget(_) {
    @engine = none
  }
}

// A report has to come from a fresh start, since this engine has settled cells by the total too.
fn Tracker.catches_up(edit self, edit budget: Budget) -> Bool fails OverBudget {
  edit engine = @engine else return false
  engine.refresh(edit budget) catch failure {
    match failure {
      OverBudget(over) => fail over
      else => return false
    }
  }

  true
}
