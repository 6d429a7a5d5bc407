// A board that remembers its last refresh, so that the next one only redoes what a dig has changed.
import ./board { Board, Cell, OffBoard, Square }
import ./budget { Budget, OverBudget, endless }
import ./chances { Chances }
import ./contradiction { Contradiction }
import ./scan { in_reading_order }
import ./solver { Solver }

// The solver has seen every dig, and starts again if one is changed or undone.
pub type Tracker {
  pub readonly board: Board,
  solver: Solver = Solver.new(),
  spent: Int = 0,            // This is the work since the last answer or report.
  keeps_work: Bool = false,  // Once `advance` sets this, a refresh that gives up loses nothing.
}
  claim @solver.is_for(@board)
  // Only abandoning the count stops a tracker from keeping its work.
  claim every pub method except [abandon] {
    if old @keeps_work { @keeps_work }
  }

pub type Progress = finished(Chances) | unfinished(Known)

// The covered cells that have been settled so far, in reading order, if the clues are all true.
// `work` is what the count has spent so far.
pub data Known { safe_cells: List<Cell>, certain_finds: List<Cell>, work: Int }

pub fn Tracker.new(take board: Board) -> Tracker {
  claim result.board == old board

  Tracker { board }
}

// Records a dig, or changes or undoes one, as `Board.set` does. It counts nothing.
pub fn Tracker.set(edit self, cell: Cell, square: Square) fails OffBoard {
  claim succeeds == @board.has(cell)
  claim @board.truffles == old @board.truffles and @board.scent == old @board.scent
  claim if fails { @board == old @board }
  claim if succeeds {
    @board.squares == (old @board.squares).with_item_at(cell.y * @board.width + cell.x, square)
  }

  before = @board.get(cell)
  @board.set(cell, square)
  if square == before { return }
  if before is :covered { @solver.dig(cell, square) } else { (@solver, @spent) = (Solver.new(), 0) }
}

// Changes the total, as `Board.set_total` does. It counts nothing, and keeps the work on every
// part.
pub fn Tracker.set_total(edit self, truffles: Size) {
  claim @board.is_with_total(old @board, truffles)
  claim if truffles == old @board.truffles { identical(self, old self) }

  if truffles == @board.truffles { return }
  @board.set_total(truffles)
  @solver.set_total(truffles)
}

// Returns the same chances that `solve` would for the board, or fails with the same report.
pub fn Tracker.refresh(edit self) -> Chances fails Contradiction {
  claim @board == old @board
  claim if fails Contradiction(report) and report is :clues(_) { @solver.keeps_nothing_but(report) }
  claim if succeeds { result.is_for(@board) }

  @refresh_within(endless) else panic("no run lasts long enough to use that up")
}

// The same as `refresh`, but it gives up and returns none after `max_work` units of work, as
// `solve_within` does. The refresh after that starts from nothing, unless `advance` has been
// called since the count was last abandoned.
pub fn Tracker.refresh_within(edit self, max_work: Size) -> Chances? fails Contradiction {
  claim @board == old @board
  claim if fails Contradiction(report) and report is :clues(_) { @solver.keeps_nothing_but(report) }
  claim if succeeds and result is some(answer) { answer.is_for(@board) }
  claim if old @keeps_work { Tracker.abandon never called }

  var budget = Budget.limited(max_work)
  is_done = @run(edit budget) catch report {
    if not @keeps_work and report is :clues(_) { @abandon() }
    fail report
  }

  if is_done { return @chances() }
  if not @keeps_work { @abandon() }
  none
}

// Carries the count on until it has spent `allowance` units of work, so any allowance above zero
// makes headway. The last step overruns it, usually by a few thousand units, but by hundreds of
// millions on a large board with huge parts. The count ends with the same chances or report that
// `refresh` would give.
pub fn Tracker.advance(edit self, allowance: Size) -> Progress fails Contradiction {
  claim @board == old @board
  claim if fails Contradiction(report) and report is :clues(_) { @solver.keeps_nothing_but(report) }
  claim @keeps_work
  claim if succeeds and result is :finished(answer) { answer.is_for(@board) }
  claim if succeeds and result is :unfinished(known) {
    are_covered_in_order(known.safe_cells, @board)
      and are_covered_in_order(known.certain_finds, @board)
      and every cell in known.safe_cells { not known.certain_finds.has(cell) }
  }

  @keeps_work = true
  var budget = Budget.sliced(allowance)
  if @run(edit budget) { return :finished(@chances()) }
  var known = Known { safe_cells: [], certain_finds: [], work: @spent }
  if @solver.engine is some(engine) { (known.safe_cells, known.certain_finds) = engine.lists() }

  :unfinished(known)
}

spec fn are_covered_in_order(cells: [Cell], board: Board) -> Bool {
  in_reading_order(cells) and every cell in cells {
    board.has(cell) and board.squares.get(cell.y * board.width + cell.x) is some(:covered)
  }
}

// Frees all that has been counted, and keeps the board.
pub fn Tracker.abandon(edit self) {
  claim @board == old @board
  claim identical(self, Tracker.new(old @board))

  (@solver, @spent, @keeps_work) = (Solver.new(), 0, false)
}

// Returns false if the budget runs out.
fn Tracker.run(edit self, edit budget: Budget) -> Bool fails Contradiction {
  claim @board == old @board
  claim if fails Contradiction(report) and report is :clues(_) { @solver.keeps_nothing_but(report) }

  // Every budget's slice counts down, and unlike its limit, that covers every pass.
  (slice, before) = (budget.slice, replace(edit @spent, 0))
  @solver.run(@board, edit budget) catch OverBudget(_) {
    @spent = before + (slice - budget.slice)
    return false
  }

  true
}

inline fn Tracker.chances(self) -> Chances {
  engine = @solver.engine else panic("a run that succeeds leaves an engine")
  engine.answer()
}
