// Takes a board to its answer or its report.
import ./blame/blame { Blame }
import ./board { Board, Cell, Square }
import ./budget { Budget, OverBudget }
import ./contradiction { Contradiction }
import ./engine { Engine }
import ./odds { Odds }
import ./parts { Impossible }

pub fn odds_of(board: Board, edit budget: Budget) -> Odds {
  claim if succeeds { result.is_for(board) }

  var solver = Solver.new()
  solver.run(board, edit budget)
  Odds.of(take solver.engine else panic("a run that succeeds leaves an engine"), edit budget)
}

// Once the clues are known to clash, it has a `blame` in place of its engine.
pub type Solver { pub readonly engine: Engine? = none, blame: Blame? = none }
  claim @engine is none or @blame is none

pub spec fn Solver.keeps_nothing_but(self, report: Contradiction) -> Bool {
  @engine is none and if @blame is some(blame) { blame.holds_only(report) } else { true }
}

pub spec fn Solver.is_for(self, board: Board) -> Bool {
  if @engine is some(engine) { engine.is_for(board) } else { true }
}

pub fn Solver.new() -> Solver {
  claim result.engine is none

  Solver {}
}

// Records the dig of a cell that was covered.
pub fn Solver.dig(edit self, cell: Cell, square: Square) {
  claim if Engine.dig failed { @engine is none }

  @blame = none
  edit engine = @engine else return
  engine.dig(cell, square) catch Impossible(_) { @engine = none }
}

// Clues that clash do so whatever the total is, so a `blame` carries on.
pub fn Solver.set_total(edit self, truffles: Size) {
  if edit @engine is some(engine) { engine.set_total(truffles) }
}

// Leaves an engine that's up to date, or fails with a report. If it runs out of budget, the next
// run carries on.
pub fn Solver.run(edit self, board: Board, edit budget: Budget) fails Contradiction | OverBudget {
  claim if (old self).is_for(board) { @is_for(board) }
  claim if succeeds { @engine is not none }
  claim if fails Contradiction(report) and report is :clues(_) { @keeps_nothing_but(report) }

  // This holds even if the budget runs out before the report is ready.
  claim after Engine.refresh failed Impossible(_) { Solver.drop_engine called }

  loop {
    if edit @blame is some(blame) { fail blame.run(board, edit budget) }
    if @engine is none { @start(board) }
    edit engine = @engine else continue
    engine.refresh(edit budget) catch Impossible(_) {
      // After a dig, only a fresh start finds the same clash first.
      blame: Blame? = if engine.has_digs { none } else { Blame.new(board, engine.clash) }
      @drop_engine(blame)
      continue
    }

    return
  }
}

// This and `start` are kept apart, or every run would make room for a second engine.
fn Solver.drop_engine(edit self, take blame: Blame?) { (@engine, @blame) = (none, blame) }

fn Solver.start(edit self, board: Board) {
  proved require @engine is none and @blame is none
  claim if (old self).is_for(board) { @is_for(board) }

  @engine = Engine.of(board) catch Impossible(_) {
    @blame = Blame.new(board, none)
    return
  }
}
