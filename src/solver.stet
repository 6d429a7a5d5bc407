// Solves a board from the start.
import ./blame/blame { blame }
import ./board { Board }
import ./budget { Budget }
import ./engine { Engine }
import ./odds { Odds }
import ./parts { Impossible }

pub fn odds_of(board: Board, edit budget: Budget) -> Odds {
  claim if succeeds { result.is_for(board) }

  Odds.of(start(board, edit budget), edit budget)
}

// Returns an engine that's up to date, or fails with a report.
pub fn start(board: Board, edit budget: Budget) -> Engine {
  claim if succeeds { result.is_for(board) }

  var engine = Engine.of(board) catch Impossible(_) { fail blame(board, none, edit budget) }
  engine.refresh(edit budget) catch Impossible(_) { fail blame(board, engine.clash, edit budget) }

  engine
}
