// Exact odds for every covered cell of a truffle hunt.

pub module

import ./src/board
import ./src/budget { Budget, OverBudget, endless }
import ./src/chances
import ./src/contradiction
import ./src/odds
import ./src/scent
import ./src/solver
import ./src/tracker

pub type Board = board.Board
pub type Cell = board.Cell
pub type Square = board.Square
pub type OffBoard = board.OffBoard
pub type DrawingError = board.DrawingError
pub type Scent = scent.Scent
pub type Offset = scent.Offset
pub type Radius = scent.Radius
pub type Odds = odds.Odds
pub type Fraction = odds.Fraction
pub type Tracker = tracker.Tracker
pub type Progress = tracker.Progress
pub type Known = tracker.Known
pub type Chances = chances.Chances
pub type Contradiction = contradiction.Contradiction

// Counts the layouts that fit the board. If none does, it fails with a report of why. A very
// tangled board can need more time and memory than there is, so see `solve_within` too.
pub fn solve(puzzle: Board) -> Odds fails Contradiction {
  claim if succeeds { result.is_for(puzzle) }

  solve_within(puzzle, endless) else panic("no run lasts long enough to use that up")
}

// The same as `solve`, but it gives up and returns none after `max_work` units of work. A unit
// takes a few nanoseconds, and up to a byte or two of memory. Reading the clues isn't charged for,
// and nor is the one large factor that all the counts of the untouched ground share. The same board
// and limit always have the same outcome.
pub fn solve_within(puzzle: Board, max_work: Size) -> Odds? fails Contradiction {
  claim if succeeds and result is some(answer) { answer.is_for(puzzle) }

  var budget = Budget.limited(max_work)
  found = solver.odds_of(puzzle, edit budget) catch OverBudget(_) { return none }
  found
}
