// Exact odds for every covered cell of a truffle hunt.

pub module

import ./src/board
import ./src/contradiction
import ./src/odds
import ./src/scent
import ./src/solver

pub type Radius = scent.Radius

pub type Board = board.Board
pub type Cell = board.Cell
pub type Square = board.Square
pub type OffBoard = board.OffBoard
pub type Scent = scent.Scent
pub type Offset = scent.Offset
pub type DrawingError = board.DrawingError
pub type Odds = odds.Odds
pub type Fraction = odds.Fraction
pub type Contradiction = contradiction.Contradiction

// Counts the layouts that fit the board. If none does, it fails with a report of why.
pub fn solve(puzzle: Board) -> Odds fails Contradiction { solver.solve(puzzle) }
