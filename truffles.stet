// Exact odds for every covered cell of a truffle hunt.

pub module

import ./src/board
import ./src/scent

pub type Radius = scent.Radius

pub type Board = board.Board
pub type Cell = board.Cell
pub type Square = board.Square
pub type OffBoard = board.OffBoard
pub type Scent = scent.Scent
pub type Offset = scent.Offset
pub type DrawingError = board.DrawingError
