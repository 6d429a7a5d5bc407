// Finds the clues to name, on a board whose clues are known to clash.
//
// The engine rewrites clues and forgets why a cell was settled, which is what makes it fast. So a
// report comes from going through the board's own clues again, in reading order.
import ../board { Board, Cell }
import ../budget { Budget }
import ./clues { Clues }
import ../contradiction { Contradiction }
import ./dead_end
import ./regions

// If it took a sweep to find the clash, `nose` has one of the clues of the part that was swept.
pub fn blame(board: Board, nose: Cell?, edit budget: Budget) -> Contradiction {
  budget.spend_on_links(links_in(board))
  clues = Clues.of(board) catch report { return report }
  region = regions.around(clues, nose else panic("the engine only finds clues that really clash"))
  unmet = dead_end.find(region.part, edit budget)
    else panic("the engine only finds clues that really clash")
  clues.blame(unmet.map(clue => region.board_clues[clue]))
}

// Adds up the covered cells that each clue smells.
fn links_in(board: Board) -> Size {
  var links = 0
  for index, square in board.squares {
    if square.clue() is none { continue }
    board.each_smelled(index, other => { links += Int(board.squares[other] is :covered) })
  }

  links
}
