// Finds the clues to name, on a board whose clues are known to clash.
//
// The engine rewrites clues and forgets why a cell was settled, which is what makes it fast. So a
// report comes from going through the board's own clues again, in reading order.
import ../board { Board }
import ../budget { Budget }
import ./clues { Clues }
import ../contradiction { Contradiction }
import ./dead_end
import ./regions

pub fn blame(board: Board, edit budget: Budget) -> Contradiction {
  clues = Clues.of(board) catch report { return report }
  for region in regions.split(clues) {
    if dead_end.find(region.part, edit budget) is some(unmet) {
      return clues.blame(unmet.map(clue => region.board_clues[clue]))
    }
  }

  panic("the engine only finds clues that really clash")
}
