// Finds the clues to name, on a board whose clues are known to clash.
//
// The engine rewrites clues and forgets why a cell was settled, which is what makes it fast. So a
// report comes from going through the board's own clues again, in reading order.
import ../board { Board, Cell }
import ../budget { Budget, link_work }
import ./clues { Clues }
import ../contradiction { Contradiction }
import ./dead_end { Search }
import ./regions { Region }

// If it took a sweep to find the clash, `nose` has one of the clues of the part that was swept.
pub type Blame { nose: Cell?, stage: Stage }

// Reading the clues can't be cut short, so it's all paid for first.
type Stage = paying(links: Size, paid: Int) | narrowing(Box<Suspect>) | done(Contradiction)

data Suspect { clues: Clues, region: Region, search: Search }

pub fn Blame.new(board: Board, nose: Cell?) -> Blame {
  Blame { nose, stage: :paying(links_in(board), 0) }
}

// Holds a report that needs no tracing.
pub fn Blame.of(take report: Contradiction) -> Blame { Blame { nose: none, stage: :done(report) } }

// Once it has the report, it returns that again at no cost.
pub fn Blame.run(edit self, board: Board, edit budget: Budget) -> Contradiction {
  loop {
    match edit @stage {
      :paying(links, paid) => {
        while budget.next_batch(edit paid, links, link_work * links) is not none {}
        @stage = read_clues(board, @nose)
      }
      :narrowing(suspect) => @stage = :done(suspect.report(edit budget))
      :done(report) => return report
    }
  }
}

fn read_clues(board: Board, nose: Cell?) -> Stage {
  clues = Clues.of(board) catch report { return :done(report) }
  region = regions.around(clues, nose else panic("the engine only finds clues that really clash"))
  :narrowing(Box.of(Suspect { search: Search.new(region.part), clues, region }))
}

fn Suspect.report(edit self, edit budget: Budget) -> Contradiction {
  unmet = @search.run(@region.part, edit budget)
    else panic("the engine only finds clues that really clash")
  @clues.blame(unmet.map(clue => @region.board_clues[clue]))
}

// Adds up the covered cells that each clue smells.
fn links_in(board: Board) -> Size {
  var links = 0
  for index, square in board.squares {
    if square.clue() is none { continue }
    board.each_smelled(index, other => { links += Int(board.squares[other] is :covered) })
  }

  links
}
