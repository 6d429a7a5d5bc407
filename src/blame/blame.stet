// Finds the clues to name, on a board whose clues are known to clash.
//
// The engine rewrites clues and forgets why a cell was settled, which is what makes it fast. So a
// report comes from going through the board's own clues again, in reading order.
import ../board { Board }
import ../budget { Budget, link_bytes }
import ./clash { Clash }
import ./clues { Clues }
import ../contradiction { Contradiction }
import ./dead_end { Search }
import ./recheck { Recheck }
import ./regions { Region }

// There's no `clash` if one clue at a time was enough to find it.
pub type Blame { clash: Clash?, stage: Stage }

// Reading the clues can't be cut short, so it's all paid for first.
type Stage = paying(links: Size, paid: Int) | narrowing(Box<Suspect>) | done(Contradiction)

// The part that the engine blames, as the board's own clues give it.
data Suspect { clues: Clues, region: Region, stage: SuspectStage }

// It's only rechecked if it's too tangled for the search.
type SuspectStage = searching(Search) | rechecking(Recheck)

pub fn Blame.new(board: Board, take clash: Clash?) -> Blame {
  Blame { clash, stage: :paying(links_in(board), 0) }
}

pub spec fn Blame.holds_only(self, report: Contradiction) -> Bool {
  @clash is none and @stage is :done(kept) and kept == report
}

// Once it has the report, it returns that again at no cost.
pub fn Blame.run(edit self, board: Board, edit budget: Budget) -> Contradiction {
  claim if succeeds { @holds_only(result) }

  loop {
    match edit @stage {
      :paying(links, paid) => {
        budget.in_batches(edit paid, links, link_bytes * links, extra: 0, (_, _) => {})
        @stage = read_clues(board, @clash)
      }
      :narrowing(suspect) => {
        clash = @clash else panic("only a part that clashes is narrowed down")
        @stage = :done(suspect.report(clash, edit budget))
      }
      :done(report) => {
        @clash = none
        return report
      }
    }
  }
}

fn read_clues(board: Board, clash: Clash?) -> Stage {
  clues = Clues.of(board) catch report { return :done(report) }
  nose = clash?.noses.first() else panic("the engine only finds clues that really clash")
  region = regions.around(clues, nose)
  :narrowing(Box.of(Suspect { stage: :searching(Search.new(region.part)), clues, region }))
}

fn Suspect.report(edit self, clash: Clash, edit budget: Budget) -> Contradiction {
  if edit @stage is :searching(search) {
    match search.run(@region.part, edit budget) {
      :narrowed(unmet) => return @clues.blame(unmet.map(clue => @region.board_clues[clue]))
      :no_clash => panic("the engine only finds clues that really clash")
      :too_tangled => {}
    }
  }

  if not @confirms(clash, edit budget) { panic("the engine only finds clues that really clash") }
  @clues.blame(@region.board_clues)
}

// The engine's part has to be the one that the board's own clues give, and to have no layouts.
fn Suspect.confirms(edit self, clash: Clash, edit budget: Budget) -> Bool {
  loop {
    match edit @stage {
      :searching(_) => {
        noses = @region.board_clues.map(clue => @clues.list[clue].cell)
        if not clash.is_about(@region.part, noses) { return false }
        swept = clash.swept else return true
        @stage = :rechecking(Recheck.new(swept.piece, swept.joins))
      }
      :rechecking(recheck) => return recheck.run(edit budget)
    }
  }
}

// Adds up the covered cells that each clue smells.
fn links_in(board: Board) -> Size {
  var links = 0
  for index, square in board.squares {
    if square.clue() is none { continue }
    board.each_smelled(index, other => { links += Int(board.squares[other] is :covered) })
  }

  links
}
