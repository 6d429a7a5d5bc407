// Reads a board's clues, and settles the cells that follow from one clue at a time. In a real game
// that's most of them, and what's left falls into small parts.
import ../board { Board, Cell }
import ../contradiction { Contradiction }
import ../rows { Rows }

// A settled cell keeps the clue that settled it, so that a contradiction can be traced back.
pub type Status = dug | open | settled(has_truffle: Bool, clue: Int)

// The clue in `cell` still needs `need` truffles, among `open` cells.
pub data Clue { cell: Cell, need: Int, open: Int }

fn Clue.is_impossible(self) -> Bool { @need < 0 or @need > @open }

// Once it's built, each clue either has no open cells and needs nothing, or has 0 < need < open.
pub type Clues {
  pub readonly list: List<Clue>,
  pub readonly statuses: List<Status>,  // There's one for each cell.
  pub readonly cells_of: Rows,          // These are the covered cells that each clue smells.
  pub readonly clues_of: Rows,          // These are the clues that smell each cell.
}

pub fn Clues.of(board: Board) -> Clues fails Contradiction {
  var clues = gather(board), pending = List<Int>()

  // A clue that's impossible by itself is looked for first, so that no neighbor shares its blame.
  if clues.list.find_where(clue => clue.is_impossible()) is some(clue) { fail clues.blame([clue]) }
  for clue in 0..clues.list.size {
    pending.push(clue)
    while pending.pop() is some(next) { clues.apply(next, edit pending) }
  }

  clues
}

fn gather(board: Board) -> Clues {
  var list = List<Clue>(), cells_of = Rows.new(), covered = List<Int>()
  for index, square in board.squares {
    smelled = square.clue() else continue
    var need: Int = smelled
    covered.clear()
    board.each_smelled(index, other => {
      match board.squares[other] {
        :covered => covered.push(other)
        :truffle(_) => need -= 1
        :empty(_) => {}
      }
    })

    if need == 0 and covered.is_empty() { continue }
    list.push(Clue { cell: board.cell_at(index), need, open: covered.size })
    cells_of.push(covered)
  }

  statuses = board.squares.map(square => if square is :covered { Status.open } else { Status.dug })
  clues_of = cells_of.transposed(statuses.size)
  Clues { list, statuses, cells_of, clues_of }
}

// Settles a clue's open cells if they must all be alike, and queues the clues that this affects.
fn Clues.apply(edit self, clue: Int, edit pending: List<Int>) fails Contradiction {
  Clue { need, open, .. } = @list[clue]
  if @list[clue].is_impossible() { fail @blame([clue]) }
  if open == 0 or 0 < need < open { return }

  has_truffle = need > 0
  for cell in @cells_of.row(clue) {
    if @statuses[cell] is not :open { continue }
    @statuses[cell] = :settled(has_truffle, clue)
    for other in @clues_of.row(cell) {
      @list[other].need -= Int(has_truffle)
      @list[other].open -= 1
      pending.push(other)
    }
  }
}

// Reports clues whose needs can't all be met, along with the ones that settled their cells.
pub fn Clues.blame(self, unmet: [Int]) -> Contradiction {
  var blamed = Set.of(unmet), pending = copy unmet
  while pending.pop() is some(clue) {
    for cell in @cells_of.row(clue) {
      if @statuses[cell] is :settled(_, reason) and blamed.add(reason) { pending.push(reason) }
    }
  }

  :clues(blamed.keys().sorted().map(clue => @list[clue].cell))
}
