// Reads a board's clues again for a report, and settles the cells that follow from one clue at a
// time. Unlike the engine's grid, it remembers which clue settled each cell. It shares no code with
// the grid, so that each checks the other.
part proofs/clues

import ../board { Board, Cell }
import ../contradiction { Contradiction }
import ../layout { has_truffle }
import ../rows { Rows, transposed }

// A settled cell keeps the clue that settled it, so that a contradiction can be traced back.
pub type Status = dug | open | settled(has_truffle: Bool, clue: Int)

// The clue in `cell` still needs `need` truffles, among `open` cells.
pub data Clue { cell: Cell, need: Int, open: Int }

fn Clue.is_impossible(self) -> Bool { @need < 0 or @need > @open }

// Once it's built, each clue either has no open cells and needs nothing, or has 0 < need < open.
pub type Clues {
  pub readonly list: List<Clue>,
  pub readonly statuses: List<Status>,  // There's one for each cell.
  pub readonly cells_of: Rows<Int>,  // These are the covered cells that each clue smells.
  pub readonly clues_of: Rows<Int>,  // These are the clues that smell each cell.
  first_needs: List<Int>,  // This is what each clue needed before any cell was settled.
}

// Says that no layout of the board's covered cells meets the clues that the report names. Here a
// layout has an item for each of the board's squares.
spec fn is_true_of(report: Contradiction, board: Board) -> Bool {
  report is :clues(cells) and every layout: List<Bool> {
    not (suits_digs(layout, board) and every cell in cells { meets_clue(layout, board, cell) })
  }
}

spec fn suits_digs(layout: [Bool], board: Board) -> Bool {
  every index, square in board.squares {
    square is :covered or has_truffle(layout, index) == (square is :truffle(_))
  }
}

spec fn meets_clue(layout: [Bool], board: Board, nose: Cell) -> Bool {
  square = board.squares.get(nose.y * board.width + nose.x) else return true
  clue = square.clue() else return true
  clue == board.smelled_from(nose, board.scent.offsets).count(index => has_truffle(layout, index))
}

pub fn Clues.of(board: Board) -> Clues fails Contradiction {
  claim if fails report { is_true_of(report, board) }

  var clues = gather(board), pending = List<Int>()

  // A clue that's impossible by itself is looked for first, so that no neighbor shares its blame.
  if clues.list.find_where(clue => clue.is_impossible()) is some(clue) {
    fail clues.blame_one(clue)
  }

  for clue in 0..clues.list.size {
    invariant clues.is_sound() and clues.are_those_of(board)

    pending.push(clue)
    while pending.pop() is some(next) { clues.apply(next, edit pending) }
  }

  clues
}

fn gather(board: Board) -> Clues {
  claim result.is_sound() and result.are_those_of(board)

  var list = List<Clue>(), cells_of = Rows<Int>.new(), covered = List<Int>()
  for index, square in board.squares {
    invariant cells_of.is_whole() and cells_of.count() == list.size
    invariant every at, clue in list {
      stands_for(board, clue.cell, clue.need, cells_of.row_or_empty(at))
    }

    smelled = square.clue() else continue
    need = smelled - sniff(board, index, edit covered)
    if need == 0 and covered.is_empty() { continue }
    cell = board.cell_at(index)
    list.push(Clue { cell, need, open: covered.size })
    cells_of.push(covered)
  }

  statuses = board.squares.map(square => if square is :covered { Status.open } else { Status.dug })
  clues_of = transposed(cells_of, statuses.size)
  Clues { first_needs: list.map(clue => clue.need), list, statuses, cells_of, clues_of }
}

// Lists the covered cells that a clue smells, and returns how many dug truffles it does.
fn sniff(board: Board, index: Int, edit covered: List<Int>) -> Int {
  require 0 <= index < board.squares.size
  claim every layout: List<Bool> {
    if suits_digs(layout, board) {
      truffles_in(layout, board.smelled_from(board.cell_at(index), board.scent.offsets))
        == result + truffles_in(layout, covered)
    }
  }

  var found = 0
  covered.clear()
  board.each_smelled(index, other => {
    match board.squares[other] {
      :covered => covered.push(other)
      :truffle(_) => found += 1
      :empty(_) => {}
    }
  })

  found
}

// Settles a clue's open cells if they must all be alike, and queues the clues that this affects.
fn Clues.apply(edit self, clue: Int, edit pending: List<Int>) fails Contradiction {
  proved require @is_sound()
  claim if fails report { @bear_out(report) } else { @is_sound() }
  claim @are_in_cells_of(old self)

  Clue { need, open, .. } = @list[clue]
  if @list[clue].is_impossible() { fail @blame_one(clue) }
  if open == 0 or 0 < need < open { return }

  @check_counts(clue)
  is_full = need > 0
  for cell in @cells_of.row(clue) {
    if @statuses[cell] is not :open { continue }
    @statuses[cell] = :settled(is_full, clue)
    for other in @clues_of.row(cell) {
      @list[other].need -= Int(is_full)
      @list[other].open -= 1
      pending.push(other)
    }
  }

  proof stays_sound(old self, self, clue, is_full)
}

fn Clues.check_counts(self, clue: Int) {
  claim @list.get(clue) is some(kept)
    and kept.need == @need_of(clue)
    and kept.open == @open_in(@cells_of.row_or_empty(clue))

  cells = @cells_of.row(clue)
  var need = @first_needs[clue], open = 0
  for cell in cells {
    need -= Int(@statuses[cell] is :settled(true, _))
    open += Int(@statuses[cell] is not :settled(_, _))
  }

  if need != @list[clue].need or open != @list[clue].open {
    panic("a clue is told of each cell that's settled")
  }
}

fn Clues.blame_one(self, clue: Int) -> Contradiction {
  require 0 <= clue < @list.size, @list[clue].is_impossible()
  proved require @is_sound()
  claim @bear_out(result)

  @check_counts(clue)
  blamed = @with_reasons([clue])
  prove every layout: List<Bool> { not @are_met_by(layout, blamed) } by {
    if @are_met_by(layout, blamed) { bounds_need(self, layout, blamed, clue) }
  }

  @report(blamed)
}

// Reports clues whose needs can't all be met, along with the ones that settled their cells.
pub fn Clues.blame(self, unmet: [Int]) -> Contradiction { @report(@with_reasons(unmet)) }

fn Clues.with_reasons(self, unmet: [Int]) -> List<Int> {
  claim @has_all_reasons(result) and every clue in unmet { result.has(clue) }

  var blamed = Set.of(unmet), pending = copy unmet
  while pending.pop() is some(clue) {
    invariant every each in unmet { blamed.has(each) }
    invariant every each in blamed {
      pending.has(each) or @has_reasons(blamed, @cells_of.row_or_empty(each))
    }

    cells = @cells_of.row(clue)
    for done, cell in cells {
      invariant every each in unmet { blamed.has(each) }
      invariant every each in blamed {
        each == clue or pending.has(each) or @has_reasons(blamed, @cells_of.row_or_empty(each))
      }

      invariant @has_reasons(blamed, cells[..done])

      if @statuses[cell] is :settled(_, reason) and blamed.add(reason) { pending.push(reason) }
    }
  }

  blamed.keys().sorted()
}

fn Clues.report(self, blamed: [Int]) -> Contradiction {
  claim result is :clues(cells) and every clue in blamed { @is_named_in(cells, clue) }

  :clues(blamed.map(clue => @list[clue].cell))
}
