// The answer for a board.
import big { Nat }
import ./board { Board, Cell, OffBoard }
import ./rounding { round }
import ./rows { Rows }
import ./wide { exact_quotient }

pub data Fraction { numerator: Nat, denominator: Nat }

pub Fraction is Shown {
  fn text(self) -> Text { "{@numerator}/{@denominator}" }
}

// Groups of cells that have the same number of truffles between them in every layout. A cell in
// group i has one in shares[i] out of every `whole` layouts.
internal data Pool { truffles: Int, whole: Nat, groups: Rows = Rows.new(), shares: List<Nat> = [] }

internal fn Pool.add(edit self, cells: [Int], take share: Nat) {
  @groups.push(cells)
  @shares.push(share)
}

fn Pool.adds_up(self) -> Bool {
  var sum = Nat.zero()
  for group, share in @shares {
    sum = sum.add(share.mul(Nat.from_u64(u64(@groups.row(group).size))))
  }

  sum == @whole.mul(Nat.from_u64(u64(@truffles)))
}

// A group's chance of a truffle, with its value as a float.
type Chance { share: Nat, whole: Nat, rounded: F64 }

// The odds for a board as it was when it was solved. A layout is one way to place all the truffles
// that fits what's been dug, and each is taken to be equally likely.
pub type Odds {
  pub readonly layouts: Nat,
  board: Board,
  chances: List<Chance>,
  group_of: List<Int>,
}

// The pools must have each of the board's cells once.
internal fn Odds.of(take board: Board, take layouts: Nat, pools: [Pool]) -> Odds {
  // This costs little, and a slip in the counting would very likely break it.
  if pools.sum(pool => pool.truffles) != board.truffles or not pools.all(pool => pool.adds_up()) {
    panic("the counts add up to the layouts times the truffles")
  }

  ungrouped = -1
  var chances = List<Chance>(), group_of = List.filled(board.squares.size, ungrouped)
  for pool in pools {
    for group, share in pool.shares {
      for cell in pool.groups.row(group) {
        if group_of[cell] != ungrouped { panic("no cell is in two groups") }
        group_of[cell] = chances.size
      }

      chances.push(Chance { share, whole: pool.whole, rounded: round(share, pool.whole) })
    }
  }

  if group_of.has(ungrouped) { panic("every cell is in a group") }
  Odds { layouts, board, chances, group_of }
}

// Returns the covered cells that have a truffle in no layout, in reading order.
pub fn Odds.safe_cells(self) -> List<Cell> {
  claim @lists_exactly(result, false)

  @covered_where(chance => chance.share.is_zero())
}

// Returns the covered cells that have a truffle in every layout, in reading order.
pub fn Odds.certain_finds(self) -> List<Cell> {
  claim @lists_exactly(result, true)

  @covered_where(chance => chance.share == chance.whole)
}

// Says that `cells` has all the covered cells whose chance is exactly 1, or exactly 0, and no
// others.
spec fn Odds.lists_exactly(self, cells: [Cell], has_truffle: Bool) -> Bool {
  (every cell in cells {
    @board.has(cell) and @is_sure(cell.y * @board.width + cell.x, has_truffle)
  })
    and every index in 0..@board.squares.size {
      if @is_sure(index, has_truffle) { cells.has(@board.cell_at(index)) }
    }
}

spec fn Odds.is_sure(self, index: Int, has_truffle: Bool) -> Bool {
  if @board.squares[index] is not :covered { return false }
  group = @group_of.get(index) else return false
  chance = @chances.get(group) else return false
  if has_truffle { chance.share == chance.whole } else { chance.share.limbs.size == 0 }
}

fn Odds.covered_where(self, is_wanted: fn(Chance) -> Bool) -> List<Cell> {
  wanted = @chances.map(chance => is_wanted(chance))
  var cells = List<Cell>()
  for index, square in @board.squares {
    if square is :covered and wanted[@group_of[index]] { cells.push(@board.cell_at(index)) }
  }

  cells
}

// Returns how many layouts have a truffle in the cell. For a dug cell that's none or all of them.
pub fn Odds.layouts_with_truffle(self, cell: Cell) -> Nat fails OffBoard {
  chance = @chance_at(cell)
  exact_quotient(@layouts.mul(chance.share), chance.whole)
}

// Returns the exact chance of a truffle in the cell, in lowest terms.
pub fn Odds.fraction(self, cell: Cell) -> Fraction fails OffBoard {
  Chance { share, whole, .. } = @chance_at(cell)
  common = share.gcd(whole)
  Fraction { numerator: exact_quotient(share, common), denominator: exact_quotient(whole, common) }
}

// Returns the chance of a truffle in the cell, rounded to a float. It's 0 or 1 only if that's
// exact.
pub fn Odds.chance(self, cell: Cell) -> F64 fails OffBoard { @chance_at(cell).rounded }

fn Odds.chance_at(self, cell: Cell) -> read Chance fails OffBoard {
  @chances[@group_of[@board.index_of(cell)]]
}
