// The answer for a board.
import big { Nat }
import ./board { Board, Cell, OffBoard }
import ./budget { Budget }
import ./chances { Chances }
import ./counted { Counted }
import ./counts { Counts }
import ./engine { Engine }
import ./exact_weighing { ExactShares }
import ./ground { ExactGround, Ground }
import ./joint { Joint, replaced }
import ./rounding { round }
import ./wide { exact_quotient }

pub data Fraction { numerator: Nat, denominator: Nat }

pub Fraction is Shown {
  fn text(self) -> Text { "{@numerator}/{@denominator}" }
}

// The odds for a board as it was when it was solved. A layout is one way to place all the truffles
// that fits what's been dug, and each is taken to be equally likely.
//
// A cell's exact count is worked out when it's asked for. `joint` is the product of the parts'
// layouts, without their common factors, and `whole` stands for all the layouts in the same unit.
pub type Odds {
  pub readonly layouts: Nat,
  chances: Chances,
  settled: Int,  // This counts the truffles that are in neither a part nor the ground.
  parts: List<Counted>,
  exact: ExactShares?,
  ground: Ground,
  joint: Counts,
  whole: Nat,
  ground_truffles: Nat,
} where not layouts.is_zero()

pub spec fn Odds.is_for(self, board: Board) -> Bool { @chances.is_for(board) }

// The engine must be up to date.
internal fn Odds.of(take engine: Engine, edit budget: Budget) -> Odds {
  claim if succeeds { result.chances.has_board_of((old engine).answer()) }

  demand = engine.demand()
  (buried, settled) = (engine.truffles, engine.grid.chances.found)
  var (found, parts, exact) = engine.finish()
  for edit part in parts { part.shed() }
  joint = Joint.of(parts.size, at => parts[at].layouts, edit budget)
  var exact_ground = ExactGround.new(demand)
  ground = exact_ground.fill(edit budget)

  // This is the time of three totals: the two below, and the one in `adds_up_to`.
  budget.spend(3 * ground.work_of_total(joint.layouts))
  whole = ground.total(joint.layouts)
  ground_truffles = ground.truffles(joint.layouts)
  layouts = whole.mul(joint.common.value()).mul(exact_ground.factor())
  odds = Odds {
    layouts,
    chances: found,
    settled,
    parts,
    exact,
    ground,
    joint: joint.layouts,
    whole,
    ground_truffles,
  }

  if not odds.adds_up_to(buried) { panic("the counts add up to the layouts times the truffles") }
  odds
}

// Each part's counts have been checked against its layouts, and the joint against the parts. This
// finishes the sum over the whole board, exactly.
fn Odds.adds_up_to(self, buried: Int) -> Bool {
  spare = u64.of(buried - @settled - @parts.sum(part => part.fewest)) else return false
  @ground.truffles_in_parts(@joint).add(@ground_truffles) == @whole.mul(Nat.from_u64(spare))
}

// Returns the covered cells that have a truffle in no layout, in reading order.
pub fn Odds.safe_cells(self) -> List<Cell> {
  claim @chances.lists_exactly(result, 0.0)

  @chances.safe_cells()
}

// Returns the covered cells that have a truffle in every layout, in reading order.
pub fn Odds.certain_finds(self) -> List<Cell> {
  claim @chances.lists_exactly(result, 1.0)

  @chances.certain_finds()
}

// Returns the chance of a truffle in the cell, rounded to a float. It's 0 or 1 only if that's
// exact.
pub inline fn Odds.chance(self, cell: Cell) -> F64 fails OffBoard {
  claim succeeds == @chances.frame.has(cell)
  claim if succeeds { @chances.chance_at(cell) == result }

  @chances.chance(cell)
}

// Returns how many layouts have a truffle in the cell. For a dug cell that's none or all of them.
pub fn Odds.layouts_with_truffle(self, cell: Cell) -> Nat fails OffBoard {
  // So the lists go by the counts too. That rests on the check in `share_of`.
  claim if succeeds {
    (result.value() == 0) == (@chances.chance_at(cell) == 0.0)
      and (result.value() == @layouts.value()) == (@chances.chance_at(cell) == 1.0)
  }

  (share, whole) = @share_of(cell)
  proof share.equals_by_value(whole)
  exact_quotient(@layouts.mul(share), whole)
}

// Returns the exact chance of a truffle in the cell, in lowest terms.
pub fn Odds.fraction(self, cell: Cell) -> Fraction fails OffBoard {
  (share, whole) = @share_of(cell)
  common = share.gcd(whole)
  Fraction { numerator: exact_quotient(share, common), denominator: exact_quotient(whole, common) }
}

// Returns the cell's exact chance, as a share and a whole.
// The float may have come from rounded weights and this from exact ones, so each checks the other.
fn Odds.share_of(self, cell: Cell) -> (Nat, Nat) fails OffBoard {
  claim if succeeds { result.0.is_zero() == (@chances.chance_at(cell) == 0.0) }
  claim if succeeds {
    (result.0 == result.1 and not result.0.is_zero()) == (@chances.chance_at(cell) == 1.0)
  }

  (share, whole) = @share_of_group(@chances.group_of[@chances.frame.index_of(cell)])
  if round(share, whole) != @chance(cell) { panic("a cell's count gives its float") }

  (share, whole)
}

fn Odds.share_of_group(self, group: u32) -> (Nat, Nat) {
  if group < chances.ground { return (Nat.from_u64(group & 1), Nat.from_u64(1)) }
  if group == chances.ground {
    return (@ground_truffles, @whole.mul(Nat.from_u64(u64(@ground.size))))
  }

  for place, part in @parts {
    patch = part.groups.find(group) else continue
    if part.leeway() == 0 {
      return (Nat.from_limbs(part.shares.at(patch)), Nat.from_limbs(part.layouts.words))
    }

    if @exact is some(exact) {
      return (Nat.from_limbs(exact.shares[place].at(patch)), exact.whole)
    }

    columns = part.layouts.size()
    row = part.shares.slice(patch * columns, columns)
    (swapped, excess) = replaced(@joint, part.layouts, row)
    return (@ground.total(swapped), @whole.mul(Nat.from_u64(excess)))
  }

  panic("every patch is in a part")
}
