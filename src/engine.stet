// Keeps a board's chances up to date: it settles, gathers, sweeps and counts what has changed, and
// then weighs the parts against each other.
part weighing

import big { Nat }
import ./board { Board, Cell, Square }
import ./budget { Budget }
import ./chances { Chances }
import ./combine { Ground, Weighed, Weigher }
import ./contradiction { Contradiction }
import ./counted { Counted, Counter }
import ./counts { Counts }
import ./estimate { Demand, Estimator }
import ./fixed { Divisor }
import ./grid { Grid }
import ./parts { Part }
import ./plan
import ./rounding { round, round_limbs }
import ./simplify { Simplifier }
import ./wide

// A place in `parts` that isn't in use has a part with no groups and one layout. After any failure,
// an engine is only fit to be dropped.
pub type Engine {
  pub readonly truffles: Size,
  pub readonly grid: Grid,
  pub readonly parts: List<Counted> = [],
  pub readonly exact: Exact? = none,
  free: List<u32> = [],
  fewest: Int = 0,  // This, `most` and `cells` add up those of the parts.
  most: Int = 0,
  cells: Int = 0,
  weighed: Demand? = none,  // This is what the chances were last weighed for, if they still hold.
  weighing: Weighing = :starting,  // This is how far that has got.
  counter: Counter = Counter.new(),
  estimator: Estimator = Estimator.new(),
  gathered: Part = Part {},
}

// If the last weighing was exact, the part in each place has shares[place] out of `whole`.
pub data Exact { whole: Nat, shares: List<Counts> }

pub spec fn Engine.is_for(self, board: Board) -> Bool {
  @truffles == board.truffles and @grid.chances.is_for(board)
}

pub fn Engine.of(board: Board) -> Engine {
  claim if succeeds { result.is_for(board) }

  Engine { truffles: board.truffles, grid: Grid.of(board) }
}

// Records the dig of a cell that was covered.
pub fn Engine.dig(edit self, cell: Cell, square: Square) {
  claim if succeeds { @grid.chances.is_after_dig(old @grid.chances, cell, square) }

  @grid.dig(cell, square)
}

pub fn Engine.demand(self) -> Demand {
  Demand {
    ground: @grid.chances.sizes[chances.ground],
    spare: @truffles - @grid.chances.found - @fewest,
    most: @most,
  }
}

// Gives up the chances and the parts, to whoever wants to keep them.
pub fn Engine.finish(take self) -> (Chances, List<Counted>, Exact?) {
  (take @grid.chances, take @parts, take @exact)
}

// It fails with Impossible if the clues clash, and with a report if they only miss the total.
pub fn Engine.refresh(edit self, edit budget: Budget) {
  claim @grid.chances.has_board_of(old @grid.chances)

  // Weighing may find cells that only the total decides. Those are settled, for one more round.
  loop {
    while @grid.gather(edit @gathered, edit budget) {
      @free_dropped()
      @count_gathered(edit budget)
    }

    @free_dropped()
    if not @holds_every_open_cell() { panic("each cell is in just one group") }
    demand = @demand()
    if @weighed != demand {
      if @weighing is :exact(_) { @counter.forget_shares() }
      (@weighed, @weighing) = (demand, :starting)
    }

    if @weighing is :done { return }
    @weigh(demand, edit budget)
    @weighing = :done
  }
}

// A cell that was left behind in a settled or dropped group would keep a stale chance.
fn Engine.holds_every_open_cell(self) -> Bool {
  @grid.chances.open == @grid.chances.sizes[chances.ground] + @cells
}

fn Engine.free_dropped(edit self) {
  while @grid.next_dropped() is some(place) {
    @note_change(place, -1)
    @parts[place].clear()
    @free.push(place)
  }
}

fn Engine.note_change(edit self, place: u32, sign: Int) {
  leeway = @parts[place].leeway()
  @fewest += sign * @parts[place].fewest
  @most += sign * leeway
  @cells += sign * @parts[place].patches.sum(patch => Int(patch.size))
  if leeway > 0 {
    @estimator.touch(place)
    @weighed = none
  }
}

fn Engine.count_gathered(edit self, edit budget: Budget) {
  part = replace(edit @gathered, Part {})
  if plan.suits_chain(part) {
    @count(part, true, edit budget)
  } else {
    var simplifier = Simplifier.new(part)
    simplified = simplifier.run(edit budget)
    for patch in simplified.empty { @grid.settle_group(part.groups[patch], false) }
    for patch in simplified.full { @grid.settle_group(part.groups[patch], true) }
    for piece in simplified.parts { @count(piece, plan.suits_chain(piece), edit budget) }
  }

  @gathered = part
}

fn Engine.has_sizes_of(self, part: Part) -> Bool {
  every patch, group in part.groups { @grid.chances.sizes[group] == part.sizes[patch] }
}

fn Engine.count(edit self, part: Part, is_chain: Bool, edit budget: Budget) {
  if not @has_sizes_of(part) { panic("each cell is in just one group") }
  place = @free.pop() else u32(@parts.size)
  if place == @parts.size { @parts.push(Counted {}) }
  edit counted = @parts[place]
  @counter.count(part, is_chain, edit counted, edit budget)
  for (group, is_full) in @counter.sure { @grid.settle_group(group, is_full) }
  if counted.groups.is_empty() { return @free.push(place) }

  // A part with the same number of truffles in all its layouts doesn't depend on the total.
  @grid.keep(counted.groups, place)
  if counted.leeway() == 0 {
    divisor = Divisor.of(counted.layouts.words)
    for patch, group in counted.groups {
      @grid.chances.set_chance(
        group,
        round_limbs(counted.shares.at(patch), counted.layouts.words, divisor),
      )
    }
  }

  @note_change(place, 1)
}
