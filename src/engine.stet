// Keeps a board's chances up to date: it settles, gathers, sweeps and counts what has changed, and
// then weighs the parts against each other.
part jobs

import ./blame/clash { Clash, Swept }
import ./board { Board, Cell, Square }
import ./budget { Budget }
import ./chances { Chances }
import ./contradiction { Contradiction }
import ./counted { Counted, Counter }
import ./decided { Decided }
import ./demand { Demand }
import ./exact_weighing { ExactShares }
import ./fixed { Divisor }
import ./grid { Grid }
import ./parts { Impossible, Part }
import ./plan
import ./rounding { round_limbs }
import ./simplify { Simplifier }
import ./weighing { Weighing }

// A place in `parts` that isn't in use has a part with no groups and one layout. A refresh that
// runs out of budget or misses the total loses nothing. Once clues have clashed, an engine is only
// fit to be dropped.
pub type Engine {
  pub readonly truffles: Size,
  pub readonly grid: Grid,
  pub readonly parts: List<Counted> = [],
  free: List<u32> = [],
  fewest: Int = 0,  // This, `most` and `cells` add up those of the parts.
  most: Int = 0,
  cells: Int = 0,
  weighing: Weighing = Weighing.new(),
  decided: Decided? = none,  // This is from the last weighing to give an answer, if it decided any.
  counter: Counter = Counter.new(),
  gathered: Part = Part {},
  spare_part: Part? = none,
  jobs: List<Job> = [],       // With no slices, these would be done from last to first.
  lead: Int = 0,              // This is how far the main turns are ahead of their share.
  must_gather: Bool = false,  // A dig may have loosened cells that are linked to a job.
  pub readonly has_digs: Bool = false,
  pub readonly clash: Clash? = none,
}

pub spec fn Engine.is_for(self, board: Board) -> Bool {
  @truffles == board.truffles and @grid.chances.is_for(board) and @answer().is_for(board)
}

pub fn Engine.of(board: Board) -> Engine {
  claim if succeeds { result.is_for(board) }

  Engine { truffles: board.truffles, grid: Grid.of(board) }
}

// Records the dig of a cell that was covered.
pub fn Engine.dig(edit self, cell: Cell, square: Square) {
  claim if succeeds { @grid.chances.is_after_dig(old @grid.chances, cell, square) }

  (@has_digs, @must_gather) = (true, not @jobs.is_empty())
  if edit @decided is some(decided) { decided.note_dig(cell, square, @grid) }
  @grid.dig(cell, square)
}

// Only the weighing depends on the total.
pub fn Engine.set_total(edit self, truffles: Size) {
  @truffles = truffles
  @weighing.restart()
  if edit @decided is some(decided) { _ = decided.take_answer() }
}

pub fn Engine.demand(self) -> Demand {
  Demand {
    ground: @grid.chances.sizes[chances.ground],
    spare: @truffles - @grid.chances.found - @fewest,
    most: @most,
  }
}

// The engine must be up to date.
pub inline fn Engine.answer(self) -> read Chances {
  if @decided is some(decided) and decided.answer is some(marked) { return marked }
  @grid.chances
}

// Returns the safe cells and the certain finds that are known so far.
pub inline fn Engine.lists(self) -> (List<Cell>, List<Cell>) {
  decided = @decided else return (@grid.chances.safe_cells(), @grid.chances.certain_finds())
  marked = decided.mark(@grid.chances, @truffles)
  (marked.safe_cells(), marked.certain_finds())
}

// Gives up the chances and the parts, to whoever wants to keep them.
pub fn Engine.finish(take self) -> (Chances, List<Counted>, ExactShares?) {
  marked = if edit @decided is some(decided) { decided.take_answer() } else { none }
  (marked else take @grid.chances, take @parts, (take @weighing).finish())
}

// It fails with Impossible if the clues clash, and with a report if they only miss the total.
pub fn Engine.refresh(edit self, edit budget: Budget) {
  claim @grid.chances.has_board_of(old @grid.chances)
  claim if (old self).answer().has_board_of(old @grid.chances) {
    @answer().has_board_of(@grid.chances)
  }

  claim if fails Contradiction(report) { report is :total(_, _, _) }

  @count_parts(edit budget)
  if not @holds_every_open_cell() { panic("each cell is in just one group") }
  if @decided is some(decided) and decided.answer is not none { return }
  @weigh(edit budget)
  if edit @decided is some(decided) { decided.mark_answer(@grid.chances, @truffles) }
}

// Brings the chances that depend on the total up to date, unless they still are.
fn Engine.weigh(edit self, edit budget: Budget) {
  demand = @demand()
  if @weighing.answered_demand() is some(answered) {
    if answered == demand { return }
    if @decided is some(decided) and decided.is_borne_out_by(demand) { return }
  }

  verdicts = @weighing.run(demand, edit @parts, edit @counter, edit @grid.chances, edit budget)
    else fail @wrong_total(demand)
  @decided = if verdicts.is_empty() { none } else { Decided.of(verdicts, @grid, @truffles, demand) }
}

fn Engine.wrong_total(self, demand: Demand) -> Contradiction {
  fewest = @truffles - demand.spare
  :total(@truffles, fewest, fewest + demand.ground + demand.most)
}

// A cell that was left behind in a settled or dropped group would keep a stale chance.
fn Engine.holds_every_open_cell(self) -> Bool {
  @grid.chances.open == @grid.chances.sizes[chances.ground] + @cells
}

fn Engine.free_dropped(edit self) {
  while @grid.next_dropped() is some(place) {
    if place >= first_job {
      @jobs.retain(job => job.owner != place)
      continue
    }

    @note_change(place, -1)
    @parts[place].clear()
    @free.push(place)
  }
}

fn Engine.note_change(edit self, place: u32, sign: Int) {
  leeway = @parts[place].leeway()
  @fewest += sign * @parts[place].fewest
  @most += sign * leeway
  @cells += sign * @parts[place].patches.sum(patch => Int(patch.size))
  if leeway > 0 { @weighing.note_part(place) }
}

fn Engine.keep(edit self, place: u32) {
  counted = @parts[place]

  // A part with the same number of truffles in all its layouts doesn't depend on the total.
  @grid.keep(counted.groups, place)
  if counted.leeway() == 0 {
    divisor = Divisor.of(counted.layouts.words)
    for patch, group in counted.groups {
      @grid.chances.set_chance(
        group,
        round_limbs(counted.shares.at(patch), counted.layouts.words, divisor),
      )
    }
  }

  @note_change(place, 1)
}
