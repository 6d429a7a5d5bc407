// A part that has been counted, in a form that stays true whatever happens to the rest of the
// board.
import ./budget { Budget, OverBudget }
import ./counts { Counts, Term, Widths }
import ./fixed { Divisor, Fixed }
import ./parts { Part }
import ./plan { Join, Planner }
import ./sweep { Sweep }
import ./tally { Scratch, Tally }
import ./wide

// `number` is the patch's place in the tally.
pub data Patch { number: u32, size: u32 }

// It leaves out any patch that's empty in all of the part's layouts, or full in all of them.
// layouts[k] is how many have `fewest + k` truffles in the other patches.
//
// A table has a row for each patch, with a column for each k. `shares` counts the layouts that have
// a truffle in any one chosen cell of the patch, and `given` has those as fractions of layouts[k].
// A part whose table would cost too much keeps its tally instead.
pub data Counted {
  groups: List<u32> = [],
  patches: List<Patch> = [],
  fewest: Int = 0,
  layouts: Counts = Counts { limbs: 1, words: [1] },
  shares: Counts = Counts { limbs: 1, words: [] },
  given: List<Fixed> = [],
  tally: Box<Tally>? = none,
  paused: Box<Scratch>? = none,  // This has a table that's half made.
}

// Returns how many more truffles than its fewest the part can have.
pub inline fn Counted.leeway(self) -> Int { @layouts.size() - 1 }

// Leaves a part with no patches, whose lists can be used again.
pub fn Counted.clear(edit self) {
  @groups.clear()
  @patches.clear()
  @layouts.limbs = 1
  @layouts.words.truncate(1)
  @layouts.words[0] = 1
  (@fewest, @tally, @paused) = (0, none, none)
}

// Frees what's only needed to weigh the part again.
pub fn Counted.shed(edit self) { (@given, @tally) = ([], none) }

// Estimates the work of making the table, if there isn't one yet.
pub fn Counted.table_work(self) -> F64 { work_of_table(@tally else return 0.0, @layouts) }

// It takes a pass for each limb of each column, but most states reach only some of the columns.
fn work_of_table(tally: Tally, layouts: Counts) -> F64 {
  0.3 * F64(tally.work) * F64(layouts.words.size)
}

// A table that takes no more work than this is made at once.
const cheap_table = 10_000.0

// One of these is reused for part after part.
pub type Counter {
  pub readonly sure: List<(u32, Bool)> = [],  // These are the last part's full and empty groups.
  pub readonly joins: List<Join> = [],
  sweep: Sweep = Sweep.new(),
  tally: Tally = Tally.new(),
  scratch: Scratch = Scratch.new(),
  sums: List<u64> = [],
  stage: Stage = :idle,
  counted: Counted = Counted {},
  shared: List<u64> = [],  // These are the shares so far, from a part that has a table.
  done: Int = 0,
}

type Stage = idle | planning(Box<Planner>) | sweeping | reading | counting | tabulating

pub fn Counter.new() -> Counter { Counter {} }

// A stage that fails takes the counter with it into `own`, and uses that one from then on.
pub inline fn Counter.lend<E>(edit self, edit own: Box<Counter>?, stage: fn(edit Counter) fails E)
    fails E {
  if edit own is some(counter) { return stage(edit counter.value) }
  stage(edit self) catch failure {
    own = @hand_over()
    fail failure
  }
}

// This is kept apart, or every stage would make room for a second counter.
fn Counter.hand_over(edit self) -> Box<Counter> { Box.of(replace(edit self, Counter.new())) }

// Overwrites `counted` once it's done, and reuses its lists.
pub fn Counter.count(
  edit self,
  part: Part,
  is_chain: Bool,
  edit counted: Counted,
  edit budget: Budget,
) {
  if @stage is :idle and is_chain {
    plan.chain(part.patch_count(), edit @joins)
    @start_sweep(part)
  } else if @stage is :idle {
    @stage = :planning(Box.of(Planner.new(part)))
  }

  if edit @stage is :planning(planner) {
    @joins = planner.run(part, edit budget)
    @start_sweep(part)
  }

  if @stage is :sweeping {
    @sweep.run(part, @joins, edit budget)
    @sort_patches(part)
    @tally.start(part, @sweep, edit @scratch)
    @stage = :reading
  }

  if @stage is :reading {
    @tally.read(@sweep, edit @scratch, edit budget)
    @sweep.shrink()
    @stage = :counting
  }

  if @stage is :counting {
    @tally.count(edit budget)
    @tally.list_layouts(edit @counted.layouts)
    @counted.fewest += @tally.fewest()
    @stage = :tabulating
  }

  if @counted.leeway() == 0 or work_of_table(@tally, @counted.layouts) <= cheap_table {
    fill_table(edit @counted, @tally, edit @scratch, edit @sums, edit budget)
  } else {
    @counted.tally = Box.of(replace(edit @tally, Tally.new()))
  }

  swap(edit @counted, edit counted)
  @stage = :idle
}

inline fn Counter.start_sweep(edit self, part: Part) {
  @sweep.start(part, @joins)
  @stage = :sweeping
}

// Sets apart the patches that are always empty or full.
inline fn Counter.sort_patches(edit self, part: Part) {
  @counted.clear()
  @sure.clear()
  for patch, size in part.sizes {
    truffles = @sweep.only_truffles(patch)
    if truffles == 0 or truffles == size {
      @sure.push((part.groups[patch], truffles == size))
      if truffles == size { @counted.fewest -= size }
    } else {
      @counted.groups.push(part.groups[patch])
      @counted.patches.push(Patch { number: u32(patch), size: u32(size) })
    }
  }
}

// A table that's cut short stays with its part, whatever the counter does next.
pub fn Counter.tabulate(edit self, edit counted: Counted, edit budget: Budget) {
  tally = counted.tally.take() else return
  if counted.paused.take() is some(scratch) { @scratch = scratch.value }
  fill_table(edit counted, tally, edit @scratch, edit @sums, edit budget) catch over {
    counted.tally = tally
    counted.paused = Box.of(replace(edit @scratch, Scratch.new()))
    fail over
  }
}

fn fill_table(
  edit counted: Counted,
  tally: Tally,
  edit scratch: Scratch,
  edit sums: List<u64>,
  edit budget: Budget,
) {
  columns = counted.layouts.size()
  table = tally.table(edit scratch, edit budget)
  counted.shares.limbs = table.limbs
  counted.shares.words.clear()
  for patch in counted.patches {
    counted.shares.words.extend(table.run(patch.number * columns, columns))
  }

  // This costs little, and a slip in the counting would very likely break it.
  if not counted.adds_up(edit sums) { panic("the counts add up to the layouts times the truffles") }

  counted.given.clear()
  counted.given.grow_to(counted.patches.size * columns, 0)
  for k in 0..columns {
    if wide.trimmed(counted.layouts.at(k)).is_empty() { continue }
    divisor = Divisor.of(counted.layouts.at(k))
    for at in k..counted.given.size by columns {
      counted.given[at] = divisor.fraction(counted.shares.at(at))
    }
  }
}

// For each patch, adds up the layouts that have a truffle in any one chosen cell of it. A layout
// with `fewest + k` truffles counts weights[k] times, and the sum of all those fits in `limbs`.
pub fn Counter.shares(
  edit self,
  counted: Counted,
  weights: Counts,
  limbs: Size,
  edit budget: Budget,
) -> Counts {
  if counted.tally is some(tally) {
    all = tally.shares(weights, limbs, edit @scratch, edit budget)
    var shares = Counts.zeros(counted.patches.size, limbs)
    for at, patch in counted.patches { shares.at(at).copy_from(all.at(patch.number)) }
    return shares
  }

  (columns, work) = (weights.size(), counted.shares.words.size * limbs)
  @shared.grow_to(counted.patches.size * limbs, 0)
  budget.in_batches(edit @done, counted.patches.size, work, extra: 0, (start, end) => {
    for at in start..end {
      edit share = @shared.chunk(at, limbs)
      for k in 0..columns {
        wide.add_low_product(edit share, weights.at(k), counted.shares.at(at * columns + k))
      }
    }
  })

  Counts { limbs, words: @shared.take() }
}

// Says whether each column's shares add up to its layouts times its truffles.
fn Counted.adds_up(self, edit sums: List<u64>) -> Bool {
  (columns, limbs) = (@layouts.size(), @layouts.limbs + 1)
  sums.clear()
  sums.grow_to((columns + 1) * limbs, 0)
  widths = Widths { left: @shares.limbs, right: 1, product: limbs }
  for at, patch in @patches {
    term = Term { left: at * columns, left_size: columns, right: 0, right_size: 1, product: 0 }
    if widths == narrow {
      counts.add_product(term, narrow, @shares.words, [u64(patch.size)], edit sums)
    } else {
      counts.add_product(term, widths, @shares.words, [u64(patch.size)], edit sums)
    }
  }

  for k in 0..columns {
    sums.chunk(columns, limbs).fill(0)
    wide.add_low_product(edit sums.chunk(columns, limbs), @layouts.at(k), [u64(@fewest + k)])
    if sums.chunk(k, limbs) != sums.chunk(columns, limbs) { return false }
  }

  true
}

const narrow = Widths { left: 1, right: 1, product: 2 }
