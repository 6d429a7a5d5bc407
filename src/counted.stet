// A part that has been counted, in a form that stays true whatever happens to the rest of the
// board.
import ./budget { Budget }
import ./counts { Counts, Term, Widths }
import ./fixed { Divisor, Fixed }
import ./parts { Part }
import ./plan { Join, Planner }
import ./sweep { Sweep }
import ./tally { Scratch, Tally }
import ./wide

// `number` is the patch's place in the tally.
pub data Patch { number: u32, size: u32 }

// It leaves out any patch that's empty in all of the part's layouts, or full in all of them.
// layouts[k] is how many have `fewest + k` truffles in the other patches.
//
// A table has a row for each patch, with a column for each k. `shares` counts the layouts that have
// a truffle in any one chosen cell of the patch, and `given` has those as fractions of layouts[k].
// A part whose table would cost too much keeps its tally instead.
pub data Counted {
  groups: List<u32> = [],
  patches: List<Patch> = [],
  fewest: Int = 0,
  layouts: Counts = Counts { limbs: 1, words: [1] },
  shares: Counts = Counts { limbs: 1, words: [] },
  given: List<Fixed> = [],
  tally: Box<Tally>? = none,
}

// Returns how many more truffles than its fewest the part can have.
pub inline fn Counted.leeway(self) -> Int { @layouts.size() - 1 }

// Leaves a part with no patches, whose lists can be used again.
pub fn Counted.clear(edit self) {
  @groups.clear()
  @patches.clear()
  @layouts.limbs = 1
  @layouts.words.truncate(1)
  @layouts.words[0] = 1
  (@fewest, @tally) = (0, none)
}

// Frees what's only needed to weigh the part again.
pub fn Counted.shed(edit self) { (@given, @tally) = ([], none) }

// Estimates the work of making the table, if there isn't one yet.
pub fn Counted.table_work(self) -> F64 { work_of_table(@tally else return 0.0, @layouts) }

fn work_of_table(tally: Tally, layouts: Counts) -> F64 {
  0.3 * F64(tally.work) * F64(layouts.words.size)
}

// A table that takes no more work than this is made at once.
const cheap_table = 10_000.0

// One of these is reused for part after part.
pub type Counter {
  pub readonly sure: List<(u32, Bool)> = [],  // These are the last part's full and empty groups.
  joins: List<Join> = [],
  sweep: Sweep = Sweep.new(),
  tally: Tally = Tally.new(),
  scratch: Scratch = Scratch.new(),
  sums: List<u64> = [],
}

pub fn Counter.new() -> Counter { Counter {} }

// Overwrites `counted`, and reuses its lists.
pub fn Counter.count(
  edit self,
  part: Part,
  is_chain: Bool,
  edit counted: Counted,
  edit budget: Budget,
) {
  if is_chain {
    plan.chain(part.patch_count(), edit @joins)
  } else {
    var planner = Planner.new(part)
    @joins = planner.run(part, edit budget)
  }

  @sweep.start(part, @joins)
  @sweep.run(part, @joins, edit budget)
  counted.fewest = 0
  counted.groups.clear()
  counted.patches.clear()
  @sure.clear()
  for patch, size in part.sizes {
    truffles = @sweep.only_truffles(patch)
    if truffles == 0 or truffles == size {
      @sure.push((part.groups[patch], truffles == size))
      if truffles == size { counted.fewest -= size }
    } else {
      counted.groups.push(part.groups[patch])
      counted.patches.push(Patch { number: u32(patch), size: u32(size) })
    }
  }

  @tally.start(part, @sweep, edit @scratch)
  @tally.read(@sweep, edit @scratch, edit budget)
  @sweep.shrink()
  @tally.count(edit budget)
  @tally.list_layouts(edit counted.layouts)
  counted.fewest += @tally.fewest()
  counted.tally = none
  if counted.leeway() == 0 or work_of_table(@tally, counted.layouts) <= cheap_table {
    fill_table(edit counted, @tally, edit @scratch, edit @sums, edit budget)
  } else {
    counted.tally = Box.of(replace(edit @tally, Tally.new()))
  }
}

pub fn Counter.tabulate(edit self, edit counted: Counted, edit budget: Budget) {
  tally = counted.tally.take() else return
  fill_table(edit counted, tally, edit @scratch, edit @sums, edit budget)
}

fn fill_table(
  edit counted: Counted,
  tally: Tally,
  edit scratch: Scratch,
  edit sums: List<u64>,
  edit budget: Budget,
) {
  columns = counted.layouts.size()
  table = tally.table(edit scratch, edit budget)
  counted.shares.limbs = table.limbs
  counted.shares.words.clear()
  for patch in counted.patches {
    counted.shares.words.extend(table.run(patch.number * columns, columns))
  }

  // This costs little, and a slip in the counting would very likely break it.
  if not counted.adds_up(edit sums) { panic("the counts add up to the layouts times the truffles") }

  counted.given.clear()
  counted.given.grow_to(counted.patches.size * columns, 0)
  for k in 0..columns {
    if wide.trimmed(counted.layouts.at(k)).is_empty() { continue }
    divisor = Divisor.of(counted.layouts.at(k))
    for at in k..counted.given.size by columns {
      counted.given[at] = divisor.fraction(counted.shares.at(at))
    }
  }
}

// For each patch, adds up the layouts that have a truffle in any one chosen cell of it. A layout
// with `fewest + k` truffles counts weights[k] times, and the sum of all those fits in `limbs`.
pub fn Counter.shares(
  edit self,
  counted: Counted,
  weights: Counts,
  limbs: Size,
  edit budget: Budget,
) -> Counts {
  var shares = Counts.zeros(counted.patches.size, limbs)
  if counted.tally is some(tally) {
    all = tally.shares(weights, limbs, edit @scratch, edit budget)
    for at, patch in counted.patches { shares.at(at).copy_from(all.at(patch.number)) }
    return shares
  }

  columns = weights.size()
  budget.spend(counted.shares.words.size * limbs)
  for at in 0..counted.patches.size {
    for k in 0..columns {
      wide.add_low_product(edit shares.at(at), weights.at(k), counted.shares.at(at * columns + k))
    }
  }

  shares
}

// Says whether each column's shares add up to its layouts times its truffles.
fn Counted.adds_up(self, edit sums: List<u64>) -> Bool {
  (columns, limbs) = (@layouts.size(), @layouts.limbs + 1)
  sums.clear()
  sums.grow_to((columns + 1) * limbs, 0)
  widths = Widths { left: @shares.limbs, right: 1, product: limbs }
  for at, patch in @patches {
    term = Term { left: at * columns, left_size: columns, right: 0, right_size: 1, product: 0 }
    if widths == narrow {
      counts.add_product(term, narrow, @shares.words, [u64(patch.size)], edit sums)
    } else {
      counts.add_product(term, widths, @shares.words, [u64(patch.size)], edit sums)
    }
  }

  for k in 0..columns {
    sums.chunk(columns, limbs).fill(0)
    wide.add_low_product(edit sums.chunk(columns, limbs), @layouts.at(k), [u64(@fewest + k)])
    if sums.chunk(k, limbs) != sums.chunk(columns, limbs) { return false }
  }

  true
}

const narrow = Widths { left: 1, right: 1, product: 2 }
