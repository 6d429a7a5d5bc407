// A part that has been counted, in a form that stays true whatever happens to the rest of the
// board.
import ./budget { Budget }
import ./counts { Counts, limbs_for }
import ./fixed { Divisor, Fixed }
import ./parts { Part }
import ./plan { Join }
import ./sweep { Sweep }
import ./tally { Scratch, Tally }
import ./wide

// `number` is the patch's place in the tally.
pub data Patch { number: u32, size: u32 }

// It leaves out any patch that's empty in all of the part's layouts, or full in all of them.
// layouts[k] is how many have `fewest + k` truffles in the other patches.
//
// A table has a row for each patch, with a column for each k. `shares` counts the layouts that have
// a truffle in any one chosen cell of the patch, and `given` has those as fractions of layouts[k].
// A part whose table would cost too much keeps its tally instead.
pub data Counted {
  groups: List<u32> = [],
  patches: List<Patch> = [],
  fewest: Int = 0,
  layouts: Counts = Counts { limbs: 1, words: [1] },
  shares: Counts = Counts { limbs: 1, words: [] },
  given: List<Fixed> = [],
  tally: Box<Tally>? = none,
}

// Returns how many more truffles than its fewest the part can have.
pub inline fn Counted.leeway(self) -> Int { @layouts.size() - 1 }

// Leaves a part with no patches, whose lists can be used again.
pub fn Counted.clear(edit self) {
  @groups.clear()
  @patches.clear()
  @layouts.limbs = 1
  @layouts.words.truncate(1)
  @layouts.words[0] = 1
  (@fewest, @tally) = (0, none)
}

// Frees what's only needed to weigh the part again.
pub fn Counted.shed(edit self) { (@given, @tally) = ([], none) }

// One pass fills a whole table, if each column has its own bits of a very wide weight.
fn Counted.table_limbs(self) -> Size { limbs_for(@layouts.size() * @layouts.bits()) }

// Estimates the work of making the table, if there isn't one yet.
pub fn Counted.table_work(self) -> F64 {
  tally = @tally else return 0.0
  F64(tally.work) * F64(@table_limbs())
}

// A table that takes no more work than this is made at once.
const cheap_table = 20_000

// One of these is reused for part after part.
pub type Counter {
  pub readonly sure: List<(u32, Bool)> = [],  // These are the last part's full and empty groups.
  joins: List<Join> = [],
  sweep: Sweep = Sweep.new(),
  tally: Tally = Tally.new(),
  scratch: Scratch = Scratch.new(),
}

pub fn Counter.new() -> Counter { Counter {} }

// Overwrites `counted`, and reuses its lists.
pub fn Counter.count(
  edit self,
  part: Part,
  is_chain: Bool,
  edit counted: Counted,
  edit budget: Budget,
) {
  if is_chain {
    plan.chain(part.patch_count(), edit @joins)
  } else {
    @joins = plan.choose(part, edit budget)
  }

  @sweep.run(part, @joins, edit budget)
  @tally.count(part, @sweep, edit @scratch, edit budget)
  counted.fewest = @tally.fewest
  counted.layouts = @tally.layouts()
  counted.groups.clear()
  counted.patches.clear()
  @sure.clear()
  for patch, size in part.sizes {
    truffles = @sweep.only_truffles(patch)
    if truffles == 0 or truffles == size {
      @sure.push((part.groups[patch], truffles == size))
      if truffles == size { counted.fewest -= size }
    } else {
      counted.groups.push(part.groups[patch])
      counted.patches.push(Patch { number: u32(patch), size: u32(size) })
    }
  }

  counted.tally = none
  if counted.leeway() == 0 or @tally.work <= cheap_table / counted.table_limbs() {
    fill_table(edit counted, @tally, edit @scratch, edit budget)
  } else {
    counted.tally = Box.of(replace(edit @tally, Tally.new()))
  }
}

pub fn Counter.tabulate(edit self, edit counted: Counted, edit budget: Budget) {
  tally = counted.tally.take() else return
  fill_table(edit counted, tally, edit @scratch, edit budget)
}

fn fill_table(edit counted: Counted, tally: Tally, edit scratch: Scratch, edit budget: Budget) {
  (columns, bits) = (counted.layouts.size(), counted.layouts.bits())
  budget.spend(columns * (8 * counted.table_limbs() + counted.patches.size * (bits / 8 + 24)))
  var weights = Counts.zeros(columns, counted.table_limbs())
  for k in 0..columns { weights.at(k)[k * bits / 64] = u64(1) << (k * bits % 64) }
  packed = checked_shares(counted, tally, weights, edit scratch, edit budget)

  limbs = limbs_for(bits)
  counted.shares.limbs = limbs
  counted.shares.words.clear()
  for patch in counted.patches {
    for k in 0..columns {
      for limb in 0..limbs {
        word = wide.word_at(packed.at(patch.number), k * bits + 64 * limb)
        counted.shares.words.push(word & (u64.max_value() >> max(0, 64 * (limb + 1) - bits)))
      }
    }
  }

  counted.given.clear()
  counted.given.grow_to(counted.patches.size * columns, 0)
  for k in 0..columns {
    if wide.trimmed(counted.layouts.at(k)).is_empty() { continue }
    divisor = Divisor.of(counted.layouts.at(k))
    for at in k..counted.given.size by columns {
      counted.given[at] = divisor.fraction(counted.shares.at(at))
    }
  }
}

// For each patch, adds up the layouts that have a truffle in any one chosen cell of it. A layout
// with `fewest + k` truffles counts weights[k] times, and the sum of all those fits in `limbs`.
pub fn Counter.shares(
  edit self,
  counted: Counted,
  weights: Counts,
  limbs: Size,
  edit budget: Budget,
) -> Counts {
  var shares = Counts.zeros(counted.patches.size, limbs)
  if counted.tally is some(tally) {
    all = checked_shares(counted, tally, weights.resized(limbs), edit @scratch, edit budget)
    for at, patch in counted.patches { shares.at(at).copy_from(all.at(patch.number)) }
    return shares
  }

  columns = weights.size()
  budget.spend(counted.shares.words.size * limbs)
  for at in 0..counted.patches.size {
    for k in 0..columns {
      wide.add_low_product(edit shares.at(at), weights.at(k), counted.shares.at(at * columns + k))
    }
  }

  shares
}

fn checked_shares(
  counted: Counted,
  tally: Tally,
  weights: Counts,
  edit scratch: Scratch,
  edit budget: Budget,
) -> Counts {
  shares = tally.shares(weights, edit scratch, edit budget)

  // This costs little, and a slip in the counting would very likely break it.
  if not counted.adds_up(weights, shares) {
    panic("the counts add up to the layouts times the truffles")
  }

  shares
}

fn Counted.adds_up(self, weights: Counts, shares: Counts) -> Bool {
  var sums = Counts.zeros(3, weights.limbs + 2)
  limbs = sums.limbs
  for patch in @patches {
    wide.add_product(edit sums.at(0), shares.at(patch.number), [u64(patch.size)])
  }

  for k in 0..weights.size() {
    sums.at(2).fill(0)
    wide.add_low_product(edit sums.at(2), weights.at(k), @layouts.at(k))
    wide.add_product(edit sums.words[limbs..2 * limbs], sums.words[2 * limbs..], [u64(@fewest + k)])
  }

  sums.at(0) == sums.at(1)
}
