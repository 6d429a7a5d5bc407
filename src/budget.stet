// A limit on the stages whose cost can far outgrow the board.
//
// A stage only spends where it can pause. If it fails with OverBudget, calling it again with the
// same arguments carries on from there, and nothing is paid for twice. The exception is the exact
// count that ends a `solve`, in `Odds.of` and `Joint.of`, which is never carried on.

pub data OverBudget {}

// A unit of work is a byte of a table that's built, or a pass of an inner loop. A table isn't
// refunded when it's freed, so one number limits both time and memory. A price whose name ends in
// `_bytes` pays for memory, and one that ends in `_work` pays for time. A plain product of sizes
// counts the passes of a loop, which mostly multiply one limb by another.
//
// `work` is what's left of a limit, which is never exceeded. `slice` is what's left of a call's
// allowance, which is overrun by its last step, so that even a tiny one makes headway. Both count
// down in every budget, but one that the caller didn't set starts out endless.
pub type Budget { pub readonly work: Size, pub readonly slice: Int, pub readonly is_sliced: Bool }

// It would take years to use this up.
pub const endless = 1 << 56

pub fn Budget.limited(work: Size) -> Budget { Budget { work, slice: endless, is_sliced: false } }

pub fn Budget.unlimited() -> Budget { Budget.limited(endless) }

pub fn Budget.sliced(slice: Size) -> Budget { Budget { work: endless, slice, is_sliced: true } }

// Some passes cost no `work`, since an earlier stage's price allows for them. They still take time,
// so they count as `extra`, which comes out of the slice alone. It's about a unit for each item
// that a pass reads and writes, and less for one that only fills or adds up a list. It's negative
// where a price is left for such a pass to pay.
pub inline fn Budget.spend(edit self, work: Size, extra: Int = 0) {
  if work > @work or @slice <= 0 { fail OverBudget {} }
  @work -= work
  @slice -= work + extra
}

// Runs a stage until it ends or has used up a smaller slice, and returns how much it used.
pub inline fn Budget.lend_slice<E>(
  edit self,
  most: Size,
  stage: fn(edit Budget) fails E | OverBudget,
) -> Int fails E | OverBudget {
  @spend(0)
  granted = min(most, @slice)
  var lent = Budget { work: @work, slice: granted, is_sliced: true }
  stage(edit lent) catch OverBudget(_) {}
  (@work, @slice) = (lent.work, @slice - (granted - lent.slice))
  granted - lent.slice
}

// The same, but for a smaller limit.
pub inline fn Budget.lend_work(
  edit self,
  most: Size,
  stage: fn(edit Budget) fails OverBudget,
) -> Size {
  granted = min(most, @work)
  var lent = Budget { ..self, work: granted }
  stage(edit lent) catch OverBudget(_) {}
  (@work, @slice) = (@work - (granted - lent.work), lent.slice)
  granted - lent.work
}

// Gives up at once on a stage that the limit has no room for.
pub inline fn Budget.check_room(self, work: Size) {
  if work > @work { fail OverBudget {} }
}

// This is the size of a limb of a count, or a word of a key.
pub const word_bytes = 8

// A link says that a clue smells a cell or a patch, and is kept in about three lists. With a wide
// scent, a board has far more links than cells.
pub const link_bytes = 3 * word_bytes

// A table of up to this many words fits in a cache. A step that jumps about in a larger one has to
// wait for memory, and costs more.
pub const cached_words = 1 << 17

// Visits as many of a pass's items as the slice has room for. The price is for all `count` of them.
// `done` says how many have been visited, and goes back to 0 after the last.
pub inline fn Budget.in_batches(
  edit self,
  edit done: Int,
  count: Size,
  work: Size,
  extra: Size,
  visit: fn(Int, Int),
) {
  // Most passes are tiny, so they get a copy of `visit` that knows its range.
  if done == 0 and @spends_all(work, extra) { return visit(0, count) }
  while done < count {
    start = done
    done = @spend_on_batch(start, count, work, extra)
    visit(start, done)
  }

  done = 0
}

// Grows a list in batches. The price is for all `size` items.
pub inline fn Budget.grow<T: Plain>(
  edit self,
  edit list: List<T>,
  size: Size,
  value: T,
  work: Size,
  extra: Size = 0,
) {
  if list.size >= size { return }
  is_unpaid = list.is_empty() or (work == 0 and not @is_sliced)
  if is_unpaid and @spends_all(work, extra) { return list.grow_to(size, value) }
  while list.size < size {
    end = @spend_on_batch(list.size, size, work, extra)

    // The list never has room for more than twice what's been paid for.
    list.reserve_exact(min(size, 1 << u64(end).bit_width()) - list.size)
    list.grow_to(end, value)
  }
}

inline fn Budget.spends_all(edit self, work: Size, extra: Size) -> Bool {
  if work > @work or work + extra >= @slice { return false }
  (@work, @slice) = (@work - work, @slice - (work + extra))
  true
}

// Returns where the batch ends.
fn Budget.spend_on_batch(edit self, start: Int, count: Size, work: Size, extra: Size) -> Int {
  @spend(0)
  price = work + extra
  end = if price <= @slice {
    count
  } else {
    min(count, start + scaled(count, @slice, price, :ceiling))
  }

  share = scaled(work, end, count, :floor) - scaled(work, start, count, :floor)
  time = scaled(price, end, count, :floor) - scaled(price, start, count, :floor)
  @spend(share, max(0, time - share))
  end
}

fn scaled(whole: Int, numerator: Int, denominator: Int, rounding: Round) -> Int {
  whole.mul_div(numerator, denominator, rounding) else panic("a share is no more than the whole")
}
