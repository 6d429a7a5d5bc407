// Sweeps a part by its plan, and records how the states of its pieces join.
//
// A state is one key of a piece. Partial layouts with the same key have the same futures, so they
// merge. A patch has a state for each number of truffles, and the whole part has a single one.
import ./budget { Budget, cached_words, word_bytes }
import ./lookahead { Lookahead }
import ./packing { Masks, Packing }
import ./parts { Impossible, Part }
import ./plan { Join }

// A state from each side of a join, and the one that they make. All the pieces' states are numbered
// in one sequence.
pub data Move { left: u32, right: u32, to: u32 }

// A join's moves. Its sides are arranged so that the left has more states.
pub data Step { join: Join, start: Int, end: Int }

// One of these is reused for part after part. Every move in its steps belongs to some layout.
pub type Sweep {
  pub readonly firsts: List<Int> = [],  // This is each piece's first state, and then their count.
  pub readonly fewest: List<Int> = [],  // This is how many truffles each patch's first state has.
  pub readonly steps: List<Step> = [],
  pub readonly moves: List<Move> = [],
  pub readonly is_live: List<Bool> = [],
  packing: Packing = Packing.new(),
  lookahead: Lookahead = Lookahead.new(),
  keys: List<u64> = [],
  masks: List<Masks> = [],
  buckets: List<u32> = [],
  sorted: List<u32> = [],
  slots: List<u32> = [],
  stage: Stage = :opening,
  done: Int = 0,  // This is how many of the stage's items are done.
  // This is how many states of its bucket the next right state has been tried with.
  tried: Int = 0,
  current: Step = Step { join: Join { left: 0, right: 0 }, start: 0, end: 0 },
  bits: Int = 0,  // This is how many bits a bucket's number has.
  pruned: Int = 0,
  kept: Int = 0,
}

// The passes of a join, in order. Its left states are either listed, or else sorted in four passes.
type Stage =
  | opening
  | listing
  | sizing
  | counting
  | summing
  | placing
  | pairing
  | clearing
  | merging
  | marking

pub fn Sweep.new() -> Sweep { Sweep {} }

// With fewer states than this, looking ahead costs more than it saves.
const many_states = 48

pub fn Sweep.start(edit self, part: Part, joins: [Join]) {
  @packing.pack(part, joins)
  @masks.grow_to(@packing.words, Masks {})
  @steps.clear()
  @current.end = 0
  @lookahead.forget()
  (@stage, @done, @tried, @pruned, @kept) = (:opening, 0, 0, 0, 0)
  @start_patches(part)
}

pub fn Sweep.run(edit self, part: Part, joins: [Join], edit budget: Budget) {
  words = @packing.words
  for at in @steps.size..joins.size {
    if @stage is :opening { @open(part, at, joins[at]) }

    // Each call gets its own copy of the loops, and the usual sizes are then unrolled.
    match words {
      1 => @join(1, edit budget)
      2 => @join(2, edit budget)
      else => @join(words, edit budget)
    }

    piece = part.patch_count() + at
    (first, end) = (@firsts[piece], @firsts[piece + 1])
    @is_live.grow_to(end, true)
    if end - first >= many_states {
      @lookahead.mark(
        part,
        joins,
        @packing,
        piece,
        @keys[first * words..],
        edit @is_live[first..],
        edit budget,
      )
    }

    @steps.push(@current)
    @stage = :opening
  }

  if @moves.size > large_sweep { (@keys, @sorted, @slots) = ([], [], []) }
  @prune(edit budget)
}

pub inline fn Sweep.state_count(self, piece: Int) -> Int { @firsts[piece + 1] - @firsts[piece] }

// Frees the lists if they're large, so that the counts can have their memory.
pub fn Sweep.shrink(edit self) {
  if @moves.size > large_sweep { self = Sweep {} }
}

const large_sweep = 1 << 14

// Returns how many truffles the patch has, if that's the same in every layout.
pub fn Sweep.only_truffles(self, patch: Int) -> Int? {
  states = @is_live[@firsts[patch]..@firsts[patch + 1]]
  first = try states.find(true)
  if states[first + 1..].has(true) { none } else { @fewest[patch] + first }
}

fn Sweep.start_patches(edit self, part: Part) {
  words = @packing.words
  @firsts.clear()
  @fewest.clear()
  var count = 0
  for patch, size in part.sizes {
    var fewest = 0, most = size
    for clue in part.clues_of.row(patch) {
      fewest = max(fewest, part.needs[clue] - (@packing.clue_sizes[clue] - size))
      most = min(most, part.needs[clue])
    }

    if fewest > most { fail Impossible {} }
    @firsts.push(count)
    @fewest.push(fewest)
    @keys.grow_to((count + most - fewest + 1) * words, 0)
    for word in 0..words {
      var ones: u64 = 0
      for edge in @packing.edges_of(patch) {
        field = @packing.fields[edge.clue]
        ones |= u64(field.word == word) << field.shift
      }

      for extra in 0..=most - fewest {
        @keys[(count + extra) * words + word] = u64(fewest + extra) * ones
      }
    }

    count += most - fewest + 1
  }

  @firsts.push(count)
  @is_live.clear()
  @is_live.grow_to(count, true)
}

// Below this many pairs, it's quicker to try them all than to sort one side.
const few_pairs = 96

inline fn Sweep.open(edit self, part: Part, at: Int, join: Join) {
  words = @packing.words
  @packing.masks_of(part, at, edit @masks[..words])
  is_swapped = @state_count(join.left) < @state_count(join.right)
  sides = if is_swapped { Join { left: join.right, right: join.left } } else { join }
  @current = Step { join: sides, start: @current.end, end: @current.end }

  // A pair has to complete each clue that's finished here, so only one bucket need be searched.
  (lefts, rights) = (@state_count(sides.left), @state_count(sides.right))
  if lefts * rights > few_pairs and @masks[..words].any(word => word.finished != 0) {
    (@stage, @bits) = (:sizing, u64(min(lefts, 8 * rights)).bit_width())
    @buckets.clear()
  } else {
    (@stage, @bits) = (:listing, 0)
    @buckets.grow_to(2, 0)
    (@buckets[0], @buckets[1]) = (0, 0)
  }
}

inline fn Sweep.join(edit self, words: Size, edit budget: Budget) {
  if @stage is :listing { @list_lefts(edit budget) } else { @sort_lefts(words, edit budget) }

  if @stage is :pairing {
    @pair_up(words, edit budget)
    if @current.end == @current.start { fail Impossible {} }
    @slots.clear()
    @stage = :clearing
  }

  pairs = @current.end - @current.start
  if @stage is :clearing {
    budget.grow(edit @slots, slots_for(pairs), 0, work: 0, extra: slot_bytes * pairs)
    @firsts.push(@firsts[@firsts.size - 1])
    @stage = :merging
  }

  if @stage is :merging {
    edit next = @firsts[@firsts.size - 1]
    extra = (lookup_work + word_bytes * words) * pairs
    budget.in_batches(edit @done, pairs, work: 0, extra, (start, end) => {
      @keys.grow_to((next + end - start) * words, 0)
      edit moves = @moves[@current.start..][start..end]
      for at in 0..moves.size by moves_per_run {
        edit run = moves[at..min(moves.size, at + moves_per_run)]
        if @slots.size > 2 * cached_words {
          find_known(edit run, @keys, @slots, @masks[..words], words)
        }

        next = merge(edit run, edit @keys, edit @slots, @masks[..words], words, next)
      }
    })

    @stage = :marking
  }
}

// Each collision is a wrong branch, so a table is kept nearly empty for as long as it fits a cache.
inline fn slots_for(pairs: Size) -> Int {
  1 << u64(max(pairs + pairs / 2, min(4 * pairs + 8, 1 << 16))).bit_width()
}

// Puts all the live states in one bucket.
inline fn Sweep.list_lefts(edit self, edit budget: Budget) {
  (first, count) = (@firsts[@current.join.left], @state_count(@current.join.left))
  budget.in_batches(edit @done, count, work: 0, extra: count, (start, end) => {
    @sorted.grow_to(end, 0)
    var live = @buckets[1]
    for at, is_kept in @is_live[first + start..first + end] {
      @sorted[live] = u32(first + start + at)
      live += u32(is_kept)
    }

    @buckets[1] = live
  })

  @stage = :pairing
}

// Sorts the states by the hash of the clues that are being finished. The dead ones come last.
inline fn Sweep.sort_lefts(edit self, words: Size, edit budget: Budget) {
  (first, count) = (@firsts[@current.join.left], @state_count(@current.join.left))
  (bits, buckets) = (@bits, 1 << @bits)
  if @stage is :sizing {
    budget.grow(edit @sorted, count, 0, work: 0, extra: count / 2)
    budget.grow(edit @buckets, buckets + 1, 0, work: 0, extra: buckets / 4)
    @stage = :counting
  }

  (keys, is_live, masks) = (@keys[first * words..], @is_live[first..][..count], @masks[..words])
  edit starts = @buckets[..]
  if @stage is :counting {
    budget.in_batches(edit @done, count, work: 0, extra: count, (start, end) => {
      for at in start..end {
        starts[bucket_of(keys, is_live, masks, words, at, bits)] += 1
      }
    })

    @stage = :summing
  }

  if @stage is :summing {
    budget.in_batches(edit @done, buckets, work: 0, extra: buckets / 4, (start, end) => {
      for bucket in start..end { starts[bucket + 1] += starts[bucket] }
    })

    @stage = :placing
  }

  if @stage is :placing {
    // This takes twice as long as counting did, since it writes to two lists out of order.
    edit sorted = @sorted[..]
    budget.in_batches(edit @done, count, work: 0, extra: 2 * count, (start, end) => {
      for at in reverse count - end..count - start {
        edit place = starts[bucket_of(keys, is_live, masks, words, at, bits)]
        place -= 1
        sorted[place] = u32(first + at)
      }
    })

    @stage = :pairing
  }
}

// Adds a move for each pair of states that the clues allow, in order of the right one.
inline fn Sweep.pair_up(edit self, words: Size, edit budget: Budget) {
  (masks, bits) = (@masks[..words], @bits)
  (first, end) = (@firsts[@current.join.right], @firsts[@current.join.right + 1])

  // A limit allows here for the key and slots of the new state that a move may lead to. A slice
  // pays for those as they're made, which takes far longer than this does.
  state_bytes = slot_bytes + word_bytes * words
  pair_work = work_of_pair(@state_count(@current.join.left), words, bits)
  var count = @current.end, right = first + @done, tried = @tried
  while right < end {
    if not @is_live[right] {
      right += 1
      continue
    }

    key = @keys[right * words..][..words]
    bucket = hash(words, bits, word => masks[word].needs - (key[word] & masks[word].finished))
    rest = @sorted[@buckets[bucket] + tried..@buckets[bucket + 1]]
    lefts = rest.first_items(pairs_per_step)
    @moves.grow_to(count + lefts.size, Move { left: 0, right: 0, to: 0 })
    kept = allowed(@keys, masks, words, lefts, u32(right), edit @moves[count..])

    // A pair that's allowed pays for a pass of the loop, its move and the state that it may make.
    move_price = 1 + move_bytes + state_bytes + wait_of_move(count - @current.start)
    work = (lefts.size - kept) * pair_work + kept * move_price
    budget.spend(work, extra: 1 - kept * state_bytes) catch over {
      (@current.end, @done, @tried) = (count, right - first, tried)
      fail over
    }

    count += kept
    if lefts.size < rest.size { tried += lefts.size } else { (right, tried) = (right + 1, 0) }
  }

  (@current.end, @done, @tried) = (count, 0, 0)
}

// Returns the time of trying a pair that isn't allowed. A bucket's states lie far apart, so once
// their keys outgrow a cache, it has to wait for each one.
inline fn work_of_pair(lefts: Int, words: Size, bucket_bits: Int) -> Size {
  words + if bucket_bits > 0 and lefts * words > cached_words { miss_work } else { 0 }
}

// Once a join has so many moves that no cache holds much of them, merging one waits about four
// times.
inline fn wait_of_move(moves: Int) -> Size {
  if moves > 16 * cached_words { 4 * miss_work } else { 0 }
}

// This is the time of one wait for memory.
const miss_work = 6

// This is the time of finding a key's slot in the table.
const lookup_work = 8

// A move is three u32s, and a slot is one.
pub const move_bytes = 12
const slot_bytes = 4

// Pairing can pause after this many.
const pairs_per_step = 128

inline fn bucket_of(
  keys: [u64],
  is_live: [Bool],
  masks: [Masks],
  words: Size,
  at: Int,
  bits: Int,
) -> Int {
  bucket = hash(words, bits, word => keys[at * words + word] & masks[word].finished)
  max(bucket, Int(not is_live[at]) << bits)
}

// Every pair is written, and only those that are allowed are kept. A branch would often be wrong.
inline fn allowed(
  keys: [u64],
  masks: [Masks],
  words: Size,
  lefts: [u32],
  right: u32,
  edit moves: [Move],
) -> Int {
  claim 0 <= result <= moves.size
    and moves[..result] == plain_allowed(keys, masks, words, lefts, right)

  var count = 0
  for left in lefts {
    var is_allowed = true
    for word in 0..words {
      invariant is_allowed
        == every each in 0..word { allows_word(keys, masks, words, left, right, each) }

      sum = keys[Int(left) * words + word] + keys[Int(right) * words + word]
      is_allowed = is_allowed & masks[word].allows(sum)
    }

    moves[count] = Move { left, right, to: 0 }
    count += Int(is_allowed)
  }

  count
}

spec fn plain_allowed(keys: [u64], masks: [Masks], words: Int, lefts: [u32], right: u32) -> [Move] {
  lefts
    .filter(left => every word in 0..words { allows_word(keys, masks, words, left, right, word) })
    .map(left => Move { left, right, to: 0 })
}

spec fn allows_word(
  keys: [u64],
  masks: [Masks],
  words: Int,
  left: Int,
  right: Int,
  word: Int,
) -> Bool {
  sum = (keys.get(left * words + word) else 0) +% (keys.get(right * words + word) else 0)
  masks.get(word) is some(mask) and mask.allows(sum)
}

// A run's slots and keys are still in the cache when it's merged.
const moves_per_run = 256

// Numbers the moves whose keys are in the first slot that they try. Unlike those in `merge`, these
// lookups don't depend on each other, so in a large table they wait for memory side by side.
inline fn find_known(edit moves: [Move], keys: [u64], slots: [u32], masks: [Masks], words: Size) {
  bits = u64(slots.size).trailing_zeros()
  for edit move in moves {
    move.to = slots[hash(words, bits, word => key_after(move, keys, masks, words, word))]
  }

  for edit move in moves {
    var difference: u64 = 0
    for word in 0..words {
      difference |= keys[Int(move.to) * words + word] ^ key_after(move, keys, masks, words, word)
    }

    move.to *= u32(difference == 0)
  }
}

// Returns one word of the key that a move leads to.
inline fn key_after(move: Move, keys: [u64], masks: [Masks], words: Size, word: Int) -> u64 {
  sum = keys[Int(move.left) * words + word] + keys[Int(move.right) * words + word]
  sum & ~masks[word].finished
}

// Numbers the distinct keys that the moves lead to, from `first`, and returns the next number. A
// slot holds one of those numbers or 0, and there are more slots than moves. A move may be numbered
// already.
inline fn merge(
  edit moves: [Move],
  edit keys: [u64],
  edit slots: [u32],
  masks: [Masks],
  words: Size,
  first: Int,
) -> Int {
  bits = u64(slots.size).trailing_zeros()
  var next = first
  for edit move in moves {
    if move.to != 0 { continue }
    for word in 0..words {
      keys[next * words + word] = key_after(move, keys, masks, words, word)
    }

    var slot = hash(words, bits, word => keys[next * words + word])
    while is_other(keys, words, slots[slot], next) { slot = (slot + 1) & (slots.size - 1) }
    is_new = slots[slot] == 0
    move.to = slots[slot] + u32(next) * u32(is_new)
    slots[slot] = move.to
    next += Int(is_new)
  }

  next
}

inline fn is_other(keys: [u64], words: Size, held: Int, state: Int) -> Bool {
  var difference: u64 = 0
  for word in 0..words {
    difference |= keys[held * words + word] ^ keys[state * words + word]
  }

  difference * u64(held != 0) != 0
}

inline fn hash(words: Size, bits: Int, word_at: fn(Int) -> u64) -> Int {
  var mixed: u64 = 0
  for word in 0..words {
    mixed = (mixed ^ mixed >> 32 ^ word_at(word)) *% 0x9e37_79b9_7f4a_7c15
  }

  Int(mixed >> 1 >> (63 - bits))
}

// Drops the moves that don't lead to the whole part's state.
fn Sweep.prune(edit self, edit budget: Budget) {
  if @pruned == 0 and @done == 0 { @is_live[..@is_live.size - 1].fill(false) }
  while @pruned < @steps.size {
    edit step = @steps[@steps.size - 1 - @pruned]
    edit moves = @moves[step.start..step.end]
    budget.in_batches(edit @done, moves.size, work: 0, extra: moves.size, (start, end) => {
      kept = keep_live(edit moves[start..end], edit @is_live)
      if start > @kept {
        for at in 0..kept { moves[@kept + at] = moves[start + at] }
      }

      @kept += kept
    })

    step.end = step.start + replace(edit @kept, 0)
    @pruned += 1
  }
}

inline fn keep_live(edit moves: [Move], edit is_live: [Bool]) -> Int {
  spec useful = (old moves).filter(move => (old is_live).get(move.to) == true)
  claim 0 <= result <= moves.size and moves[..result] == useful
  claim every state, is_kept in is_live {
    is_kept
      == ((old is_live)[state] or any move in useful { move.left == state or move.right == state })
  }

  var kept = 0
  for at in 0..moves.size {
    invariant 0 <= kept <= at and moves[at..] == (old moves)[at..]

    move = moves[at]
    moves[kept] = move
    kept += Int(is_live[move.to])
  }

  for move in moves[..kept] { (is_live[move.left], is_live[move.right]) = (true, true) }
  kept
}
