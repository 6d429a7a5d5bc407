// Finds states that can't be completed, by looking at two clues at a time.
//
// What one clue still needs must fit in the cells that only it smells, plus what the other still
// needs. Where clues are crowded, most states fail that, and each would have led to many more.
import ./budget { Budget }
import ./field { Field }
import ./packing { Packing }
import ./parts { Part }
import ./plan { Join }
import ./rows { Rows, transposed }

// Where a number is in a key. One that's always 0 has no bits.
data Place { word: Int = 0, shift: Shift = 0, mask: u64 = 0 }
type Shift = Int where 0 <= it < 64

// A state is dead if `more` is over `less` by more than `limit`.
data Check { more: Place, less: Place, limit: Int }

spec fn Place.number_in(self, keys: [u64], start: Int) -> Int {
  (keys.get(start + @word) else 0) >> @shift & @mask
}

// The state's key begins at `start`.
spec fn Check.passes(self, keys: [u64], start: Int) -> Bool {
  @more.number_in(keys, start) - @less.number_in(keys, start) <= @limit
}

// A part has far fewer cells than this allows.
spec fn Check.is_in_range(self, words: Int) -> Bool {
  max(@more.word, @less.word) < words
    and max(@more.mask, @less.mask) < 1 << 61
    and -(1 << 61) < @limit < 1 << 61
}

// Where a layout has the truffles of two clues. `shared` and `own` are outside the piece.
data Split { clue_inside: Size, other_inside: Size, shared: Size, clue_own: Size, other_own: Size }

// The patches are ranked in the order of the plan's leaves. A piece has those from `start` to
// `end`.
data Ranks { start: Int, end: Int }

pub type Lookahead {
  is_ready: Bool = false,
  patches_of: Rows<Int> = Rows.new(),
  ranks: List<Ranks> = [],
  inside: List<Int> = [],  // This and `overlaps` are all zeros between calls.
  overlaps: List<Int> = [],
  neighbors: List<Int> = [],
  checks: List<Check> = [],
  planes: List<u64> = [],
  piece: Int? = none,  // This is the piece that the checks are for.
  done: Int = 0,
}

pub fn Lookahead.new() -> Lookahead { Lookahead {} }

// Most parts never need it, so it only reads one when it's first used.
pub fn Lookahead.forget(edit self) { (@is_ready, @piece, @done) = (false, none, 0) }

fn Lookahead.prepare(edit self, part: Part, joins: [Join]) {
  @is_ready = true
  @patches_of = transposed(part.clues_of, part.needs.size)
  @inside.grow_to(part.needs.size, 0)
  @overlaps.grow_to(part.needs.size, 0)
  var sizes = List.filled(part.patch_count(), 1)
  for join in joins { sizes.push(sizes[join.left] + sizes[join.right]) }
  @ranks = List.filled(sizes.size, Ranks { start: 0, end: part.patch_count() })
  for at, join in reverse joins {
    Ranks { start, end } = @ranks[part.patch_count() + at]
    @ranks[join.left] = Ranks { start, end: start + sizes[join.left] }
    @ranks[join.right] = Ranks { start: start + sizes[join.left], end }
  }
}

// Clears the mark of each of the piece's states that's dead.
pub fn Lookahead.mark(
  edit self,
  part: Part,
  joins: [Join],
  packing: Packing,
  piece: Int,
  keys: [u64],
  edit is_live: [Bool],
  edit budget: Budget,
) {
  if not @is_ready { @prepare(part, joins) }
  if @piece != piece { @find_checks(part, packing, piece) }
  if @checks.is_empty() { return }
  (count, words) = (is_live.size, packing.words)
  @planes.grow_to(words * lanes, 0)

  // A check takes a unit of time for a whole vector of states. Laying out their keys is extra.
  work = @checks.size * count / lanes
  budget.in_batches(edit @done, count, work, extra: count / 2, (start, end) => {
    run(@checks, keys[start * words..], words, edit @planes, edit is_live[start..end])
  })
}

fn Lookahead.find_checks(edit self, part: Part, packing: Packing, piece: Int) {
  @piece = piece
  @checks.clear()
  for edge in packing.edges_of(piece) { @inside[edge.clue] = edge.inside }
  for edge in packing.edges_of(piece) {
    @find_neighbors(part, piece, edge.clue)
    for at in 0..@neighbors.size {
      other = @neighbors[at]
      overlap = replace(edit @overlaps[other], 0)
      @add_check(part, packing, edge.clue, other, overlap)
      if @inside[other] == 0 { @add_check(part, packing, other, edge.clue, overlap) }
    }
  }

  for edge in packing.edges_of(piece) { @inside[edge.clue] = 0 }
}

// Lists the other clues that share cells with this one outside the piece, and counts those cells.
fn Lookahead.find_neighbors(edit self, part: Part, piece: Int, clue: Int) {
  Ranks { start, end } = @ranks[piece]
  @neighbors.clear()
  for patch in @patches_of.row(clue) {
    if start <= @ranks[patch].start < end { continue }
    for other in part.clues_of.row(patch) {
      if other == clue { continue }
      if @overlaps[other] == 0 { @neighbors.push(other) }
      @overlaps[other] += part.sizes[patch]
    }
  }
}

// What `clue` still needs can't be over what `other` does by more than its own cells have room for.
fn Lookahead.add_check(
  edit self,
  part: Part,
  packing: Packing,
  clue: Int,
  other: Int,
  overlap: Int,
) {
  // Any layout that meets both clues passes the check.
  claim @checks == old @checks
    or (@checks.last() is some(check)
      and @checks == old @checks + [check]
      and check.more == @place_of(packing, other)
      and check.less == @place_of(packing, clue)
      and every split: Split {
        meets_both = split.clue_inside + split.shared + split.clue_own == part.needs[clue]
          and split.other_inside + split.shared + split.other_own == part.needs[other]
        has_room = split.clue_own <= packing.clue_sizes[clue] - @inside[clue] - overlap
        if meets_both and has_room { split.other_inside - split.clue_inside <= check.limit }
      })

  outside = packing.clue_sizes[clue] - @inside[clue]
  limit = outside - overlap - part.needs[clue] + part.needs[other]
  widest = min(part.needs[other], @inside[other]) - max(0, part.needs[clue] - outside)
  if widest <= limit { return }
  @checks.push(Check { more: @place_of(packing, other), less: @place_of(packing, clue), limit })
}

fn Lookahead.place_of(self, packing: Packing, clue: Int) -> Place {
  if @inside[clue] == 0 { return Place {} }
  Field { word, shift, width } = packing.fields[clue]
  Place { word, shift, mask: (u64(1) << width) - 1 }
}

const lanes = 16

// `planes` has a run for each word of a key.
simd fn run(checks: [Check], keys: [u64], words: Size, edit planes: [u64], edit is_live: [Bool]) {
  spec are_in_range = every check in checks { check.is_in_range(words) }
  claim if are_in_range {
    every state, is_kept in is_live { is_kept == passes_all(checks, keys, state * words) }
  }

  for first in 0..is_live.size by lanes {
    invariant if are_in_range {
      every state in 0..min(first, is_live.size) {
        is_live[state] == passes_all(checks, keys, state * words)
      }
    }

    count = min(lanes, is_live.size - first)
    spread_out(keys, words, first, count, edit planes)

    // The top bit is set if any check fails.
    var signs = [u64(0); lanes]
    for done, check in checks {
      invariant if are_in_range {
        every lane in 0..count {
          (signs[lane] >> 63 == 0) == passes_all(checks[..done], keys, (first + lane) * words)
        }
      }

      (mores, lesses) =
        (planes[check.more.word * lanes..][..lanes], planes[check.less.word * lanes..][..lanes])
      prove every lane in 0..count {
        start = (first + lane) * words
        if are_in_range {
          keys.get(start + check.more.word) == mores[lane]
            and keys.get(start + check.less.word) == lesses[lane]
        }
      } by {
        if are_in_range {
          prove is_in_plane(keys, (first + lane) * words, planes, check.more.word, lane)
          prove is_in_plane(keys, (first + lane) * words, planes, check.less.word, lane)
        }
      }

      spec before = signs
      for lane in 0..lanes {
        invariant if are_in_range {
          every each in 0..min(lane, count) {
            (signs[each] >> 63 == 0)
              == (before[each] >> 63 == 0 and check.passes(keys, (first + each) * words))
          }
        }

        signs[lane] = check.mark(signs[lane], mores[lane], lesses[lane])
      }
    }

    for lane in 0..count { is_live[first + lane] = signs[lane] >> 63 == 0 }
  }
}

spec fn passes_all(checks: [Check], keys: [u64], start: Int) -> Bool {
  every check in checks { check.passes(keys, start) }
}

inline fn Check.mark(self, sign: u64, more: u64, less: u64) -> u64 {
  claim if max(@more.mask, @less.mask) < 1 << 61 and -(1 << 61) < @limit < 1 << 61 {
    (result >> 63 == 0)
      == (sign >> 63 == 0
        and (more >> @more.shift & @more.mask) - (less >> @less.shift & @less.mask) <= @limit)
  }

  room = u64.wrap(@limit) +% (less >> @less.shift & @less.mask)
  sign | (room -% (more >> @more.shift & @more.mask))
}

inline fn spread_out(keys: [u64], words: Size, first: Int, count: Int, edit planes: [u64]) {
  proved require 0 <= count <= lanes
  claim every word in 0..words {
    every lane in 0..count {
      is_in_plane(keys, (first + lane) * words, planes, word, lane)
    }
  }

  if words == 1 and count == lanes { return planes[..lanes].copy_from(keys[first..first + lanes]) }
  for word in 0..words {
    for lane in 0..count {
      planes[word * lanes + lane] = keys[(first + lane) * words + word]
    }
  }
}

spec fn is_in_plane(keys: [u64], start: Int, planes: [u64], word: Int, lane: Int) -> Bool {
  planes.get(word * lanes + lane) == keys.get(start + word)
}
