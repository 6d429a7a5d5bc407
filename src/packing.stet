// Packs the unfinished clues of a plan's pieces into words.
//
// A clue is unfinished in a piece that has some of its cells but not all. It then has a bit field
// that holds how many truffles those cells have, with a guard bit above that's kept at 0. The words
// of all the fields are a key. A clue has the same field in every piece, so adding two keys joins
// two states. Clues that are never unfinished side by side can share their bits.
part proofs/packing

import ./field { Field, allocate, are_ends, from_to }
import ./parts { Part }
import ./plan { Edge, Join }
import ./rows { Rows }

// What a join checks in one word of a key. It only looks at the clues that both sides have.
pub data Masks {
  guards: u64 = 0,
  lifts: u64 = 0,                   // Adding this sets the guard of a field that has enough.
  ceilings: u64 = u64.max_value(),  // Taking a field from this keeps its guard, unless it's over.
  finished: u64 = 0,                // These are the bits of the clues that the join finishes.
  needs: u64 = 0,                   // This is what those bits must come to.
}

// Says whether every clue can still be met, given the sum of two states' words.
pub inline fn Masks.allows(self, sum: u64) -> Bool {
  (sum +% @lifts) & (@ceilings -% sum) & @guards == @guards
}

// A join allows from `fewest` to `most` in the field, and each of its sides has no more than
// `most`.
spec data Limit { field: Field, fewest: Int, most: Int }

spec fn Limit.is_met_by(self, sum: u64) -> Bool { @fewest <= @field.count_in(sum) <= @most }

spec fn is_sum_of_two(sum: u64, limits: [Limit]) -> Bool {
  every limit in limits { limit.field.count_in(sum) <= 2 * limit.most }
}

// Says that each limit fits in its field, and that no two fields share a bit.
spec fn are_apart(limits: [Limit]) -> Bool {
  last = limits.last() else return true
  rest = limits[..limits.size - 1]
  are_apart(rest) and last.fits_beside(bits_of(rest))
}

spec fn Limit.fits_beside(self, used: u64) -> Bool {
  @field.is_in_a_word()
    and 0 <= @fewest <= @most < 1 << @field.width
    and used & @field.all_bits() == 0
}

spec fn bits_of(limits: [Limit]) -> u64 {
  last = limits.last() else return 0
  bits_of(limits[..limits.size - 1])
    | if last.field.is_in_a_word() { last.field.all_bits() } else { 0 }
}

inline fn Masks.include(edit self, field: Field, fewest: Int, most: Int) {
  spec limit = Limit { field, fewest, most }
  claim if limit.fits_beside(0) { @adds_to(old self, limit) }

  @guards |= field.guard()
  @lifts |= field.guard() - (u64(fewest) << field.shift)
  @ceilings = (@ceilings & ~field.value_bits()) | (u64(most) << field.shift)
}

// One of these is reused for part after part, so that a small one allocates nothing.
pub type Packing {
  pub readonly words: Size = 1,
  pub readonly clue_sizes: List<Int> = [],
  pub readonly fields: List<Field> = [],
  edges: Rows<Edge> = Rows.new(),   // These are each piece's unfinished clues.
  shared: Rows<Edge> = Rows.new(),  // These are the clues that both sides of each join have.
  inside: List<u32> = [],
  used: List<u64> = [],
}

pub fn Packing.new() -> Packing { Packing {} }

pub fn Packing.pack(edit self, part: Part, joins: [Join]) {
  // Each clue's field is wide enough for all that it needs.
  claim @fields.size == part.needs.size
  claim every clue, field in @fields { field.width >= 0 and part.needs[clue] < 1 << field.width }

  @clue_sizes.clear()
  @clue_sizes.grow_to(part.needs.size, 0)
  for patch, size in part.sizes {
    for clue in part.clues_of.row(patch) { @clue_sizes[clue] += size }
  }

  @find_edges(part, joins)
  @fields.clear()
  var shift = 0
  for need in part.needs {
    @fields.push(Field { word: 0, shift, width: u64(need).bit_width() })
    shift += u64(need).bit_width() + 1
  }

  @words = 1
  if shift > 64 { @share_bits(part.patch_count(), joins.size) }
}

fn Packing.find_edges(edit self, part: Part, joins: [Join]) {
  @edges.clear()
  @shared.clear()
  @inside.grow_to(part.needs.size, 0)
  for patch, size in part.sizes {
    for clue in part.clues_of.row(patch) {
      if size < @clue_sizes[clue] { @edges.add(Edge { clue: u32(clue), inside: u32(size) }) }
    }

    @edges.end_row()
  }

  for join in joins {
    for edge in @edges.row(join.right) { @inside[edge.clue] = edge.inside }
    (left_start, left_end) = @edges.bounds(join.left)
    for at in left_start..left_end {
      left = @edges.item(at)
      edge = Edge { ..left, inside: left.inside + replace(edit @inside[left.clue], 0) }
      if edge.inside > left.inside { @shared.add(edge) }
      if edge.inside < @clue_sizes[edge.clue] { @edges.add(edge) }
    }

    (right_start, right_end) = @edges.bounds(join.right)
    for at in right_start..right_end {
      edge = @edges.item(at)
      if replace(edit @inside[edge.clue], 0) != 0 { @edges.add(edge) }
    }

    @edges.end_row()
    @shared.end_row()
  }
}

// Going down from the last join, a clue takes any bits that are free where it's finished.
fn Packing.share_bits(edit self, patch_count: Int, join_count: Int) {
  claim @fields.size == old @fields.size
  claim every clue, field in @fields { field.width == (old @fields)[clue].width }

  @used.clear()
  for at in reverse 0..join_count {
    @used.fill(0)
    for edge in @edges.row(patch_count + at) {
      @used[@fields[edge.clue].word] |= @fields[edge.clue].all_bits()
    }

    for edge in @shared.row(at) {
      if edge.inside < @clue_sizes[edge.clue] { continue }
      @fields[edge.clue] = allocate(edit @used, @fields[edge.clue].width)
    }
  }

  @words = max(1, @used.size)
}

pub inline fn Packing.edges_of(self, piece: Int) -> [Edge] { @edges.row(piece) }

// Fills in a join's masks, one for each word.
pub inline fn Packing.masks_of(self, part: Part, join: Int, edit masks: [Masks]) {
  // A word is allowed just if each of its clues has no more than it needs, and can still get
  // enough.
  claim every at, word in masks {
    limits = @limits_in(at, part, @shared.row(join))
    if are_apart(limits) {
      every sum: u64 {
        if is_sum_of_two(sum, limits) {
          word.allows(sum) == every limit in limits { limit.is_met_by(sum) }
        }
      }
    }
  }

  masks.fill(Masks {})
  edges = @shared.row(join)
  for done, edge in edges {
    invariant every at, word in masks {
      limits = @limits_in(at, part, edges[..done])
      if are_apart(limits) { word.enforces(limits) }
    }

    spec before = masks
    (field, need) = (@fields[edge.clue], part.needs[edge.clue])
    outside = @clue_sizes[edge.clue] - edge.inside
    edit word = masks[field.word]
    word.include(field, max(0, need - outside), need)
    if outside == 0 {
      word.finished |= field.value_bits()
      word.needs |= u64(need) << field.shift
    }

    spec earlier = @limits_in(field.word, part, edges[..done])
    spec limit = Limit { field, fewest: max(0, need - outside), most: need }
    prove if are_apart(earlier + [limit]) { masks[field.word].enforces(earlier + [limit]) } by {
      includes(before[field.word], masks[field.word], earlier, limit)
    }
  }
}

spec fn Packing.limits_in(self, word: Int, part: Part, edges: [Edge]) -> [Limit] {
  edge = edges.last() else return []
  earlier = @limits_in(word, part, edges[..edges.size - 1])
  field = @fields.get(edge.clue) else return earlier
  need = part.needs.get(edge.clue) else 0
  outside = (@clue_sizes.get(edge.clue) else 0) - edge.inside
  if field.word != word { return earlier }
  earlier + [Limit { field, fewest: max(0, need - outside), most: need }]
}
