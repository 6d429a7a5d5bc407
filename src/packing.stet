// Packs the unfinished clues of a plan's pieces into words.
//
// A clue is unfinished in a piece that has some of its cells but not all. It then has a bit field
// that holds how many truffles those cells have, with a guard bit above that's kept at 0. The words
// of all the fields are a key. A clue has the same field in every piece, so adding two keys joins
// two states. Clues that are never unfinished side by side can share their bits.
import ./field { Field, allocate }
import ./parts { Part }
import ./plan { Edge, Join }

// What a join checks in one word of a key. It only looks at the clues that both sides have.
pub data Masks {
  guards: u64 = 0,
  lifts: u64 = 0,                   // Adding this sets the guard of a field that has enough.
  ceilings: u64 = u64.max_value(),  // Taking a field from this keeps its guard, unless it's over.
  finished: u64 = 0,                // These are the bits of the clues that the join finishes.
  needs: u64 = 0,                   // This is what those bits must come to.
}

// Says whether every clue can still be met, given the sum of two states' words.
pub inline fn Masks.allows(self, sum: u64) -> Bool {
  (sum +% @lifts) & (@ceilings -% sum) & @guards == @guards
}

fn Masks.include(edit self, field: Field, fewest: Int, most: Int) {
  @guards |= field.guard()
  @lifts |= field.guard() - (u64(fewest) << field.shift)
  @ceilings = (@ceilings & ~field.value_bits()) | (u64(most) << field.shift)
}

// One of these is reused for part after part, so that a small one allocates nothing.
pub type Packing {
  pub readonly words: Size = 1,
  pub readonly clue_sizes: List<Int> = [],
  pub readonly fields: List<Field> = [],
  edges: Runs = Runs {},   // These are each piece's unfinished clues.
  shared: Runs = Runs {},  // These are the clues that both sides of each join have.
  inside: List<u32> = [],
  used: List<u64> = [],
}

type Runs { items: List<Edge> = [], ends: List<Int> = [0] }

inline fn Runs.run(self, at: Int) -> [Edge] { @items[@ends[at]..@ends[at + 1]] }

inline fn Runs.end_run(edit self) { @ends.push(@items.size) }

inline fn Runs.clear(edit self) {
  @items.clear()
  @ends.truncate(1)
}

pub fn Packing.new() -> Packing { Packing {} }

pub fn Packing.pack(edit self, part: Part, joins: [Join]) {
  @clue_sizes.clear()
  @clue_sizes.grow_to(part.needs.size, 0)
  for patch, size in part.sizes {
    for clue in part.clues_of.row(patch) { @clue_sizes[clue] += size }
  }

  @find_edges(part, joins)
  @fields.clear()
  var shift = 0
  for need in part.needs {
    @fields.push(Field { word: 0, shift, width: u64(need).bit_width() })
    shift += u64(need).bit_width() + 1
  }

  @words = 1
  if shift > 64 { @share_bits(part.patch_count(), joins.size) }
}

fn Packing.find_edges(edit self, part: Part, joins: [Join]) {
  @edges.clear()
  @shared.clear()
  @inside.grow_to(part.needs.size, 0)
  for patch, size in part.sizes {
    for clue in part.clues_of.row(patch) {
      if size < @clue_sizes[clue] {
        @edges.items.push(Edge { clue: u32(clue), inside: u32(size) })
      }
    }

    @edges.end_run()
  }

  for join in joins {
    for edge in @edges.run(join.right) { @inside[edge.clue] = edge.inside }
    for at in @edges.ends[join.left]..@edges.ends[join.left + 1] {
      left = @edges.items[at]
      edge = Edge { ..left, inside: left.inside + replace(edit @inside[left.clue], 0) }
      if edge.inside > left.inside { @shared.items.push(edge) }
      if edge.inside < @clue_sizes[edge.clue] { @edges.items.push(edge) }
    }

    for at in @edges.ends[join.right]..@edges.ends[join.right + 1] {
      edge = @edges.items[at]
      if replace(edit @inside[edge.clue], 0) != 0 { @edges.items.push(edge) }
    }

    @edges.end_run()
    @shared.end_run()
  }
}

// Going down from the last join, a clue takes any bits that are free where it's finished.
fn Packing.share_bits(edit self, patch_count: Int, join_count: Int) {
  @used.clear()
  for at in reverse 0..join_count {
    @used.fill(0)
    for edge in @edges.run(patch_count + at) {
      @used[@fields[edge.clue].word] |= @fields[edge.clue].all_bits()
    }

    for edge in @shared.run(at) {
      if edge.inside < @clue_sizes[edge.clue] { continue }
      @fields[edge.clue] = allocate(edit @used, @fields[edge.clue].width)
    }
  }

  @words = max(1, @used.size)
}

pub inline fn Packing.edges_of(self, piece: Int) -> [Edge] { @edges.run(piece) }

// Fills in a join's masks, one for each word.
pub inline fn Packing.masks_of(self, part: Part, join: Int, edit masks: [Masks]) {
  masks.fill(Masks {})
  for edge in @shared.run(join) {
    (field, need) = (@fields[edge.clue], part.needs[edge.clue])
    outside = @clue_sizes[edge.clue] - edge.inside
    edit word = masks[field.word]
    word.include(field, max(0, need - outside), need)
    if outside == 0 {
      word.finished |= field.value_bits()
      word.needs |= u64(need) << field.shift
    }
  }
}
