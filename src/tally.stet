// Counts a part's layouts along the moves that its sweep found.
//
// A pass up the plan counts the ways to reach each state, separately for each number of truffles.
// A pass back down, in shares.stet, then gives each patch its share of them.
part shares

import ./binomial
import ./budget { Budget, OverBudget, word_bytes }
import ./counts { Counts, Term, WeightWidths, Widths, limbs_for, limbs_for_sum }
import ./parts { Part }
import ./plan { Join }
import ./sweep { Move, Sweep, move_bytes }

// A state is reached with `size` different totals from `fewest` on. Its counts begin at `start`,
// among those of its piece.
data Span { fewest: u32, size: u32, start: u32 }

// A piece has `states` spans from `first` on, and `size` counts of up to `bits` bits. A join's
// moves end at `moves_end`, and take `work` products.
data Piece { first: Int, states: Int, size: Int, limbs: Size, bits: Int, moves_end: Int, work: Int }

// One of these can be reused for part after part. It numbers the states afresh, without the dead
// ones.
pub type Tally {
  pub readonly work: Int = 0,  // This is how many products a pass takes.
  patch_sizes: List<Int> = [],
  pieces: List<Piece> = [],
  joins: List<Join> = [],
  moves: List<Move> = [],
  spans: List<Span> = [],
  words: List<List<u64>> = [],  // These are each piece's counts.
  stage: Stage = :numbering,
  done: Int = 0,     // This is how many of the stage's items are done.
  states: Int = 0,   // This is how many have been numbered.
  counted: Int = 0,  // This is how many pieces have their counts.
  is_swapped: Bool = false,
}

// Each join is read in the first two passes, and later counted in the others.
type Stage = numbering | copying | opening | spanning | placing | clearing | multiplying | measuring

// The lists that are only needed during a pass. If a pass down is cut short, this is what carries
// it on, so it can't be used for another until then.
pub type Scratch {
  numbers: List<u32> = [],
  waiting: List<Counts> = [],
  spare: List<List<u64>> = [],
  descent: Descent = Descent {},
}

pub fn Tally.new() -> Tally { Tally {} }

pub fn Scratch.new() -> Scratch { Scratch {} }

// Reads a finished sweep's patches.
pub fn Tally.start(edit self, part: Part, sweep: Sweep, edit scratch: Scratch) {
  @patch_sizes.clear()
  @patch_sizes.extend(part.sizes)
  @pieces.clear()
  @joins.clear()
  @moves.clear()
  @moves.reserve_exact(sweep.steps.sum(step => step.end - step.start))
  @spans.clear()
  scratch.numbers.grow_to(sweep.firsts[part.patch_count()], 0)
  for patch, fewest in sweep.fewest {
    @add_piece(@spans.size, sweep.state_count(patch))
    for at in 0..sweep.state_count(patch) {
      scratch.numbers[@spans.size] = u32(@spans.size)
      @spans.push(Span { fewest: u32(fewest + at), size: 1, start: u32(at) })
    }
  }

  (@work, @stage, @done, @states, @counted) = (0, :numbering, 0, @spans.size, 0)
}

// This is the time of writing a move or a span, which each have three numbers.
const copy_work = 2

// Copies what else it needs of the sweep, which can then be freed.
pub fn Tally.read(edit self, sweep: Sweep, edit scratch: Scratch, edit budget: Budget) {
  edit numbers = scratch.numbers
  budget.grow(edit numbers, sweep.is_live.size, 0, work: 0, extra: sweep.is_live.size / 2)
  for step in sweep.steps[@joins.size..] {
    if @stage is :numbering {
      (first, count) = (sweep.firsts[@pieces.size], sweep.state_count(@pieces.size))
      budget.in_batches(edit @done, count, work: 0, extra: count / 2, (start, end) => {
        var next = @states
        for state in first + start..first + end {
          numbers[state] = u32(next)
          next += Int(sweep.is_live[state])
        }

        @states = next
      })

      @stage = :copying
    }

    moves = sweep.moves[step.start..step.end]
    extra = copy_work * moves.size
    budget.in_batches(edit @done, moves.size, work: 0, extra, (start, end) => {
      for move in moves[start..end] {
        @moves.push(Move {
          left: numbers[move.left],
          right: numbers[move.right],
          to: numbers[move.to],
        })
      }
    })

    last = @pieces[@pieces.size - 1]
    @add_piece(last.first + last.states, @states - (last.first + last.states))
    @joins.push(step.join)
    @stage = :numbering
  }

  unreached = Span { fewest: u32.max_value(), size: 0, start: 0 }
  budget.grow(edit @spans, @states, unreached, work: 0, extra: copy_work * @states)
  if numbers.size > large_list { numbers = [] }
  @stage = :opening
}

// A list with more items than this is freed once it's done with, and not kept for the next part.
const large_list = 1 << 14

inline fn Tally.add_piece(edit self, first: Int, states: Int) {
  moves_end = @moves.size
  @pieces.push(Piece { first, states, size: states, limbs: 1, bits: 0, moves_end, work: 0 })
}

pub fn Tally.count(edit self, edit budget: Budget) {
  @words.grow_to(@pieces.size, [])
  while @patch_sizes.get(@counted) is some(size) {
    edit piece = @pieces[@counted]
    fewest = Int(@spans[piece.first].fewest)
    piece.limbs = limbs_for(binomial.bits_for(size, fewest + piece.states - 1))
    budget.spend(word_bytes * (fewest + piece.states) * piece.limbs)
    edit words = @words[@counted]
    words.clear()
    words.grow_to(piece.states * piece.limbs, 0)
    binomial.fill_row(size, fewest, piece.limbs, edit words)
    piece.bits = counts.widest(words, piece.limbs)
    @counted += 1
  }

  while @counted < @pieces.size {
    @place_join(@counted, edit budget)
    @count_join(@counted, edit budget)
    (@stage, @counted) = (:opening, @counted + 1)
  }
}

// Finds where each of the piece's states has its counts, and how wide they are.
inline fn Tally.place_join(edit self, number: Int, edit budget: Budget) {
  edit join = @joins[number - @patch_sizes.size]
  edit moves = @moves[@pieces[number - 1].moves_end..@pieces[number].moves_end]
  if @stage is :opening {
    // The inner loops run along the left side, so that should have the longer spans.
    @is_swapped = @spans[moves[0].right].size > @spans[moves[0].left].size
    if @is_swapped { join = Join { left: join.right, right: join.left } }
    (@stage, @pieces[number].size) = (:spanning, 0)
  }

  if @stage is :spanning {
    // This pays for the tally's own copy of the moves, which `read` only took time for.
    budget.in_batches(edit @done, moves.size, move_bytes * moves.size, extra: 0, (start, end) => {
      if @is_swapped {
        for edit move in moves[start..end] { (move.left, move.right) = (move.right, move.left) }
      }

      @pieces[number].work += lay_out(moves[start..end], edit @spans)
    })

    @stage = :placing
  }

  if @stage is :placing {
    Piece { first, states, .. } = @pieces[number]
    budget.in_batches(edit @done, states, work: 0, extra: states, (start, end) => {
      var size = @pieces[number].size
      for edit span in @spans[first + start..first + end] {
        (span.size, span.start) = (span.size - span.fewest, u32(size))
        size += span.size
      }

      @pieces[number].size = size
    })

    // One side's count and the sum that it goes to decide the other's, so no sum has more products
    // than either side has counts.
    (left, right) = (@pieces[join.left], @pieces[join.right])
    @pieces[number].limbs = limbs_for_sum(min(left.size, right.size), left.bits, right.bits)
    @words[number].clear()
    @stage = :clearing
  }
}

inline fn Tally.count_join(edit self, number: Int, edit budget: Budget) {
  Piece { size, limbs, work, moves_end, .. } = @pieces[number]
  if @stage is :clearing {
    budget.grow(edit @words[number], size * limbs, 0, work: word_bytes * size * limbs)
    @stage = :multiplying
  }

  if @stage is :multiplying {
    join = @joins[number - @patch_sizes.size]
    moves = @moves[@pieces[number - 1].moves_end..moves_end]
    (left, right) = (@pieces[join.left].limbs, @pieces[join.right].limbs)
    widths = Widths { left, right, product: limbs }
    budget.in_batches(edit @done, moves.size, work * limbs, extra: 0, (start, end) => {
      var product = @words[number].take()
      (lefts, rights) = (@words[join.left][..], @words[join.right][..])
      multiply(moves[start..end], @spans, widths, lefts, rights, edit product)
      @words[number] = product
    })

    (@stage, @work) = (:measuring, @work + work)
  }

  budget.in_batches(edit @done, size, work: 0, extra: size, (start, end) => {
    bits = counts.widest(@words[number][start * limbs..end * limbs], limbs)
    @pieces[number].bits = max(@pieces[number].bits, bits)
  })
}

// Finds the first total of each state that the moves lead to, and sets its size to just past the
// last. Returns how many products the moves take.
inline fn lay_out(moves: [Move], edit spans: [Span]) -> Int {
  var work = 0
  for move in moves {
    (left, right) = (spans[move.left], spans[move.right])
    work += Int(left.size) * right.size
    edit span = spans[move.to]
    span.fewest = min(span.fewest, left.fewest + right.fewest)
    span.size = max(span.size, left.fewest + right.fewest + left.size + right.size - 1)
  }

  work
}

inline fn term_of(move: Move, spans: [Span]) -> Term {
  (left, right, to) = (spans[move.left], spans[move.right], spans[move.to])
  Term {
    left: left.start,
    left_size: left.size,
    right: right.start,
    right_size: right.size,
    product: to.start + (left.fewest + right.fewest - to.fewest),
  }
}

// The loops over limbs are unrolled for the usual widths, which each get their own copy.
inline fn with_known(widths: Widths, work: fn(Widths)) {
  match (widths.left, widths.right, widths.product) {
    (1, 1, 1) => work(Widths { left: 1, right: 1, product: 1 })
    (1, 1, 2) => work(Widths { left: 1, right: 1, product: 2 })
    (1, 1, 3) => work(Widths { left: 1, right: 1, product: 3 })
    (1, 1, 4) => work(Widths { left: 1, right: 1, product: 4 })
    (2, 1, 2) => work(Widths { left: 2, right: 1, product: 2 })
    (2, 1, 3) => work(Widths { left: 2, right: 1, product: 3 })
    (2, 1, 4) => work(Widths { left: 2, right: 1, product: 4 })
    (2, 2, 2) => work(Widths { left: 2, right: 2, product: 2 })
    (2, 2, 3) => work(Widths { left: 2, right: 2, product: 3 })
    (3, 1, 3) => work(Widths { left: 3, right: 1, product: 3 })
    else => work(widths)
  }
}

fn multiply(
  moves: [Move],
  spans: [Span],
  widths: Widths,
  left: [u64],
  right: [u64],
  edit product: [u64],
) {
  with_known(widths, known => {
    for move in moves {
      counts.add_product(term_of(move, spans), known, left, right, edit product)
    }
  })
}

// Returns the fewest truffles that any of the part's layouts has.
pub fn Tally.fewest(self) -> Int { @spans[@spans.size - 1].fewest }

// Lists how many of the part's layouts have its fewest truffles, how many have one more, and so on.
pub fn Tally.list_layouts(self, edit layouts: Counts) {
  layouts.limbs = @pieces[@pieces.size - 1].limbs
  layouts.words.clear()
  layouts.words.extend(@words[@pieces.size - 1])
}
