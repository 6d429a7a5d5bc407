// Counts a part's layouts along the moves that its sweep found.
//
// A pass up the plan counts the ways to reach each state, separately for each number of truffles.
// A pass back down, in shares.stet, then gives each patch its share of them.
part shares

import ./binomial
import ./budget { Budget }
import ./counts { Counts, Term, WeightWidths, Widths, limbs_for, limbs_for_sum }
import ./parts { Part }
import ./plan { Join }
import ./sweep { Move, Sweep }

// A state is reached with `size` different totals from `fewest` on. Its counts begin at `start`,
// among those of its piece.
data Span { fewest: u32, size: u32, start: u32 }

// A piece has `states` spans from `first` on, and `size` counts of up to `bits` bits. A join's
// moves end at `moves_end`.
data Piece { first: Int, states: Int, size: Int, limbs: Size, bits: Int, moves_end: Int }

// One of these can be reused for part after part. It numbers the states afresh, without the dead
// ones.
pub type Tally {
  pub readonly work: Int = 0,  // This is how many products a pass takes.
  patch_sizes: List<Int> = [],
  pieces: List<Piece> = [],
  joins: List<Join> = [],
  moves: List<Move> = [],
  spans: List<Span> = [],
  words: List<List<u64>> = [],  // These are each piece's counts.
}

// The lists that are only needed during a pass.
pub type Scratch {
  numbers: List<u32> = [],
  waiting: List<Counts> = [],
  spare: List<List<u64>> = [],
}

pub fn Tally.new() -> Tally { Tally {} }

pub fn Scratch.new() -> Scratch { Scratch {} }

// Copies what it needs of a sweep, which can then be freed.
pub fn Tally.read(edit self, part: Part, sweep: Sweep, edit scratch: Scratch) {
  @patch_sizes.clear()
  @patch_sizes.extend(part.sizes)
  @pieces.clear()
  @joins.clear()
  @moves.clear()
  @moves.reserve_exact(sweep.steps.sum(step => step.end - step.start))
  @spans.clear()
  edit numbers = scratch.numbers
  numbers.grow_to(sweep.is_live.size, 0)
  for patch, fewest in sweep.fewest {
    @add_piece(@spans.size, sweep.state_count(patch))
    for at in 0..sweep.state_count(patch) {
      numbers[@spans.size] = u32(@spans.size)
      @spans.push(Span { fewest: u32(fewest + at), size: 1, start: u32(at) })
    }
  }

  var next = @spans.size
  for step in sweep.steps {
    first = next
    for state in sweep.firsts[@pieces.size]..sweep.firsts[@pieces.size + 1] {
      numbers[state] = u32(next)
      next += Int(sweep.is_live[state])
    }

    for move in sweep.moves[step.start..step.end] {
      @moves.push(Move {
        left: numbers[move.left],
        right: numbers[move.right],
        to: numbers[move.to],
      })
    }

    @add_piece(first, next - first)
    @joins.push(step.join)
  }

  @spans.grow_to(next, Span { fewest: u32.max_value(), size: 0, start: 0 })
  if numbers.size > large_list { numbers = [] }
}

// A list with more items than this is freed once it's done with, and not kept for the next part.
const large_list = 1 << 14

inline fn Tally.add_piece(edit self, first: Int, states: Int) {
  @pieces.push(Piece { first, states, size: states, limbs: 1, bits: 0, moves_end: @moves.size })
}

pub fn Tally.count(edit self, edit budget: Budget) {
  @work = 0
  @words.grow_to(@pieces.size, [])
  for patch, size in @patch_sizes {
    edit piece = @pieces[patch]
    fewest = Int(@spans[piece.first].fewest)
    piece.limbs = limbs_for(binomial.bits_for(size, fewest + piece.states - 1))
    budget.spend(8 * (fewest + piece.states) * piece.limbs)
    edit words = @words[patch]
    words.clear()
    words.grow_to(piece.states * piece.limbs, 0)
    binomial.fill_row(size, fewest, piece.limbs, edit words)
    piece.bits = counts.widest(words, piece.limbs)
  }

  for at in 0..@joins.size { @count_join(at, edit budget) }
}

fn Tally.count_join(edit self, at: Int, edit budget: Budget) {
  number = @patch_sizes.size + at
  var piece = @pieces[number], join = @joins[at]
  edit moves = @moves[@pieces[number - 1].moves_end..piece.moves_end]

  // The inner loops run along the left side, so that should have the longer spans.
  if @spans[moves[0].right].size > @spans[moves[0].left].size {
    for edit move in moves { (move.left, move.right) = (move.right, move.left) }
    join = Join { left: join.right, right: join.left }
  }

  work = lay_out(moves, edit @spans)
  piece.size = 0
  for edit span in @spans[piece.first..][..piece.states] {
    (span.size, span.start) = (span.size - span.fewest, u32(piece.size))
    piece.size += span.size
  }

  // One side's count and the sum that it goes to decide the other's, so no sum has more products
  // than either side has counts.
  (left, right) = (@pieces[join.left], @pieces[join.right])
  piece.limbs = limbs_for_sum(min(left.size, right.size), left.bits, right.bits)
  budget.spend(12 * moves.size + 8 * piece.size * piece.limbs + work * piece.limbs)
  var product = @words[number].take()
  product.clear()
  product.grow_to(piece.size * piece.limbs, 0)
  widths = Widths { left: left.limbs, right: right.limbs, product: piece.limbs }
  multiply(moves, @spans, widths, @words[join.left], @words[join.right], edit product)
  piece.bits = counts.widest(product, piece.limbs)
  (@words[number], @pieces[number], @joins[at]) = (product, piece, join)
  @work += work
}

// Finds the first total of each state that the moves lead to, and sets its size to just past the
// last. Returns how many products the moves take.
inline fn lay_out(moves: [Move], edit spans: [Span]) -> Int {
  var work = 0
  for move in moves {
    (left, right) = (spans[move.left], spans[move.right])
    work += Int(left.size) * right.size
    edit span = spans[move.to]
    span.fewest = min(span.fewest, left.fewest + right.fewest)
    span.size = max(span.size, left.fewest + right.fewest + left.size + right.size - 1)
  }

  work
}

inline fn term_of(move: Move, spans: [Span]) -> Term {
  (left, right, to) = (spans[move.left], spans[move.right], spans[move.to])
  Term {
    left: left.start,
    left_size: left.size,
    right: right.start,
    right_size: right.size,
    product: to.start + (left.fewest + right.fewest - to.fewest),
  }
}

// The loops over limbs are unrolled for the usual widths, which each get their own copy.
inline fn with_known(widths: Widths, work: fn(Widths)) {
  match (widths.left, widths.right, widths.product) {
    (1, 1, 1) => work(Widths { left: 1, right: 1, product: 1 })
    (1, 1, 2) => work(Widths { left: 1, right: 1, product: 2 })
    (1, 1, 3) => work(Widths { left: 1, right: 1, product: 3 })
    (1, 1, 4) => work(Widths { left: 1, right: 1, product: 4 })
    (2, 1, 2) => work(Widths { left: 2, right: 1, product: 2 })
    (2, 1, 3) => work(Widths { left: 2, right: 1, product: 3 })
    (2, 1, 4) => work(Widths { left: 2, right: 1, product: 4 })
    (2, 2, 2) => work(Widths { left: 2, right: 2, product: 2 })
    (2, 2, 3) => work(Widths { left: 2, right: 2, product: 3 })
    (3, 1, 3) => work(Widths { left: 3, right: 1, product: 3 })
    else => work(widths)
  }
}

fn multiply(
  moves: [Move],
  spans: [Span],
  widths: Widths,
  left: [u64],
  right: [u64],
  edit product: [u64],
) {
  with_known(widths, known => {
    for move in moves {
      counts.add_product(term_of(move, spans), known, left, right, edit product)
    }
  })
}

// Returns how many truffles the first of `layouts` has.
pub fn Tally.fewest(self) -> Int { @spans[@spans.size - 1].fewest }

// Lists how many of the part's layouts have its fewest truffles, how many have one more, and so on.
pub fn Tally.list_layouts(self, edit layouts: Counts) {
  layouts.limbs = @pieces[@pieces.size - 1].limbs
  layouts.words.clear()
  layouts.words.extend(@words[@pieces.size - 1])
}
