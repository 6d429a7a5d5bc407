// Counts a part's layouts along the moves that its sweep found.
//
// A pass up the plan counts the ways to reach each state, separately for each number of truffles.
// The rest of the board then says what each of the part's totals is worth, and a pass back down
// carries those weights to every state. At a patch, that gives its share of the layouts.
import ./binomial
import ./budget { Budget }
import ./counts { Counts, Term, Widths, limbs_for }
import ./parts { Part }
import ./plan { Join }
import ./sweep { Move, Sweep }
import ./wide

// A state is reached with `size` different totals from `fewest` on. Its counts begin at `start`,
// among those of its piece.
pub data Span { fewest: u32, size: u32, start: u32 }

// A piece has `size` counts of up to `bits` bits, from word `start` on. A join's terms end at
// `terms_end`.
data Piece { start: Int, size: Int, limbs: Size, bits: Int, terms_end: Int }

// A patch has `size` cells, and its counts are for `fewest` truffles and up.
data Patch { size: Int, fewest: Int }

// One of these can be reused for part after part.
pub type Tally {
  pub readonly fewest: Int = 0,  // This is how many truffles the first of `layouts` has.
  pub readonly work: Int = 0,    // This is how many products a pass takes.
  patches: List<Patch> = [],
  pieces: List<Piece> = [],
  joins: List<Join> = [],
  terms: List<Term> = [],
  words: List<u64> = [],
}

// The lists that are only needed during a pass.
pub type Scratch { spans: List<Span> = [], stack: List<u64> = [], sides: List<u64> = [] }

pub fn Tally.new() -> Tally { Tally {} }

pub fn Scratch.new() -> Scratch { Scratch {} }

pub fn Tally.count(
  edit self,
  part: Part,
  sweep: Sweep,
  edit scratch: Scratch,
  edit budget: Budget,
) {
  @patches.clear()
  @pieces.clear()
  @joins.clear()
  @terms.clear()
  @words.clear()
  @work = 0
  edit spans = scratch.spans
  spans.clear()
  for patch, size in part.sizes {
    (fewest, states) = (sweep.fewest[patch], sweep.state_count(patch))
    for at in 0..states {
      spans.push(Span { fewest: u32(fewest + at), size: 1, start: u32(at) })
    }

    limbs = limbs_for(binomial.bits_for(size, fewest + states - 1))
    budget.spend(8 * (fewest + states) * limbs)
    start = @words.size
    @words.grow_by(states * limbs, 0)
    binomial.fill_row(size, fewest, limbs, edit @words[start..])
    @add_piece(start, states, limbs)
    @patches.push(Patch { size, fewest })
  }

  for step in sweep.steps {
    first = spans.size
    spans.grow_by(sweep.state_count(@pieces.size), Span {
      fewest: u32.max_value(),
      size: 0,
      start: 0,
    })

    moves = sweep.moves[step.start..step.end]
    size = lay_out(moves, first, edit spans)
    @count_join(step.join, moves, spans, size, edit budget)
  }

  @fewest = spans[sweep.firsts[@pieces.size - 1]].fewest
}

inline fn Tally.add_piece(edit self, start: Int, size: Int, limbs: Size) {
  bits = counts.widest(@words[start..], limbs)
  @pieces.push(Piece { start, size, limbs, bits, terms_end: @terms.size })
}

// Finds the spans of a join's states, which begin at `first`, and returns their total size.
fn lay_out(moves: [Move], first: Int, edit spans: [Span]) -> Int {
  // Until the last loop, a span's size is where it ends.
  for move in moves {
    (left, right) = (spans[move.left], spans[move.right])
    edit span = spans[move.to]
    span.fewest = min(span.fewest, left.fewest + right.fewest)
    span.size = max(span.size, left.fewest + right.fewest + left.size + right.size - 1)
  }

  var start: u32 = 0
  for edit span in spans[first..] {
    span.size -= min(span.size, span.fewest)
    span.start = start
    start += span.size
  }

  start
}

fn Tally.count_join(
  edit self,
  join: Join,
  moves: [Move],
  spans: [Span],
  size: Int,
  edit budget: Budget,
) {
  first = @terms.size
  var work = 0
  for move in moves {
    (left, right, to) = (spans[move.left], spans[move.right], spans[move.to])
    work += Int(left.size) * right.size
    @terms.push(Term {
      left: left.start,
      left_size: left.size,
      right: right.start,
      right_size: right.size,
      product: to.start + (left.fewest + right.fewest - to.fewest),
    })
  }

  // One side's count and the sum that it goes to decide the other's, so no sum has more products
  // than either side has counts.
  (left, right) = (@pieces[join.left], @pieces[join.right])
  limbs = limbs_for(left.bits + right.bits + u64(min(left.size, right.size) - 1).bit_width())
  budget.spend(20 * moves.size + 8 * size * limbs + work * limbs)
  @work += work
  start = @words.size
  @words.grow_by(size * limbs, 0)
  widths = Widths { left: left.limbs, right: right.limbs, product: limbs }
  @words.edit_split(start, (edit earlier, edit product) => {
    multiply(@terms[first..], widths, earlier[left.start..], earlier[right.start..], edit product)
  })

  @add_piece(start, size, limbs)
  @joins.push(join)
}

// The loops over limbs are unrolled for the usual widths, which each get their own copy.
inline fn with_known(widths: Widths, work: fn(Widths)) {
  match (widths.left, widths.right, widths.product) {
    (1, 1, 1) => work(Widths { left: 1, right: 1, product: 1 })
    (1, 1, 2) => work(Widths { left: 1, right: 1, product: 2 })
    (1, 1, 3) => work(Widths { left: 1, right: 1, product: 3 })
    (1, 1, 4) => work(Widths { left: 1, right: 1, product: 4 })
    (2, 1, 2) => work(Widths { left: 2, right: 1, product: 2 })
    (2, 1, 3) => work(Widths { left: 2, right: 1, product: 3 })
    (2, 1, 4) => work(Widths { left: 2, right: 1, product: 4 })
    else => work(widths)
  }
}

fn multiply(terms: [Term], widths: Widths, left: [u64], right: [u64], edit product: [u64]) {
  with_known(widths, known => {
    for term in terms { counts.add_product(term, known, left, right, edit product) }
  })
}

fn weigh(
  terms: [Term],
  widths: Widths,
  left: [u64],
  right: [u64],
  weights: [u64],
  edit left_weights: [u64],
  edit right_weights: [u64],
) {
  with_known(widths, known => {
    for term in terms {
      counts.add_weights(term, known, left, right, weights, edit left_weights, edit right_weights)
    }
  })
}

// Returns how many of the part's layouts have `fewest` truffles, how many have one more, and so on.
pub fn Tally.layouts(self) -> Counts {
  whole = @pieces[@pieces.size - 1]
  Counts { limbs: whole.limbs, words: @words[whole.start..] }
}

// For each patch, adds up the layouts that have a truffle in any one chosen cell of it. A layout
// with `fewest + i` truffles counts weights[i] times.
//
// The weights must be wide enough for the weighted sum of all the layouts. No share is larger than
// that, so the limbs above them can be dropped all the way down.
pub fn Tally.shares(self, weights: Counts, edit scratch: Scratch, edit budget: Budget) -> Counts {
  limbs = weights.limbs
  budget.spend(2 * @work * limbs)
  var shares = Counts.zeros(@patches.size, limbs)
  scratch.stack.clear()
  @hand_to(@pieces.size - 1, weights.words, edit scratch.stack, edit shares)
  for at, join in reverse @joins {
    number = @patches.size + at
    (piece, left, right) = (@pieces[number], @pieces[join.left], @pieces[join.right])
    budget.spend(8 * (left.size + right.size) * limbs)
    (top, middle) = (scratch.stack.size - piece.size * limbs, left.size * limbs)
    edit sides = scratch.sides
    sides.clear()
    sides.grow_to(middle + right.size * limbs, 0)
    weigh(
      @terms[@pieces[number - 1].terms_end..piece.terms_end],
      Widths { left: left.limbs, right: right.limbs, product: limbs },
      @words[left.start..],
      @words[right.start..],
      scratch.stack[top..],
      edit sides[..middle],
      edit sides[middle..],
    )

    // The later of the two sides is the next to be weighed, so it goes on top.
    scratch.stack.truncate(top)
    is_left_first = join.left < join.right
    if is_left_first {
      @hand_to(join.left, sides[..middle], edit scratch.stack, edit shares)
    }

    @hand_to(join.right, sides[middle..], edit scratch.stack, edit shares)
    if not is_left_first {
      @hand_to(join.left, sides[..middle], edit scratch.stack, edit shares)
    }
  }

  shares
}

// A join's weights wait on the stack, and a patch's give its share.
fn Tally.hand_to(self, number: Int, weights: [u64], edit stack: List<u64>, edit shares: Counts) {
  patch = @patches.get(number) else return stack.extend(weights)

  // One truffle is in the chosen cell, and the others can be anywhere else in the patch.
  Piece { size, limbs, .. } = @pieces[number]
  top = stack.size
  stack.grow_by(size * limbs, 0)
  binomial.fill_row(patch.size - 1, patch.fewest - 1, limbs, edit stack[top..])
  for at in 0..size {
    wide.add_low_product(
      edit shares.at(number),
      weights.chunk(at, shares.limbs),
      stack[top..].chunk(at, limbs),
    )
  }

  stack.truncate(top)
}
