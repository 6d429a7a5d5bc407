// The pass back down a plan. It finds the ways to complete each state, which at a patch give its
// share: the layouts that have a truffle in any one chosen cell of it.
part of tally

// How far a pass down has got. `above` has the numbers of the join that it's at.
data Descent {
  stage: DownStage = :starting,
  joins_left: Int = 0,
  done: Int = 0,  // This is how many of the stage's items are done.
  bits: Int = 0,  // This is how wide the numbers above are.
  above: Counts = Counts { limbs: 1, words: [] },
  widened: List<u64> = [],
  lefts: List<u64> = [],
  rights: List<u64> = [],
  shares: List<u64> = [],
}

// The stages after the first are repeated for each join.
type DownStage = starting | opening | measuring | widening | clearing | completing_right

// Each product on the way up takes the time of two on the way down, one for each of its factors.
const weights_per_product = 2

// Returns each patch's share, if a layout with `fewest + i` truffles counts weights[i] times.
//
// The weighted sum of all the layouts must fit in `limbs`. No share is larger than that, so the
// limbs above can be dropped all the way down.
pub fn Tally.shares(
  self,
  weights: Counts,
  limbs: Size,
  edit scratch: Scratch,
  edit budget: Budget,
) -> Counts {
  if scratch.descent.stage is :starting {
    budget.check_room(
      (weights_per_product * @work + word_bytes * @pieces.sum(piece => piece.size)) * limbs
    )
    work = word_bytes * @pieces[@pieces.size - 1].size * limbs
    budget.grow(edit scratch.descent.shares, @patch_sizes.size * limbs, 0, work)
    @start_descent(weights.resized(min(limbs, limbs_for(weights.bits()))), limbs, edit scratch)
  }

  @descend(limbs, edit scratch, (at, edit descent) => @weigh(at, limbs, edit descent, edit budget))
}

// Finds the weights of a join's two sides, and returns their limbs. They start out narrow, and
// widen on the way down.
fn Tally.weigh(
  self,
  at: Int,
  most_limbs: Size,
  edit descent: Descent,
  edit budget: Budget,
) -> (Size, Size) {
  (join, piece) = (@joins[at], @pieces[@patch_sizes.size + at])
  (left, right) = (@pieces[join.left], @pieces[join.right])
  if descent.stage is :measuring { descent.measure(piece.size, most_limbs, edit budget) }
  (bits, limbs) = (descent.bits, descent.above.limbs)
  widths = WeightWidths {
    left: left.limbs,
    right: right.limbs,
    weights: max(limbs, min(most_limbs, limbs_for_sum(right.size, bits, right.bits))),
    right_weights: max(limbs, min(most_limbs, limbs_for_sum(left.size, bits, left.bits))),
  }

  if descent.stage is :widening { descent.widen(piece.size, widths.weights, edit budget) }
  budget.grow(
    edit descent.lefts,
    left.size * widths.weights,
    0,
    word_bytes * left.size * most_limbs,
  )
  budget.grow(
    edit descent.rights,
    right.size * widths.right_weights,
    0,
    word_bytes * right.size * most_limbs,
  )
  (moves, work) = (@moves_of(at), weights_per_product * piece.work * most_limbs)
  budget.in_batches(edit descent.done, moves.size, work, extra: 0, (start, end) => {
    weigh_moves(
      moves[start..end],
      @spans,
      widths,
      @words[join.left],
      @words[join.right],
      if descent.widened.is_empty() { descent.above.words } else { descent.widened },
      edit descent.lefts,
      edit descent.rights,
    )
  })

  (widths.weights, widths.right_weights)
}

inline fn Descent.measure(edit self, size: Size, most_limbs: Size, edit budget: Budget) {
  if @above.limbs == most_limbs {
    @bits = 64 * most_limbs
  } else {
    budget.in_batches(edit @done, size, work: 0, extra: size, (start, end) => {
      @bits = max(@bits, counts.widest(@above.run(start, end - start), @above.limbs))
    })
  }

  @stage = :widening
}

inline fn Descent.widen(edit self, size: Size, limbs: Size, edit budget: Budget) {
  if limbs > @above.limbs {
    budget.grow(edit @widened, size * limbs, 0, work: 0, extra: size * limbs)
    budget.in_batches(edit @done, size, work: 0, extra: size, (start, end) => {
      for at in start..end {
        @widened[at * limbs..][..@above.limbs].copy_from(@above.at(at))
      }
    })

    @above.words = []
  }

  @stage = :clearing
}

fn weigh_moves(
  moves: [Move],
  spans: [Span],
  widths: WeightWidths,
  left: [u64],
  right: [u64],
  weights: [u64],
  edit lefts: [u64],
  edit rights: [u64],
) {
  with_known_weights(widths, known => {
    for move in moves {
      term = term_of(move, spans)
      if term.right_size > 1 or spans[move.right].fewest > 0 {
        counts.add_weights(term, known, left, right, weights, edit lefts, edit rights)
        continue
      }

      // A state with no truffles adds nothing to any share, so only the left side needs weights.
      back = Term { ..term, left: term.product, product: term.left }
      sizes = Widths { left: known.weights, right: known.right, product: known.weights }
      counts.add_product(back, sizes, weights, right, edit lefts)
    }
  })
}

inline fn with_known_weights(widths: WeightWidths, work: fn(WeightWidths)) {
  match (widths.left, widths.right, widths.weights, widths.right_weights) {
    (1, 1, 1, 1) => work(WeightWidths { left: 1, right: 1, weights: 1, right_weights: 1 })
    (1, 1, 1, 2) => work(WeightWidths { left: 1, right: 1, weights: 1, right_weights: 2 })
    (1, 1, 2, 2) => work(WeightWidths { left: 1, right: 1, weights: 2, right_weights: 2 })
    (1, 1, 2, 3) => work(WeightWidths { left: 1, right: 1, weights: 2, right_weights: 3 })
    (1, 1, 3, 3) => work(WeightWidths { left: 1, right: 1, weights: 3, right_weights: 3 })
    (1, 1, 3, 4) => work(WeightWidths { left: 1, right: 1, weights: 3, right_weights: 4 })
    (1, 1, 4, 4) => work(WeightWidths { left: 1, right: 1, weights: 4, right_weights: 4 })
    (2, 1, 1, 2) => work(WeightWidths { left: 2, right: 1, weights: 1, right_weights: 2 })
    (2, 1, 1, 3) => work(WeightWidths { left: 2, right: 1, weights: 1, right_weights: 3 })
    (2, 1, 2, 2) => work(WeightWidths { left: 2, right: 1, weights: 2, right_weights: 2 })
    (2, 1, 2, 3) => work(WeightWidths { left: 2, right: 1, weights: 2, right_weights: 3 })
    (2, 1, 2, 4) => work(WeightWidths { left: 2, right: 1, weights: 2, right_weights: 4 })
    (2, 1, 3, 3) => work(WeightWidths { left: 2, right: 1, weights: 3, right_weights: 3 })
    (2, 1, 3, 4) => work(WeightWidths { left: 2, right: 1, weights: 3, right_weights: 4 })
    else => work(widths)
  }
}

inline fn Tally.moves_of(self, at: Int) -> [Move] {
  number = @patch_sizes.size + at
  @moves[@pieces[number - 1].moves_end..@pieces[number].moves_end]
}

// Returns a row for each patch, with its share of the layouts that have each total.
pub fn Tally.table(self, edit scratch: Scratch, edit budget: Budget) -> Counts {
  whole = @pieces[@pieces.size - 1]
  (columns, limbs) = (whole.size, limbs_for(whole.bits))
  state_bytes = word_bytes * columns * limbs
  if scratch.descent.stage is :starting {
    budget.check_room(columns * limbs * @work + state_bytes * @spans.size)

    // The table is paid for by the patches' states and the whole part's.
    last = @pieces[@patch_sizes.size - 1]
    work = state_bytes * (last.first + last.states + Int(not @joins.is_empty()))
    budget.grow(edit scratch.descent.shares, @patch_sizes.size * columns * limbs, 0, work)
    var top = scratch.zeros(1, limbs)
    top.words[0] = 1
    @start_descent(top, limbs, edit scratch)
  }

  @descend(limbs, edit scratch, (at, edit descent) => {
    @make_room(@joins[at].left, columns, limbs, edit descent.lefts, edit budget)
    @make_room(@joins[at].right, columns, limbs, edit descent.rights, edit budget)
    (moves, work) = (@moves_of(at), columns * limbs * @pieces[@patch_sizes.size + at].work)

    // The two sides each pay for half of the products.
    if descent.stage is not :completing_right {
      budget.in_batches(edit descent.done, moves.size, work / 2, extra: 0, (start, end) => {
        @complete(at, moves[start..end], false, limbs, descent.above.words, edit descent.lefts)
      })

      descent.stage = :completing_right
    }

    budget.in_batches(edit descent.done, moves.size, work - work / 2, extra: 0, (start, end) => {
      @complete(at, moves[start..end], true, limbs, descent.above.words, edit descent.rights)
    })

    (limbs, limbs)
  })
}

inline fn Tally.make_room(
  self,
  number: Int,
  columns: Size,
  limbs: Size,
  edit ways: List<u64>,
  edit budget: Budget,
) {
  Piece { states, size, .. } = @pieces[number]
  work = if number < @patch_sizes.size { 0 } else { word_bytes * columns * limbs * states }
  budget.grow(edit ways, (states * (columns + 1) - size) * limbs, 0, work)
}

// Counts the ways to complete each state of one side of a join. A state has a count for each column
// that its first total could end in, which is fewer if it has more totals.
inline fn Tally.complete(
  self,
  at: Int,
  moves: [Move],
  is_right: Bool,
  limbs: Size,
  above: [u64],
  edit ways: [u64],
) {
  join = @joins[at]
  (side, sibling) = if is_right { (join.right, join.left) } else { (join.left, join.right) }
  (first, first_above) = (@pieces[side].first, @pieces[@patch_sizes.size + at].first)
  stride = @pieces[@pieces.size - 1].size + 1
  (others, is_patch) = (@words[sibling][..], side < @patch_sizes.size)
  with_known(Widths { left: limbs, right: @pieces[sibling].limbs, product: limbs }, known => {
    for move in moves {
      (state, other) = if is_right { (move.right, move.left) } else { (move.left, move.right) }
      (own, rest, to) = (@spans[state], @spans[other], @spans[move.to])

      // A patch with no truffles adds nothing to its share.
      if is_patch and own.fewest == 0 { continue }
      term = Term {
        left: (move.to - first_above) * stride - to.start,
        left_size: stride - to.size,
        right: rest.start,
        right_size: rest.size,
        product: (state - first) * stride - own.start + (own.fewest + rest.fewest - to.fewest),
      }

      counts.add_product(term, known, above, others, edit ways)
    }
  })
}

inline fn Tally.start_descent(self, take top: Counts, limbs: Size, edit scratch: Scratch) {
  @hand_to(@pieces.size - 1, top, limbs, edit scratch)
  (scratch.descent.stage, scratch.descent.joins_left) = (:opening, @joins.size)
}

// Hands the whole part's numbers down each join in turn, and returns the patches' shares. `step`
// fills in the numbers of a join's two sides, and returns their limbs.
inline fn Tally.descend(
  self,
  limbs: Size,
  edit scratch: Scratch,
  step: fn(Int, edit Descent) -> (Size, Size) fails OverBudget,
) -> Counts {
  for at, join in reverse @joins[..scratch.descent.joins_left] {
    if scratch.descent.stage is :opening {
      scratch.descent.above =
        scratch.waiting.pop() else panic("a join comes right after those under it")
      scratch.descent.lefts = scratch.spare_list()
      scratch.descent.rights = scratch.spare_list()
      (scratch.descent.stage, scratch.descent.bits) = (:measuring, 0)
    }

    (left_limbs, right_limbs) = step(at, edit scratch.descent)
    var lefts = Counts { limbs: left_limbs, words: scratch.descent.lefts.take() }
    var rights = Counts { limbs: right_limbs, words: scratch.descent.rights.take() }
    scratch.give_back(scratch.descent.above.words.take())
    scratch.descent.widened = []
    if join.left > join.right { swap(edit lefts, edit rights) }
    @hand_to(min(join.left, join.right), lefts, limbs, edit scratch)
    @hand_to(max(join.left, join.right), rights, limbs, edit scratch)
    (scratch.descent.stage, scratch.descent.joins_left) = (:opening, at)
  }

  scratch.descent.stage = :starting
  Counts { limbs, words: scratch.descent.shares.take() }
}

// A join's numbers wait for its turn, and a patch's give its shares.
fn Tally.hand_to(self, number: Int, take ways: Counts, share_limbs: Size, edit scratch: Scratch) {
  size = @patch_sizes.get(number) else return scratch.waiting.push(ways)

  // One truffle is in the chosen cell, and the others can be anywhere else in the patch.
  Piece { first, states, limbs, .. } = @pieces[number]
  var others = scratch.zeros(states, limbs)
  binomial.fill_row(size - 1, Int(@spans[first].fewest) - 1, limbs, edit others.words)
  columns = ways.words.size / (states * ways.limbs)
  with_known(Widths { left: ways.limbs, right: limbs, product: share_limbs }, known => {
    for state in 0..states {
      term = Term {
        left: state * columns,
        left_size: columns,
        right: state,
        right_size: 1,
        product: number * columns,
      }

      counts.add_product(term, known, ways.words, others.words, edit scratch.descent.shares)
    }
  })

  scratch.give_back(take others.words)
  scratch.give_back(take ways.words)
}

inline fn Scratch.zeros(edit self, size: Size, limbs: Size) -> Counts {
  var words = @spare_list()
  words.grow_to(size * limbs, 0)
  Counts { limbs, words }
}

inline fn Scratch.spare_list(edit self) -> List<u64> {
  var words = @spare.pop() else []
  words.clear()
  words
}

inline fn Scratch.give_back(edit self, take used: List<u64>) {
  if 0 < used.size <= large_list { @spare.push(used) }
}
