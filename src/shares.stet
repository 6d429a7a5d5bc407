// The pass back down a plan. It finds the ways to complete each state, which at a patch give its
// share: the layouts that have a truffle in any one chosen cell of it.
part of tally

// Returns each patch's share, if a layout with `fewest + i` truffles counts weights[i] times.
//
// The weighted sum of all the layouts must fit in `limbs`. No share is larger than that, so the
// limbs above can be dropped all the way down.
pub fn Tally.shares(
  self,
  weights: Counts,
  limbs: Size,
  edit scratch: Scratch,
  edit budget: Budget,
) -> Counts {
  budget.spend((2 * @work + 8 * @pieces.sum(piece => piece.size)) * limbs)
  var shares = Counts.zeros(@patch_sizes.size, limbs)
  top = weights.resized(min(limbs, limbs_for(weights.bits())))
  @descend(top, edit scratch, edit shares, (at, edit above, edit lists) => {
    @weigh(at, limbs, edit above, edit lists)
  })

  shares
}

// Returns the weights of a join's two sides. They start out narrow, and widen on the way down.
fn Tally.weigh(
  self,
  at: Int,
  most_limbs: Size,
  edit above: Counts,
  edit scratch: Scratch,
) -> (Counts, Counts) {
  join = @joins[at]
  (left, right) = (@pieces[join.left], @pieces[join.right])
  bits = if above.limbs == most_limbs { 64 * most_limbs } else { above.bits() }
  widths = WeightWidths {
    left: left.limbs,
    right: right.limbs,
    weights: max(above.limbs, min(most_limbs, limbs_for_sum(right.size, bits, right.bits))),
    right_weights: max(above.limbs, min(most_limbs, limbs_for_sum(left.size, bits, left.bits))),
  }

  if widths.weights > above.limbs { above = above.resized(widths.weights) }
  var lefts = scratch.zeros(left.size, widths.weights)
  var rights = scratch.zeros(right.size, widths.right_weights)
  weigh_moves(
    @moves_of(at),
    @spans,
    widths,
    @words[join.left],
    @words[join.right],
    above.words,
    edit lefts.words,
    edit rights.words,
  )

  (lefts, rights)
}

fn weigh_moves(
  moves: [Move],
  spans: [Span],
  widths: WeightWidths,
  left: [u64],
  right: [u64],
  weights: [u64],
  edit lefts: [u64],
  edit rights: [u64],
) {
  with_known_weights(widths, known => {
    for move in moves {
      term = term_of(move, spans)
      if term.right_size > 1 or spans[move.right].fewest > 0 {
        counts.add_weights(term, known, left, right, weights, edit lefts, edit rights)
        continue
      }

      // A state with no truffles adds nothing to any share, so only the left side needs weights.
      back = Term { ..term, left: term.product, product: term.left }
      sizes = Widths { left: known.weights, right: known.right, product: known.weights }
      counts.add_product(back, sizes, weights, right, edit lefts)
    }
  })
}

inline fn with_known_weights(widths: WeightWidths, work: fn(WeightWidths)) {
  match (widths.left, widths.right, widths.weights, widths.right_weights) {
    (1, 1, 1, 1) => work(WeightWidths { left: 1, right: 1, weights: 1, right_weights: 1 })
    (1, 1, 1, 2) => work(WeightWidths { left: 1, right: 1, weights: 1, right_weights: 2 })
    (1, 1, 2, 2) => work(WeightWidths { left: 1, right: 1, weights: 2, right_weights: 2 })
    (1, 1, 2, 3) => work(WeightWidths { left: 1, right: 1, weights: 2, right_weights: 3 })
    (1, 1, 3, 3) => work(WeightWidths { left: 1, right: 1, weights: 3, right_weights: 3 })
    (1, 1, 3, 4) => work(WeightWidths { left: 1, right: 1, weights: 3, right_weights: 4 })
    (1, 1, 4, 4) => work(WeightWidths { left: 1, right: 1, weights: 4, right_weights: 4 })
    (2, 1, 1, 2) => work(WeightWidths { left: 2, right: 1, weights: 1, right_weights: 2 })
    (2, 1, 1, 3) => work(WeightWidths { left: 2, right: 1, weights: 1, right_weights: 3 })
    (2, 1, 2, 2) => work(WeightWidths { left: 2, right: 1, weights: 2, right_weights: 2 })
    (2, 1, 2, 3) => work(WeightWidths { left: 2, right: 1, weights: 2, right_weights: 3 })
    (2, 1, 2, 4) => work(WeightWidths { left: 2, right: 1, weights: 2, right_weights: 4 })
    (2, 1, 3, 3) => work(WeightWidths { left: 2, right: 1, weights: 3, right_weights: 3 })
    (2, 1, 3, 4) => work(WeightWidths { left: 2, right: 1, weights: 3, right_weights: 4 })
    else => work(widths)
  }
}

inline fn Tally.moves_of(self, at: Int) -> [Move] {
  number = @patch_sizes.size + at
  @moves[@pieces[number - 1].moves_end..@pieces[number].moves_end]
}

// Returns a row for each patch, with its share of the layouts that have each total.
pub fn Tally.table(self, edit scratch: Scratch, edit budget: Budget) -> Counts {
  whole = @pieces[@pieces.size - 1]
  (columns, limbs) = (whole.size, limbs_for(whole.bits))
  budget.spend(columns * limbs * (@work + 8 * @spans.size))
  var table = Counts.zeros(@patch_sizes.size * columns, limbs), top = scratch.zeros(1, limbs)
  top.words[0] = 1
  @descend(top, edit scratch, edit table, (at, edit above, edit lists) => {
    (left, right) = (@pieces[@joins[at].left], @pieces[@joins[at].right])
    var lefts = lists.zeros(left.states * (columns + 1) - left.size, limbs)
    var rights = lists.zeros(right.states * (columns + 1) - right.size, limbs)
    @complete(at, false, limbs, above.words, edit lefts.words)
    @complete(at, true, limbs, above.words, edit rights.words)
    (lefts, rights)
  })

  table
}

// Counts the ways to complete each state of one side of a join. A state has a count for each column
// that its first total could end in, which is fewer if it has more totals.
fn Tally.complete(self, at: Int, is_right: Bool, limbs: Size, above: [u64], edit ways: [u64]) {
  join = @joins[at]
  (side, sibling) = if is_right { (join.right, join.left) } else { (join.left, join.right) }
  (first, first_above) = (@pieces[side].first, @pieces[@patch_sizes.size + at].first)
  stride = @pieces[@pieces.size - 1].size + 1
  (moves, others, is_patch) = (@moves_of(at), @words[sibling][..], side < @patch_sizes.size)
  with_known(Widths { left: limbs, right: @pieces[sibling].limbs, product: limbs }, known => {
    for move in moves {
      (state, other) = if is_right { (move.right, move.left) } else { (move.left, move.right) }
      (own, rest, to) = (@spans[state], @spans[other], @spans[move.to])

      // A patch with no truffles adds nothing to its share.
      if is_patch and own.fewest == 0 { continue }
      term = Term {
        left: (move.to - first_above) * stride - to.start,
        left_size: stride - to.size,
        right: rest.start,
        right_size: rest.size,
        product: (state - first) * stride - own.start + (own.fewest + rest.fewest - to.fewest),
      }

      counts.add_product(term, known, above, others, edit ways)
    }
  })
}

// Hands the whole part's numbers down each join in turn, and adds up the patches' shares.
inline fn Tally.descend(
  self,
  take top: Counts,
  edit scratch: Scratch,
  edit shares: Counts,
  step: fn(Int, edit Counts, edit Scratch) -> (Counts, Counts),
) {
  @hand_to(@pieces.size - 1, top, edit scratch, edit shares)
  for at, join in reverse @joins {
    var above = scratch.waiting.pop() else panic("a join comes right after those under it")
    var (lefts, rights) = step(at, edit above, edit scratch)
    scratch.give_back(above)
    if join.left > join.right { swap(edit lefts, edit rights) }
    @hand_to(min(join.left, join.right), lefts, edit scratch, edit shares)
    @hand_to(max(join.left, join.right), rights, edit scratch, edit shares)
  }
}

// A join's numbers wait for its turn, and a patch's give its shares.
fn Tally.hand_to(self, number: Int, take ways: Counts, edit scratch: Scratch, edit shares: Counts) {
  size = @patch_sizes.get(number) else return scratch.waiting.push(ways)

  // One truffle is in the chosen cell, and the others can be anywhere else in the patch.
  Piece { first, states, limbs, .. } = @pieces[number]
  var others = scratch.zeros(states, limbs)
  binomial.fill_row(size - 1, Int(@spans[first].fewest) - 1, limbs, edit others.words)
  columns = ways.words.size / (states * ways.limbs)
  with_known(Widths { left: ways.limbs, right: limbs, product: shares.limbs }, known => {
    for state in 0..states {
      term = Term {
        left: state * columns,
        left_size: columns,
        right: state,
        right_size: 1,
        product: number * columns,
      }

      counts.add_product(term, known, ways.words, others.words, edit shares.words)
    }
  })

  scratch.give_back(others)
  scratch.give_back(ways)
}

inline fn Scratch.zeros(edit self, size: Size, limbs: Size) -> Counts {
  if size * limbs > large_list { return Counts.zeros(size, limbs) }
  var words = @spare.pop() else []
  words.clear()
  words.grow_to(size * limbs, 0)
  Counts { limbs, words }
}

inline fn Scratch.give_back(edit self, take used: Counts) {
  if used.words.size <= large_list { @spare.push(take used.words) }
}
