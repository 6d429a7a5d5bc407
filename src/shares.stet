// The pass back down a plan. It finds the ways to complete each state, which at a patch give its
// share: the layouts that have a truffle in any one chosen cell of it.
part of tally

// Returns each patch's share, if a layout with `fewest + i` truffles counts weights[i] times.
//
// The weights must be wide enough for the weighted sum of all the layouts. No share is larger than
// that, so the limbs above them can be dropped all the way down.
pub fn Tally.shares(self, weights: Counts, edit scratch: Scratch, edit budget: Budget) -> Counts {
  limbs = weights.limbs
  budget.spend((2 * @work + 8 * @pieces.sum(piece => piece.size)) * limbs)
  var shares = Counts.zeros(@patch_sizes.size, limbs)
  @descend(
    weights.words,
    piece => piece.size * limbs,
    edit scratch,
    edit shares,
    (at, above, edit lefts, edit rights) => { @weigh(at, limbs, above, edit lefts, edit rights) },
  )

  shares
}

fn Tally.weigh(self, at: Int, limbs: Size, weights: [u64], edit lefts: [u64], edit rights: [u64]) {
  join = @joins[at]
  (moves, spans) = (@moves_of(at), @spans[..])
  (left, right) = (@words[join.left][..], @words[join.right][..])
  widths = Widths {
    left: @pieces[join.left].limbs,
    right: @pieces[join.right].limbs,
    product: limbs,
  }

  with_known(widths, known => {
    for move in moves {
      counts.add_weights(term_of(move, spans), known, left, right, weights, edit lefts, edit rights)
    }
  })
}

inline fn Tally.moves_of(self, at: Int) -> [Move] {
  number = @patch_sizes.size + at
  @moves[@pieces[number - 1].moves_end..@pieces[number].moves_end]
}

// Returns a row for each patch, with its share of the layouts that have each total.
pub fn Tally.table(self, edit scratch: Scratch, edit budget: Budget) -> Counts {
  whole = @pieces[@pieces.size - 1]
  (columns, limbs) = (whole.size, limbs_for(whole.bits))
  budget.spend(columns * limbs * (@work + 8 * @spans.size))
  var table = Counts.zeros(@patch_sizes.size * columns, limbs), start = scratch.zeros(limbs)
  start[0] = 1
  @descend(
    start,
    piece => (piece.states * (columns + 1) - piece.size) * limbs,
    edit scratch,
    edit table,
    (at, above, edit lefts, edit rights) => {
      @complete(at, false, limbs, above, edit lefts)
      @complete(at, true, limbs, above, edit rights)
    },
  )

  scratch.give_back(start)
  table
}

// Counts the ways to complete each state of one side of a join. A state has a count for each column
// that its first total could end in, which is fewer if it has more totals.
fn Tally.complete(self, at: Int, is_right: Bool, limbs: Size, above: [u64], edit ways: [u64]) {
  join = @joins[at]
  (side, sibling) = if is_right { (join.right, join.left) } else { (join.left, join.right) }
  (first, first_above) = (@pieces[side].first, @pieces[@patch_sizes.size + at].first)
  stride = @pieces[@pieces.size - 1].size + 1
  (moves, others, is_patch) = (@moves_of(at), @words[sibling][..], side < @patch_sizes.size)
  with_known(Widths { left: limbs, right: @pieces[sibling].limbs, product: limbs }, known => {
    for move in moves {
      (state, other) = if is_right { (move.right, move.left) } else { (move.left, move.right) }
      (own, rest, to) = (@spans[state], @spans[other], @spans[move.to])

      // A patch with no truffles adds nothing to its share.
      if is_patch and own.fewest == 0 { continue }
      term = Term {
        left: (move.to - first_above) * stride - to.start,
        left_size: stride - to.size,
        right: rest.start,
        right_size: rest.size,
        product: (state - first) * stride - own.start + (own.fewest + rest.fewest - to.fewest),
      }

      counts.add_product(term, known, above, others, edit ways)
    }
  })
}

// Hands the whole part's numbers down each join in turn, and adds up the patches' shares.
inline fn Tally.descend(
  self,
  top: [u64],
  words_of: fn(Piece) -> Int,
  edit scratch: Scratch,
  edit shares: Counts,
  step: fn(Int, [u64], edit [u64], edit [u64]),
) {
  var first = scratch.zeros(0)
  first.extend(top)
  @hand_to(@pieces.size - 1, first, edit scratch, edit shares)
  for at, join in reverse @joins {
    above = scratch.waiting.pop() else panic("a join comes right after those under it")
    var lefts = scratch.zeros(words_of(@pieces[join.left]))
    var rights = scratch.zeros(words_of(@pieces[join.right]))
    step(at, above, edit lefts, edit rights)
    scratch.give_back(above)
    if join.left > join.right { swap(edit lefts, edit rights) }
    @hand_to(min(join.left, join.right), lefts, edit scratch, edit shares)
    @hand_to(max(join.left, join.right), rights, edit scratch, edit shares)
  }
}

// A join's numbers wait for its turn, and a patch's give its shares.
fn Tally.hand_to(
  self,
  number: Int,
  take ways: List<u64>,
  edit scratch: Scratch,
  edit shares: Counts,
) {
  size = @patch_sizes.get(number) else return scratch.waiting.push(ways)

  // One truffle is in the chosen cell, and the others can be anywhere else in the patch.
  Piece { first, states, limbs, .. } = @pieces[number]
  var others = scratch.zeros(states * limbs)
  binomial.fill_row(size - 1, Int(@spans[first].fewest) - 1, limbs, edit others)
  columns = ways.size / (states * shares.limbs)
  with_known(Widths { left: shares.limbs, right: limbs, product: shares.limbs }, known => {
    for state in 0..states {
      term = Term {
        left: state * columns,
        left_size: columns,
        right: state,
        right_size: 1,
        product: number * columns,
      }

      counts.add_product(term, known, ways, others, edit shares.words)
    }
  })

  scratch.give_back(others)
  scratch.give_back(ways)
}

inline fn Scratch.zeros(edit self, size: Int) -> List<u64> {
  if size > large_list { return List.filled(size, 0) }
  var list = @spare.pop() else []
  list.clear()
  list.grow_to(size, 0)
  list
}

inline fn Scratch.give_back(edit self, take list: List<u64>) {
  if list.size <= large_list { @spare.push(list) }
}
