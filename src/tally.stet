// Counts a part's layouts along the paths that its sweep found.
//
// A forward pass counts the ways to reach each state, separately for each number of truffles used.
// The rest of the board then says what each of the part's totals is worth, and a backward pass
// carries those weights to every state. Where the two meet is each patch's share.
import big { Nat }
import ./binomial { Triangle }
import ./budget { Budget }
import ./counts { Counts }
import ./parts { Part }
import ./layers { Layer, Move }
import ./wide { add_product }

// A state is reached with from `fewest` to `most` truffles, and its counts begin at `start`.
data Span { fewest: u32, most: u32, start: Size }

fn Span.size(self) -> Int { Int(@most) - @fewest + 1 }

// The states between one patch and the next, and the ways to reach them.
type Stage { spans: List<Span>, ways: Counts }

// Returns where the counts of the state with span `from` line up in this stage, after a move.
inline fn Stage.landing(self, from: Span, move: Move) -> Int {
  to = @spans[move.to]
  to.start + from.fewest + move.truffles - to.fewest
}

// layouts[i] is how many of the part's layouts have `fewest + i` truffles. Each layer has the stage
// that comes before it.
pub type Tally {
  pub readonly part: Part,
  pub readonly fewest: Int,
  pub readonly layouts: List<Nat>,
  layers: List<Layer>,
  stages: List<Stage>,
}

pub fn Tally.of(
  take part: Part,
  take layers: List<Layer>,
  edit triangle: Triangle,
  edit budget: Budget,
) -> Tally {
  var stages = List<Stage>()
  var stage = Stage {
    spans: [Span { fewest: 0, most: 0, start: 0 }],
    ways: Counts.of([Nat.from_u64(1)]),
  }

  for layer in layers {
    // A patch has 2^size layouts, and no two moves into a state use the same one.
    size = part.patch_size(layer.patch)
    stage.ways.make_room(size)
    triangle.prepare(size, layer.most, edit budget)
    next = stage.after(layer, triangle.row(size), edit budget)
    stages.push(replace(edit stage, next))
  }

  Tally { part, fewest: stage.spans[0].fewest, layouts: stage.ways.numbers(), layers, stages }
}

pub fn Tally.most(self) -> Int { @fewest + @layouts.size - 1 }

// choices[k] is the number of ways to put k truffles in the layer's patch.
fn Stage.after(self, layer: Layer, choices: [Nat], edit budget: Budget) -> Stage {
  var spans = List.filled(layer.states, Span { fewest: u32.max_value(), most: 0, start: 0 })
  for move in layer.moves {
    edit span = spans[move.to]
    span.fewest = min(span.fewest, @spans[move.from].fewest + move.truffles)
    span.most = max(span.most, @spans[move.from].most + move.truffles)
  }

  var size = 0
  for edit span in spans {
    span.start = size
    size += span.size()
  }

  budget.spend(16 * spans.size + 8 * size * @ways.limbs)
  var next = Stage { spans, ways: Counts.zeros(size, @ways.limbs) }
  for move in layer.moves {
    from = @spans[move.from]
    landing = next.landing(from, move)
    add_product(
      edit next.ways.run(landing, from.size()),
      @ways.run(from.start, from.size()),
      choices[move.truffles].limbs,
    )
  }

  next
}

// For each patch, adds up the layouts that have a truffle in any one chosen cell of it. A layout
// with `fewest + i` truffles counts weights[i] times.
pub fn Tally.shares(self, weights: [Nat], triangle: Triangle, edit budget: Budget) -> List<Nat> {
  require weights.size == @layouts.size

  var shares = List.filled(@layers.size, Nat.zero())
  end = Span { fewest: u32(@fewest), most: u32(@most()), start: 0 }
  var ahead = Stage { spans: [end], ways: Counts.of(weights) }
  for at, layer in reverse @layers {
    size = @part.patch_size(layer.patch)
    ahead.ways.make_room(size)
    budget.spend(8 * @stages[at].ways.size() * ahead.ways.limbs)
    shares[layer.patch] = @stages[at].share(layer, ahead, triangle.row(size - 1))
    ahead = @stages[at].onward(layer, ahead, triangle.row(size))
  }

  shares
}

// Returns this stage with the weighted ways to go on from each state to the end, given those of
// the stage that's ahead.
fn Stage.onward(self, layer: Layer, ahead: Stage, choices: [Nat]) -> Stage {
  var ways = Counts.zeros(@ways.size(), ahead.ways.limbs)
  for move in layer.moves {
    from = @spans[move.from]
    rest = ahead.ways.run(ahead.landing(from, move), from.size())
    add_product(edit ways.run(from.start, from.size()), rest, choices[move.truffles].limbs)
  }

  Stage { spans: @spans, ways }
}

// One truffle is in the chosen cell, and others[k] is the number of ways to put k in the others.
fn Stage.share(self, layer: Layer, ahead: Stage, others: [Nat]) -> Nat {
  // The extra limb has room for the sum of 2^64 products.
  var share = List<u64>.filled(@ways.limbs + ahead.ways.limbs + 1, 0)
  var through = Counts.zeros(@ways.size(), ahead.ways.limbs)
  for move in layer.moves {
    if move.truffles == 0 { continue }
    from = @spans[move.from]
    rest = ahead.ways.run(ahead.landing(from, move), from.size())
    add_product(edit through.run(from.start, from.size()), rest, others[move.truffles - 1].limbs)
  }

  for at in 0..@ways.size() {
    add_product(edit share, through.run(at, 1), @ways.run(at, 1))
  }

  Nat.from_limbs(share)
}
