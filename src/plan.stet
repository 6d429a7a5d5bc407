// Plans a part's sweep. Any plan gives the same counts, but a good one is many times cheaper.
//
// A sweep starts from both ends of the part and meets in the middle. Where the frontier is wide, it
// first joins a few patches to each other, and then takes them all in one step. So a plan is a
// tree.
part regroup

import random { Rng }
import ./budget { Budget }
import ./order { Walk }
import ./parts { Part }

// Joins two pieces of a part. The first pieces are its patches, and each join makes the next one.
// A join comes right after the joins under it.
pub data Join { left: Int, right: Int }

// A piece has this many of the cells of a clue that also has others.
pub data Edge { clue: u32, inside: u32 }

// Takes the patches one at a time, in their own order.
pub fn chain(patch_count: Size, edit joins: List<Join>) {
  joins.clear()
  for patch in 1..patch_count {
    joins.push(Join { left: if patch == 1 { 0 } else { patch_count + patch - 2 }, right: patch })
  }
}

// Costs are estimates of nanoseconds. Planning is held to a share of what the sweep will cost.
const route_cost_per_patch = 10_000.0
const pass_cost_per_patch = 700.0
const max_passes = 2000

// A chain is good enough if it has no more states than this, on average.
const chain_states = 20.0

// Says whether a chain is so narrow that looking for a better plan wouldn't pay.
pub fn suits_chain(part: Part) -> Bool {
  if part.needs.size <= 3 { return true }
  var states = 0.0
  each_cut(part, part.clue_sizes(), at => at, cut => { states += cut.states })
  states <= chain_states * F64(part.patch_count())
}

// It tries a few orders, and then improves the best one as a tree.
pub type Planner { stage: Stage }

// `joins_done` is how far the tree's current pass has got.
type Stage =
  | first_walk(Walk)
  | walking(walk: Walk, best: Arms, started: Size, starts: Size)
  | improving(tree: Tree, joins_done: Int)

pub fn Planner.new(part: Part) -> Planner {
  Planner { stage: :first_walk(Walk.from_far_end(part)) }
}

pub fn Planner.run(edit self, part: Part, edit budget: Budget) -> List<Join> {
  loop {
    match edit @stage {
      :first_walk(walk) => {
        route = walk.run(part, edit budget)
        sizes = part.clue_sizes()
        arms = Arms.of(part, sizes, route)
        starts = min(affordable(part, arms.cost, route_cost_per_patch, order.starts), sizes.size)
        @stage = after_walk(part, sizes, arms, 0, starts)
      }
      :walking(walk, best, started, starts) => {
        route = walk.run(part, edit budget)
        sizes = part.clue_sizes()
        var arms = Arms.of(part, sizes, route)
        if not (arms.cost < best.cost) { swap(edit arms, edit best) }
        @stage = after_walk(part, sizes, arms, started, starts)
      }
      :improving(tree, joins_done) => return tree.run(edit joins_done, edit budget)
    }
  }
}

// `starts` walks follow the first, and `started` of them have begun.
fn after_walk(part: Part, sizes: [Int], take best: Arms, started: Size, starts: Size) -> Stage {
  if started < starts {
    return :walking(Walk.from_start(part, started, starts), best, started + 1, starts)
  }

  passes = affordable(part, best.cost, pass_cost_per_patch, max_passes)
  :improving(Tree.of(part, sizes, best, passes), 0)
}

fn affordable(part: Part, cost: F64, cost_per_patch: F64, most: Size) -> Size {
  (cost / (cost_per_patch * F64(part.patch_count()))).to_int_clamped(0, most)
}

// Returns how many times more states a clue makes, once a piece has this many of its cells. That's
// less than its number of possible values, since clues that overlap tend to move together.
inline fn spread(need: Int, size: Int, inside: Int) -> F64 {
  spread_of(min(need, inside) - max(0, need - (size - inside)) + 1)
}

inline fn spread_of(values: Int) -> F64 { spreads.get(values) else damped(values) }

fn damped(values: Int) -> F64 { F64(values).pow(0.7) }

const spreads: List<F64> = List.filled_by(32, values => damped(values))

// A state has a count for each total of its truffles, and those get more and wider as clues are
// finished.
inline fn totals(finished: Int) -> F64 {
  (1.0 + 0.3 * F64(finished)) * (1.0 + F64(finished) / 50.0)
}

inline fn join_cost(pairs: F64, left_finished: Int, right_finished: Int) -> F64 {
  pairs * (5.0 + totals(left_finished) * totals(right_finished))
}

inline fn step_cost(states: F64, finished: Int) -> F64 { join_cost(2.0 * states, finished, 0) }

// The frontier after one of the patches of an order.
data Cut { states: F64, finished: Int, started: Int }

inline fn each_cut(part: Part, sizes: [Int], patch_at: fn(Int) -> Int, visit: fn(Cut)) {
  var inside = List.filled(sizes.size, 0), cut = Cut { states: 1.0, finished: 0, started: 0 }
  for at in 0..part.patch_count() {
    patch = patch_at(at)
    var before = 1.0
    for clue in part.clues_of.row(patch) {
      cut.started += Int(inside[clue] == 0)
      before *= spread(part.needs[clue], sizes[clue], inside[clue])
      inside[clue] += part.sizes[patch]
      cut.states *= spread(part.needs[clue], sizes[clue], inside[clue])
      cut.finished += Int(inside[clue] == sizes[clue])
    }

    cut.states /= before
    visit(cut)
  }
}

// One arm takes the patches before `meeting` in order, and the other takes the rest in reverse.
data Arms { patches: List<Int>, meeting: Int, cost: F64 }

fn Arms.of(part: Part, sizes: [Int], take patches: List<Int>) -> Arms {
  var cuts = List<Cut>(), ahead = List.filled(patches.size, 0.0)
  each_cut(part, sizes, at => patches[at], cut => cuts.push(cut))
  for at in reverse 1..cuts.size {
    ahead[at - 1] = ahead[at] + step_cost(cuts[at - 1].states, sizes.size - cuts[at - 1].started)
  }

  var arms = Arms { patches, meeting: cuts.size, cost: F64.infinity() }, behind = 0.0
  for at, cut in cuts {
    behind += step_cost(cut.states, cut.finished)
    cost = behind + ahead[at] + join_cost(cut.states, cut.finished, sizes.size - cut.started)
    if cost < arms.cost { (arms.meeting, arms.cost) = (at + 1, cost) }
  }

  arms
}
