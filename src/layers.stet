// Sweeps a part one patch at a time, and records how the frontier can change.
//
// Partial layouts that leave the same key have the same futures, so they merge into one state. The
// result is a graph in layers, with one state at each end. Each path through it is one way to
// share truffles among the patches that meets every clue.
import ./budget { Budget, OverBudget }
import ./frontier { Step }
import ./order
import ./parts { Part }
import ./states { States }

// Putting this many truffles in the patch leads from a state before it to a state after it.
pub data Move { from: u32, to: u32, truffles: u32 }

// The moves are in order of `from`, and none has more than `most` truffles. `states` is how many
// there are after the patch.
pub data Layer { patch: Int, most: Size, moves: List<Move>, states: Size }

// No layout meets all of these clues of the part.
pub data DeadEnd { clues: List<Int> }

// Every state and move in the result is on a path from the start to the end.
pub fn layers(part: Part, edit budget: Budget) -> List<Layer> {
  before = budget.work
  quick = order.choose(part, edit budget)

  // The quick order is dropped once it has cost as much as searching for a better one would.
  allowance = min(budget.work, 4 * order.starts * (before - budget.work) + 100_000)
  var trial = Budget { work: allowance }
  found: List<Layer>? = layers_in_order(part, quick, edit trial) catch OverBudget(_) { none }
  budget.spend(if found is none { allowance } else { allowance - trial.work })
  found else layers_in_order(part, order.search(part, edit budget), edit budget)
}

fn layers_in_order(part: Part, patches: [Int], edit budget: Budget) -> List<Layer> {
  steps = frontier.steps(part, patches)
  words = steps[0].masks.size
  var before = States.new(words), after = States.new(words), found = List<Layer>()
  _ = before.add(List.filled(words, 0))
  for at, step in steps {
    moves = advance(before, step, edit after, edit budget)
    if moves.is_empty() { fail dead_end(part, patches[..at + 1]) }
    found.push(Layer { patch: step.patch, most: step.most, moves, states: after.size })
    swap(edit before, edit after)
    after.clear()
  }

  prune(edit found)
  found
}

fn advance(before: States, step: Step, edit after: States, edit budget: Budget) -> List<Move> {
  // This allows for a move, and for the key and slots of a new state that it may lead to.
  move_bytes = 24 + 8 * step.masks.size
  var moves = List<Move>(), next = List<u64>.filled(step.masks.size, 0)
  for from in 0..before.size {
    key = before.key(from)
    for truffles in 0..=step.most {
      var is_allowed = true
      for word, masks in step.masks {
        next[word] = masks.advance(key[word], u64(truffles))
        is_allowed = is_allowed & masks.allows(next[word])
      }

      if is_allowed {
        budget.spend(move_bytes)
        moves.push(Move { from: u32(from), to: after.add(next), truffles: u32(truffles) })
      }
    }
  }

  moves
}

fn dead_end(part: Part, swept: [Int]) -> DeadEnd {
  var started = Set<Int>()
  for patch in swept { started.extend(part.clues_of.row(patch)) }
  DeadEnd { clues: started.keys() }
}

// Drops the states that don't lead to the end, and numbers the others afresh.
fn prune(edit found: [Layer]) {
  var numbers: List<u32?> = [0], live = 1
  for at in reverse 0..found.size {
    var earlier = List<u32?>.filled(if at == 0 { 1 } else { found[at - 1].states }, none)
    edit layer = found[at]
    layer.states = replace(edit live, 0)
    var kept = 0
    for index in 0..layer.moves.size {
      move = layer.moves[index]
      to = numbers[move.to] else continue
      if earlier[move.from] is none {
        earlier[move.from] = u32(live)
        live += 1
      }

      layer.moves[kept] = Move { from: u32(live - 1), to, truffles: move.truffles }
      kept += 1
    }

    layer.moves.truncate(kept)
    numbers = earlier
  }
}
