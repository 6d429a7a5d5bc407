// Sweeps a part one patch at a time, until no state is left that meets the clues so far.
import ../budget { Budget, OverBudget }
import ../order
import ../parts { Part }
import ./frontier { Step }
import ./states { States }

// Returns some of the part's clues that no layout meets, if there are any.
pub fn find(part: Part, edit budget: Budget) -> List<Int>? {
  before = budget.work
  quick = order.choose(part, edit budget)

  // The quick order is dropped once it has cost as much as searching for a better one would.
  allowance = min(budget.work, 4 * order.starts * (before - budget.work) + 100_000)
  var trial = Budget { work: allowance }
  unmet = find_in_order(part, quick, edit trial) catch OverBudget(_) {
    budget.spend(allowance)
    return find_in_order(part, order.search(part, edit budget), edit budget)
  }

  budget.spend(allowance - trial.work)
  unmet
}

fn find_in_order(part: Part, patches: [Int], edit budget: Budget) -> List<Int>? {
  steps = frontier.steps(part, patches)
  words = steps[0].masks.size
  var before = States.new(words), after = States.new(words)
  _ = before.add(List.filled(words, 0))
  for at, step in steps {
    advance(before, step, edit after, edit budget)
    if after.size == 0 { return clues_of(part, patches[..at + 1]) }
    swap(edit before, edit after)
    after.clear()
  }

  none
}

fn advance(before: States, step: Step, edit after: States, edit budget: Budget) {
  // This allows for the key and slots of a new state.
  move_bytes = 24 + 8 * step.masks.size
  var next = List<u64>.filled(step.masks.size, 0)
  for from in 0..before.size {
    key = before.key(from)
    for truffles in 0..=step.most {
      var is_allowed = true
      for word, masks in step.masks {
        next[word] = masks.advance(key[word], u64(truffles))
        is_allowed = is_allowed & masks.allows(next[word])
      }

      if is_allowed {
        budget.spend(move_bytes)
        _ = after.add(next)
      }
    }
  }
}

fn clues_of(part: Part, swept: [Int]) -> List<Int> {
  var started = Set<Int>()
  for patch in swept { started.extend(part.clues_of.row(patch)) }
  started.keys()
}
