// Sweeps a part one patch at a time, until no state is left that meets the clues so far.
import ../budget { Budget, OverBudget }
import ../order { Walk }
import ../parts { Part }
import ./frontier { Step }
import ./states { States }

// This sweep neither simplifies nor looks ahead, so it can cost far more than the engine's did.
const work_per_patch = 10_000

// Narrows down the clues of a part that's known to clash, or returns them all if that would cost
// too much. It returns none if it finds that they don't clash after all.
pub fn find(part: Part, edit budget: Budget) -> List<Int>? {
  allowance = work_per_patch * part.patch_count()
  granted = min(allowance, budget.work)
  var trial = Budget { work: granted }, walk = Walk.from_far_end(part)
  unmet = find_in_order(part, walk.run(part, edit trial), edit trial) catch OverBudget(_) {
    // This fails if the caller's limit cut the trial short, so no report depends on that limit.
    budget.spend(allowance)
    return List.filled_by(part.needs.size, clue => clue)
  }

  budget.spend(granted - trial.work)
  unmet
}

fn find_in_order(part: Part, patches: [Int], edit budget: Budget) -> List<Int>? {
  steps = frontier.steps(part, patches)
  words = steps[0].masks.size
  var before = States.new(words), after = States.new(words)
  _ = before.add(List.filled(words, 0))
  for at, step in steps {
    advance(before, step, edit after, edit budget)
    if after.size == 0 { return clues_of(part, patches[..at + 1]) }
    swap(edit before, edit after)
    after.clear()
  }

  none
}

fn advance(before: States, step: Step, edit after: States, edit budget: Budget) {
  // This allows for the key and slots of a new state.
  move_bytes = 24 + 8 * step.masks.size
  var next = List<u64>.filled(step.masks.size, 0)
  for from in 0..before.size {
    key = before.key(from)
    for truffles in 0..=step.most {
      var is_allowed = true
      for word, masks in step.masks {
        next[word] = masks.advance(key[word], u64(truffles))
        is_allowed = is_allowed & masks.allows(next[word])
      }

      if is_allowed {
        budget.spend(move_bytes)
        _ = after.add(next)
      }
    }
  }
}

fn clues_of(part: Part, swept: [Int]) -> List<Int> {
  var started = Set<Int>()
  for patch in swept { started.extend(part.clues_of.row(patch)) }
  started.keys()
}
