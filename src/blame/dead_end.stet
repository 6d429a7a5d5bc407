// Narrows down a clash for its report. It sweeps the part one patch at a time, until no state is
// left that meets the clues so far, and names only the clues that it has reached.
import ../budget { Budget, word_bytes }
import ../order { Walk }
import ../parts { Part }
import ./frontier { Step }
import ./states { States }

// This sweep neither simplifies nor looks ahead, so it can cost far more than the engine's did. It
// gives up after this much for each patch.
const work_per_patch = 10_000

pub type Search { work_left: Size, stage: Stage }

type Stage = ordering(Walk) | sweeping(Trail)

// The next try gives `truffles` to the patch of step `at`, from state number `from` of `before`.
type Trail {
  steps: List<Step>,
  before: States,
  after: States,
  at: Int = 0,
  from: Int = 0,
  truffles: Int = 0,
}

pub fn Search.new(part: Part) -> Search {
  Search {
    work_left: work_per_patch * part.patch_count(),
    stage: :ordering(Walk.from_far_end(part)),
  }
}

pub type Finding = narrowed(List<Int>) | too_tangled | no_clash

// Narrows down the clues of a part that's said to clash, unless that would cost too much.
pub fn Search.run(edit self, part: Part, edit budget: Budget) -> Finding {
  var finding: Finding? = none
  @work_left -= budget.lend_work(@work_left, (edit trial) => {
    finding = if @follow(part, edit trial) is some(unmet) { :narrowed(unmet) } else { :no_clash }
  })

  if finding is some(found) { return found }

  // This fails if the caller's limit or slice cut the trial short, so no report depends on those.
  budget.spend(@work_left)
  :too_tangled
}

fn Search.follow(edit self, part: Part, edit budget: Budget) -> List<Int>? {
  loop {
    match edit @stage {
      :ordering(walk) => @stage = :sweeping(Trail.new(part, walk.run(part, edit budget)))
      :sweeping(trail) => return trail.run(part, edit budget)
    }
  }
}

fn Trail.new(part: Part, patches: [Int]) -> Trail {
  steps = frontier.steps(part, patches)
  words = steps[0].masks.size
  var before = States.new(words)
  _ = before.add(List.filled(words, 0))
  Trail { steps, before, after: States.new(words) }
}

fn Trail.run(edit self, part: Part, edit budget: Budget) -> List<Int>? {
  while @at < @steps.size {
    @advance(edit budget)
    if @after.size == 0 {
      return clues_of(part, @steps[..@at + 1].map(step => step.patch))
    }

    swap(edit @before, edit @after)
    @after.clear()
    (@at, @from) = (@at + 1, 0)
  }

  none
}

// A table of states has from two to eight slots for each key, so this allows for six.
const slots_bytes = 24

fn Trail.advance(edit self, edit budget: Budget) {
  step = @steps[@at]

  // Any move may make a new state.
  move_bytes = slots_bytes + word_bytes * step.masks.size
  var next = List<u64>.filled(step.masks.size, 0)
  for from in @from..@before.size {
    key = @before.key(from)
    for truffles in replace(edit @truffles, 0)..=step.most {
      var is_allowed = true
      for word, masks in step.masks {
        next[word] = masks.advance(key[word], u64(truffles))
        is_allowed = is_allowed & masks.allows(next[word])
      }

      if not is_allowed { continue }
      budget.spend(move_bytes) catch over {
        (@from, @truffles) = (from, truffles)
        fail over
      }

      _ = @after.add(next)
    }
  }
}

fn clues_of(part: Part, swept: [Int]) -> List<Int> {
  var started = Set<Int>()
  for patch in swept { started.extend(part.clues_of.row(patch)) }
  started.keys()
}
