// Chooses the order in which to sweep a part's patches. Any order gives the same counts, but the
// work grows exponentially with the number of clues that are unfinished at once.
import ./budget { Budget }
import ./parts { Part }
import ./rows { Rows, transposed }

// The most starting points that are worth trying.
pub const starts = 32

// Always finishes the clue that widens the frontier least.
pub type Walk {
  patches_of: Rows<Int>,
  sizes: List<Int>,
  swept: List<Int>,  // This is how many of each clue's cells have been swept.
  trial: List<Int>,  // This is how many more would be. It's all zeros between calls.
  is_swept: List<Bool>,
  unfinished: List<Int> = [],
  growths: List<F64> = [],  // These are for the unfinished clues that have been tried so far.
  order: List<Int> = [],
}

// Starts from a far end of the part, which is good enough for nearly all of them.
pub fn Walk.from_far_end(part: Part) -> Walk { Walk.from_start(part, 0, 1) }

// Starts from one of `count` clues, which are spread over the part.
pub fn Walk.from_start(part: Part, at: Int, count: Size) -> Walk {
  var walk = Walk {
    patches_of: transposed(part.clues_of, part.needs.size),
    sizes: part.clue_sizes(),
    swept: List.filled(part.needs.size, 0),
    trial: List.filled(part.needs.size, 0),
    is_swept: List.filled(part.patch_count(), false),
  }

  walk.finish(part, (at + 1) * part.needs.size / count - 1)
  walk
}

// Returns the patches in order.
pub fn Walk.run(edit self, part: Part, edit budget: Budget) -> List<Int> {
  while @cheapest_clue(part, edit budget) is some(clue) { @finish(part, clue) }
  @order.take()
}

// Sweeps the rest of a clue's patches, beginning with those that start the fewest other clues.
fn Walk.finish(edit self, part: Part, clue: Int) {
  var rest = @patches_of.row(clue).filter(patch => not @is_swept[patch])
  rest.sort_by(patch => part.clues_of.row(patch).count(other => @swept[other] == 0))
  for patch in rest {
    @is_swept[patch] = true
    @order.push(patch)
    for other in part.clues_of.row(patch) {
      if @swept[other] == 0 { @unfinished.push(other) }
      @swept[other] += part.patch_size(patch)
    }
  }

  @unfinished.retain(other => @swept[other] < @sizes[other])
  @growths.clear()
}

fn Walk.cheapest_clue(edit self, part: Part, edit budget: Budget) -> Int? {
  for at in @growths.size..@unfinished.size {
    growth = @growth(part, @unfinished[at], edit budget)
    @growths.push(growth)
  }

  @unfinished[try @growths.find_min_by(growth => growth)]
}

// Estimates how many times more states there would be after finishing this clue.
fn Walk.growth(edit self, part: Part, clue: Int, edit budget: Budget) -> F64 {
  var links = 0
  for patch in @patches_of.row(clue) {
    if @is_swept[patch] { continue }
    links += part.clues_of.row(patch).size
    for other in part.clues_of.row(patch) { @trial[other] += part.patch_size(patch) }
  }

  var growth = 1.0
  for patch in @patches_of.row(clue) {
    if @is_swept[patch] { continue }
    for other in part.clues_of.row(patch) {
      more = replace(edit @trial[other], 0)
      if more > 0 {
        growth *= @values(part, other, @swept[other] + more) / @values(part, other, @swept[other])
      }
    }
  }

  // This is the time of the two passes above.
  budget.spend(2 * links)
  growth
}

// Returns how many values a clue's field can have, once this many of its cells have been swept.
fn Walk.values(self, part: Part, clue: Int, swept: Int) -> F64 {
  need = part.needs[clue]
  F64(min(need, swept) - max(0, need - (@sizes[clue] - swept)) + 1)
}
