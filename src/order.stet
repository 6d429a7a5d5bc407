// Chooses the order in which to sweep a part's patches. Any order gives the same counts, but the
// work grows exponentially with the number of clues that are unfinished at once.
import ./budget { Budget }
import ./parts { Part }
import ./rows { Rows }

// The most starting points that are worth trying.
pub const starts = 32

// Starts from a far end of the part, which is good enough for nearly all of them.
pub fn choose(part: Part, edit budget: Budget) -> List<Int> {
  walk_from(part, part.needs.size - 1, edit budget)
}

// Walks from up to this many starts, which are spread over the part.
pub fn routes(part: Part, most: Size, edit budget: Budget) -> List<List<Int>> {
  count = min(most, part.needs.size)
  List.filled_by(count, at => walk_from(part, (at + 1) * part.needs.size / count - 1, edit budget))
}

// Always finishes the clue that widens the frontier least.
fn walk_from(part: Part, first: Int, edit budget: Budget) -> List<Int> {
  patches_of = part.clues_of.transposed(part.needs.size)
  var walk = Walk.new(part, patches_of), next: Int? = first
  while next is some(clue) {
    walk.finish(clue)
    next = walk.cheapest_clue(edit budget)
  }

  walk.order
}

type Walk {
  part: read Part,
  patches_of: read Rows,
  sizes: List<Int>,
  swept: List<Int>,  // This is how many of each clue's cells have been swept.
  trial: List<Int>,  // This is how many more would be. It's all zeros between calls.
  is_swept: List<Bool>,
  unfinished: List<Int> = [],
  order: List<Int> = [],
}

fn Walk.new(part: Part, patches_of: Rows) -> Walk {
  Walk {
    part,
    patches_of,
    sizes: part.clue_sizes(),
    swept: List.filled(part.needs.size, 0),
    trial: List.filled(part.needs.size, 0),
    is_swept: List.filled(part.patch_count(), false),
  }
}

// Sweeps the rest of a clue's patches, beginning with those that start the fewest other clues.
fn Walk.finish(edit self, clue: Int) {
  var rest = @patches_of.row(clue).filter(patch => not @is_swept[patch])
  rest.sort_by(patch => @part.clues_of.row(patch).count(other => @swept[other] == 0))
  for patch in rest {
    @is_swept[patch] = true
    @order.push(patch)
    for other in @part.clues_of.row(patch) {
      if @swept[other] == 0 { @unfinished.push(other) }
      @swept[other] += @part.patch_size(patch)
    }
  }

  @unfinished.retain(other => @swept[other] < @sizes[other])
}

fn Walk.cheapest_clue(edit self, edit budget: Budget) -> Int? {
  var cheapest: Int? = none, least = 0.0
  for at in 0..@unfinished.size {
    growth = @growth(@unfinished[at], edit budget)
    if cheapest is none or growth < least { (cheapest, least) = (@unfinished[at], growth) }
  }

  cheapest
}

// Estimates how many times more states there would be after finishing this clue.
fn Walk.growth(edit self, clue: Int, edit budget: Budget) -> F64 {
  for patch in @patches_of.row(clue) {
    if @is_swept[patch] { continue }
    budget.spend(2 * @part.clues_of.row(patch).size)
    for other in @part.clues_of.row(patch) { @trial[other] += @part.patch_size(patch) }
  }

  var growth = 1.0
  for patch in @patches_of.row(clue) {
    if @is_swept[patch] { continue }
    for other in @part.clues_of.row(patch) {
      more = replace(edit @trial[other], 0)
      if more > 0 {
        growth *= @values(other, @swept[other] + more) / @values(other, @swept[other])
      }
    }
  }

  growth
}

// Returns how many values a clue's field can have, once this many of its cells have been swept.
fn Walk.values(self, clue: Int, swept: Int) -> F64 {
  need = @part.needs[clue]
  F64(min(need, swept) - max(0, need - (@sizes[clue] - swept)) + 1)
}
