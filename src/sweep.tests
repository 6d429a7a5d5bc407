import random
import ./samples { parts_in, tangle }

fn swept(part: Part, joins: [Join]) -> Sweep {
  var sweep = Sweep.new(), budget = Budget.unlimited()
  sweep.start(part, joins)
  sweep.run(part, joins, edit budget)
  sweep
}

fn chained(part: Part) -> Sweep {
  var joins = List<Join>()
  plan.chain(part.patch_count(), edit joins)
  swept(part, joins)
}

fn Sweep.live_moves(self) -> List<Move> {
  @steps.flat_map(step => copy @moves[step.start..step.end])
}

// Lists the patches' truffles in each way to reach a state of a chain.
fn Sweep.ways_to(self, state: Int) -> List<List<(Int, Int)>> {
  piece = @firsts.partition_point(first => first <= state) - 1
  if @fewest.get(piece) is some(fewest) { return [[(piece, fewest + state - @firsts[piece])]] }
  @live_moves().filter(move => move.to == state).flat_map(move => {
    @ways_to(move.left).flat_map(left => @ways_to(move.right).map(right => (left + right).sorted()))
  })
}

fn Sweep.ways(self) -> List<List<Int>> {
  @ways_to(@is_live.size - 1).map(way => way.map(((_, truffles)) => truffles)).sorted()
}

fn Sweep.way_count(self) -> Int {
  var counts = List.filled_by(@is_live.size, state => Int(state < @firsts[@fewest.size]))
  for move in @live_moves() { counts[move.to] += counts[move.left] * counts[move.right] }
  counts[counts.size - 1]
}

test "each way to the last state is a way to meet the clues" {
  expect chained(parts_in(". 1 2 .\n. . . .")[0]).ways() == [[0, 1, 1], [1, 0, 2]]
}

test "moves that lead nowhere are dropped" {
  sweep = chained(parts_in(". 1 3 .\n. . . .")[0])
  expect sweep.ways() == [[0, 1, 2]] and sweep.live_moves().size == 2
}

test "clues that only clash together are impossible" {
  expect chained(parts_in(". . . .\n. 1 5 .\n. . . .")[0]) fails Impossible {}
  expect chained(parts_in(". .\n1 2\n. .")[0]) fails Impossible {}
}

test "a frontier can take several words" {
  (count, words) = each((40, 2), (80, 3))
  sweep = chained(samples.star(count))
  expect sweep.packing.words == words
  expect sweep.ways() == [[0] + List.filled(count, 1), [1] + List.filled(count, 0)]
}

test "a tree finds as many ways as a chain" {
  part = tangle(each(0..3))
  expect swept(part, samples.planned(part)).way_count() == chained(part).way_count()
}

test "a sweep in slices finds the same moves for the same work" {
  part = tangle(each(0..3))
  joins = samples.planned(part)
  var whole = Sweep.new(), budget = Budget.unlimited()
  whole.start(part, joins)
  var sliced = copy whole
  whole.run(part, joins, edit budget)
  work =
    samples.in_slices(each(1, 100, 10_000), (edit slice) => sliced.run(part, joins, edit slice))
  expect sliced.steps == whole.steps and sliced.live_moves() == whole.live_moves()
  expect sliced.is_live == whole.is_live and work == Budget.unlimited().work - budget.work
}

// Only a very large join does that, so no small board would show a slip in it.
test "looking up known keys first changes no number" (seed: Int) {
  var rng = random.new(seed)
  words = rng.between(1, 3)
  masks = List.filled(words, Masks { finished: 1 })
  var keys = List.filled_by(300 * words, _ => u64(rng.below(6))), slots = List<u32>.filled(256, 0)
  var plain_keys = copy keys, plain_slots = copy slots, next = 20
  for _ in 0..10 {
    var moves = List.filled_by(20, _ => Move {
      left: u32(rng.below(10)),
      right: u32(rng.between(10, 19)),
      to: 0,
    })

    var plain = copy moves
    after = merge(edit plain, edit plain_keys, edit plain_slots, masks, words, next)
    find_known(edit moves, keys, slots, masks, words)
    next = merge(edit moves, edit keys, edit slots, masks, words, next)
    expect moves == plain and next == after
  }
}
