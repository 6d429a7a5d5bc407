import ./rows { Rows }
import ./samples { parts_in }

fn in_order(part: Part) -> List<Layer> {
  var budget = Budget.unlimited()
  layers_in_order(part, List.filled_by(part.patch_count(), patch => patch), edit budget)
}

// Lists the truffles along each path from a state to the end.
fn paths(rest: [Layer], state: u32) -> List<List<Int>> {
  layer = rest.first() else return [[]]
  layer.moves.filter(move => move.from == state).flat_map(move => {
    paths(rest[1..], move.to).map(path => [Int(move.truffles)] + path)
  })
}

test "each path is a way to meet the clues" {
  expect paths(in_order(parts_in(". 1 2 .\n. . . .")[0]), 0) == [[0, 1, 1], [1, 0, 2]]
}

test "states that lead nowhere are dropped" {
  found = in_order(parts_in(". 1 3 .\n. . . .")[0])
  expect paths(found, 0) == [[0, 1, 2]]
  expect found.all(layer => layer.states == 1 and layer.moves.size == 1)
}

test "clues that only clash together are a dead end" {
  expect in_order(parts_in(". . . .\n. 1 5 .\n. . . .")[0]) fails DeadEnd { clues: [0, 1] }
}

test "a frontier can take several words" {
  // These 80 clues are relinked so that each smells the first cell, and one other of its own.
  var star = copy parts_in(". 1 ".repeat(80) + ".")[0]
  star.clues_of = Rows.new()
  star.clues_of.push(List.filled_by(80, clue => clue))
  for clue in 0..80 { star.clues_of.push([clue]) }
  expect frontier.steps(star, List.filled_by(81, patch => patch))[0].masks.size == 3
  expect paths(in_order(star), 0) == [[0] + List.filled(80, 1), [1] + List.filled(80, 0)]
}
