import random
import ../../test/support/games { Game }
import ../../test/support/plain { cells_of }
import ../samples { in_slices }
import ../scent { Scent }
import ./clues
import ./regions

fn has_no_layouts(part: Part, joins: [Join], slice: Size = 1 << 56) -> (Bool, Int) {
  var recheck = Recheck.new(part, joins), is_confirmed = false
  work = in_slices(slice, (edit budget) => { is_confirmed = recheck.run(edit budget) })
  (is_confirmed, work)
}

fn chain_of(part: Part) -> List<Join> {
  var joins = List<Join>()
  plan.chain(part.patch_count(), edit joins)
  joins
}

test "it confirms just the parts that the plain version finds no layout for" (seed: Int) {
  set_time_limit(120s)
  var rng = random.new(seed), game = Game.new(3, 10, 0.4, Scent.square(2), edit rng)
  game.dig(rng.between(4, 9), 1.0, edit rng)
  for nose in rng.sample(cells_of(game.board), 2) {
    game.board.set(nose, game.false_square_at(nose))
  }

  found = clues.Clues.of(game.board) catch _ { return }
  for region in regions.split(found) {
    :clues(named) = found.blame(region.board_clues) else panic("it names clues")
    is_impossible = plain.totals_that_fit(game.board, named).is_empty()
    expect has_no_layouts(region.part, chain_of(region.part)).0 == is_impossible
  }
}

// These have enough states for it to look ahead.
test "it never confirms a tangle that has a layout, in slices or not" {
  part = samples.tangle(each(0..8))
  joins = samples.planned(part)
  whole = has_no_layouts(part, joins)
  expect not whole.0 and has_no_layouts(part, joins, slice: 100) == whole
}

test "it never confirms crowded clues that have few layouts" (seed: Int) {
  set_time_limit(120s)
  var rng = random.new(seed), game = Game.new(10, 8, 0.3, Scent.square(3), edit rng)
  game.dig(rng.between(36, 44), 1.0, edit rng)
  for region in regions.split(clues.Clues.of(game.board)) {
    if region.part.patch_count() < 2 { continue }
    expect not has_no_layouts(region.part, samples.planned(region.part)).0
  }
}

test "a key can take several words" {
  var star = samples.star(80)
  expect not has_no_layouts(star, chain_of(star)).0
  (star.needs[0], star.needs[79]) = (2, 0)
  expect has_no_layouts(star, chain_of(star)).0
}
