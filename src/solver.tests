import random
import ../test/support/games { Game }
import ../test/support/plain { cells_of }
import ./blame/clues { Clues }
import ./blame/regions
import ./scent { Scent }

fn is_found_to_clash(board: Board, work: Size) -> Bool {
  var budget = Budget.limited(work)
  {
    var engine = Engine.of(board)
    engine.refresh(edit budget)
  } catch failure {
    return failure is Impossible(_)
  }

  false
}

// The other parts of these boards range from easy to hopeless.
test "a clash that's found within some limit is reported within a little more" (seed: Int) {
  set_time_limit(120s)
  var rng = random.new(seed)
  scent = if rng.chance(0.2) {
    games.any_scent(edit rng)
  } else {
    Scent.square(i32(rng.between(2, 6)))
  }

  var game = Game.new(30, rng.between(3, 16), 0.1 + 0.3 * rng.float(), scent, edit rng)
  game.dig(game.hidden.size * rng.between(30, 65) / 100, 1.0, edit rng)
  for nose in rng.sample(cells_of(game.board), rng.between(1, 2)) {
    game.board.set(nose, game.false_square_at(nose))
  }

  if not is_found_to_clash(game.board, 2_000_000) { return }
  var budget = Budget.limited(7_000_000)
  expect odds_of(game.board, edit budget) fails Contradiction(:clues(_))
}

// A report names all of that part's clues if they're too tangled to narrow down.
test "the part that the engine stops at is one whose clues clash" (seed: Int) {
  set_time_limit(120s)
  var rng = random.new(seed), game = Game.new(3, 24, 0.45, games.any_scent(edit rng), edit rng)
  game.dig(20, 1.0, edit rng)
  for cell in rng.sample(cells_of(game.board), 20) {
    var board = copy game.board, budget = Budget.unlimited()
    board.set(cell, :empty(rng.between(1, 5)))
    var engine = Engine.of(board) catch Impossible(_) { continue }
    engine.refresh(edit budget) catch failure {
      if failure is not Impossible(_) { continue }
      clues = Clues.of(board)
      region = regions.around(clues, (try engine.clash).noses[0])
      expect clues.blame(region.board_clues) is :clues(named)
        and plain.totals_that_fit(board, named).is_empty()
    }
  }
}

// Returns all the work that a board takes in slices, and the most that any of them overran.
fn sliced_work(board: Board, slice: Size) -> (Int, Int) {
  var solver = Solver.new(), work = 0, overrun = 0
  loop {
    var budget = Budget.sliced(slice), is_done = true
    solver.run(board, edit budget) catch failure { is_done = failure is not OverBudget(_) }
    (work, overrun) = (work + slice - budget.slice, max(overrun, -budget.slice))
    if is_done { return (work, overrun) }
  }
}

test "slices spend at most twice what a solve does, on possible boards and others" (seed: Int) {
  set_time_limit(120s)
  var rng = random.new(seed), scent = Scent.square(i32(rng.between(1, 5)))
  var game = Game.new(30, rng.between(3, 16), 0.1 + 0.3 * rng.float(), scent, edit rng)
  game.dig(game.hidden.size * rng.between(5, 60) / 100, 1.0, edit rng)
  for nose in rng.sample(cells_of(game.board), rng.below(2)) {
    game.board.set(nose, game.false_square_at(nose))
  }

  limit = 10_000_000
  var budget = Budget.limited(limit), solver = Solver.new()
  solver.run(game.board, edit budget) catch failure {
    if failure is OverBudget(_) { return }
  }

  (work, overrun) = sliced_work(game.board, rng.between(1, 1 << rng.between(10, 21)))
  expect work <= 2 * (limit - budget.work) and overrun < 50_000
}
