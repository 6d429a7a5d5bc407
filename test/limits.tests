import random
import sim
import tasks
import truffles { Board, Cell, Scent, Tracker }
import ./support/calls { Calls }
import ./support/games { Game }
import ./support/promise
import ./support/plain

test "a board that's hopelessly tangled is given up on" {
  var rng = random.new(1), game = Game.new(20, 20, 0.4, Scent.square(3), edit rng)
  game.dig(80, 1.0, edit rng)
  expect truffles.solve_within(game.board, 100_000) is none
}

test "any limit gives either the exact answer or none, and a larger one does no worse" {
  board = Board.parse(". 1 2 . .\n. . . . .", 3, Scent.square(1))
  answers =
    List.filled_by(100, n => truffles.solve_within(board, 8 * n).map(odds => "{odds.layouts}"))
  enough = answers.count(answer => answer is none)
  expect 0 < enough < 100 and answers[enough..].all(answer => answer == "10")
}

test "the limit covers combining a great many easy parts" {
  board = Board.parse(". 1 . 1 . ".repeat(1000), 1500, Scent.square(1))
  expect truffles.solve_within(board, 2_000_000) is none
}

test "one false clue among crowded ones is reported, and not given up on" {
  var rng = random.new(1), game = Game.new(30, 16, 0.2, Scent.square(8), edit rng)
  game.dig(250, 1.0, edit rng)
  expect truffles.solve_within(game.board, 10_000_000) is not none
  nose = Cell { x: 15, y: 8 }
  game.board.set(nose, game.false_square_at(nose))
  expect truffles.solve_within(game.board, 10_000_000) fails :clues(_)
}

fn solve_in_little_memory(board: Board, max_work: Size) {
  tasks.isolated(limits: promise.memory_for(board, max_work), () => {
    _ = truffles.solve_within(board, max_work) catch _ { none }
  })
}

test "a small limit holds down the memory for many clues with a wide scent" {
  var rng = random.new(1), game = Game.new(40, 40, 0.2, Scent.square(20), edit rng)
  game.dig(800, 1.0, edit rng)
  solve_in_little_memory(game.board, 1000)
}

test "memory keeps within the limit, for any width of scent and for false clues too" (seed: Int) {
  set_time_limit(120s)
  var rng = random.new(seed)
  density = [0.002, 0.2, 0.5, 0.998][rng.below(4)]
  var game = Game.new(30, 30, density, Scent.square(i32(rng.between(1, 20))), edit rng)
  game.dig(rng.between(1, 600), 1.0, edit rng)
  for nose in rng.sample(plain.cells_of(game.board), rng.below(3)) {
    game.board.set(nose, if rng.chance(0.5) { :empty(0) } else { game.false_square_at(nose) })
  }

  solve_in_little_memory(game.board, rng.below(1 << rng.between(8, 23)))
}

test "memory keeps within the work that a count has spent so far" (seed: Int) {
  set_time_limit(120s)
  var rng = random.new(seed)
  density = [0.002, 0.2, 0.5, 0.998][rng.below(4)]
  radius = rng.between(1, if rng.chance(0.5) { 3 } else { 20 })
  var game = Game.new(30, 30, density, Scent.square(i32(radius)), edit rng)
  game.dig(rng.between(1, 600), 1.0, edit rng)
  for nose in rng.sample(plain.cells_of(game.board), rng.below(2)) {
    game.board.set(nose, game.false_square_at(nose))
  }

  (board, calls, allowance) = (game.board, rng.between(1, 20), rng.below(1 << rng.between(8, 19)))
  var first = Tracker.new(board), work = 0
  for _ in 0..calls {
    progress = first.advance(allowance) catch _ { return }
    if progress is :unfinished(known) { work = known.work } else { return }
  }

  tasks.isolated(limits: promise.memory_for(board, work), () => {
    var tracker = Tracker.new(board)
    for _ in 0..calls { _ = tracker.advance(allowance) }
  })
}

test "abandoning a count frees its memory" {
  set_time_limit(120s)
  sim.allow_panics(1)
  var rng = random.new(1), game = Game.new(20, 20, 0.4, Scent.square(3), edit rng)
  game.dig(80, 1.0, edit rng)
  (board, work) = (game.board, 40_000_000)
  is_abandoned = each(false, true)
  fits = tasks.isolated(limits: tasks.Limits { memory: 2 * work }, () => {
    var trackers = List.filled(10, Tracker.new(board))
    for edit tracker in trackers {
      _ = tracker.advance(work)
      if is_abandoned { tracker.abandon() }
    }

    true
  }) catch tasks.StopReport(_) {
    false
  }

  expect fits == is_abandoned
}

// This clash takes a sweep to find, and is too tangled to narrow down.
test "a clash in a tangle is confirmed within the limit, and the same in slices" {
  drawing = """
    . . 5 . 4 . 4 5 5 . 6 6 . . . . . . 5 . . 7 . *9 . . . . 6 .
    *4 . 7 . . *5 . . 6 7 . . . . . . 4 . 6 6 . 8 . . *10 . . . . *7
    *6 . 9 9 . . . 6 . *6 . 8 . . . . . . . 7 *6 . . 12 12 . . *10 . .
    . 8 . . . . . . 6 . . *7 8 8 . . 4 7 . 7 . . . . . 11 12 . . .
    6 . *7 *7 6 7 . . *5 . 7 7 . . . . . . . . . 7 . 9 . 8 . *8 . *7
    *4 5 . . 3 . . . . . 6 . . 5 . 3 . 4 . . . . . . . . . 6 . .
    """
  board = Board.parse(drawing, 38, Scent.square(3))
  _ = truffles.solve_within(board, 2_000_000) catch report {
    expect report is :clues(cells) and cells.size == 64
    var tracker = Tracker.new(board), calls = Calls {}
    _ = calls.finish(edit tracker, 1000) catch same {
      expect same == report and calls.most_spent < 10_000
      return
    }
  }

  panic("the board is reported")
}
