// Compares a tracker with solving from the start, which the other tests compare with plain
// versions.
import random { Rng }
import truffles { Board, Cell, Scent, Tracker }
import ./games { Game }
import ./plain { cells_of }

fn expect_same(edit tracker: Tracker) {
  board = copy tracker.board
  odds = truffles.solve(board) catch report {
    _ = tracker.refresh() catch same {
      expect same == report
      return
    }

    panic("an impossible board gets no chances")
  }

  chances = tracker.refresh()
  expect chances.safe_cells() == odds.safe_cells()
  expect chances.certain_finds() == odds.certain_finds()
  expect cells_of(board).all(cell => chances.chance(cell) == odds.chance(cell))
}

fn any_game(edit rng: Rng) -> Game {
  density = 0.1 + 0.5 * rng.float()
  Game.new(rng.between(1, 12), rng.between(1, 6), density, games.any_scent(edit rng), edit rng)
}

test "a whole game, with one dig or several between refreshes" (seed: Int) {
  set_time_limit(120s)
  var rng = random.new(seed), game = any_game(edit rng), tracker = Tracker.new(game.board)
  for cell in rng.sample(cells_of(game.board), game.hidden.size) {
    if rng.chance(0.7) { expect_same(edit tracker) }
    tracker.set(cell, game.square_at(cell, rng.chance(0.9)))
  }

  expect_same(edit tracker)
}

test "digs that are wrong, repeated, changed or undone" (seed: Int) {
  set_time_limit(120s)
  var rng = random.new(seed), game = any_game(edit rng), tracker = Tracker.new(game.board)
  cells = cells_of(game.board)
  for _ in 0..40 {
    cell = cells[rng.below(cells.size)]
    if rng.chance(0.3) {
      clue = rng.below(5)
      tracker.set(cell, if rng.chance(0.3) { :truffle(clue) } else { :empty(clue) })
      expect_same(edit tracker)
    }

    tracker.set(cell, if rng.chance(0.1) { :covered } else { game.square_at(cell, true) })
    expect_same(edit tracker)
  }
}

test "a report counts cells that an earlier refresh settled by the total" {
  var tracker = Tracker.new(Board.parse(". 1 . 1 . # .", 1, Scent.square(1)))
  expect tracker.refresh().certain_finds() == [Cell { x: 2, y: 0 }]
  tracker.set(Cell { x: 0, y: 0 }, :truffle(none))
  expect tracker.refresh() fails :total(1, 2, 3)
}

test "a refresh that gave up can be tried again, and then costs nothing until the next dig" {
  var tracker = Tracker.new(Board.parse(". 1 2 . .\n. . . . .", 3, Scent.square(1)))
  expect tracker.refresh_within(0) is none
  expect_same(edit tracker)
  expect tracker.refresh_within(0) is not none
  tracker.set(Cell { x: 3, y: 0 }, :empty(2))
  expect tracker.refresh_within(0) is none
  expect_same(edit tracker)
}

test "a cell that's off the board is refused" {
  var tracker = Tracker.new(Board.new(2, 2, 1, Scent.square(1)))
  expect tracker.set(Cell { x: 2, y: 0 }, :empty(0)) fails truffles.OffBoard { .. }
  expect tracker.refresh().chance(Cell { x: 0, y: 2 }) fails truffles.OffBoard { .. }
}
