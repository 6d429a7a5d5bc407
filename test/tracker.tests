// Compares a tracker with solving from the start, which the other tests compare with plain
// versions.
import random { Rng }
import truffles { Board, Cell, Scent, Square, Tracker }
import ./support/games { Game, any_game, any_square, large_game }
import ./support/plain { cells_of }

fn expect_same(edit tracker: Tracker) {
  board = copy tracker.board
  odds = truffles.solve(board) catch report {
    _ = tracker.refresh() catch same {
      expect same == report
      return
    }

    panic("an impossible board gets no chances")
  }

  chances = tracker.refresh()
  expect chances.safe_cells() == odds.safe_cells()
  expect chances.certain_finds() == odds.certain_finds()
  expect cells_of(board).all(cell => chances.chance(cell) == odds.chance(cell))
}

test "a whole game, with one dig or several between refreshes" (seed: Int) {
  set_time_limit(120s)
  var rng = random.new(seed), game = any_game(edit rng), tracker = Tracker.new(game.board)
  for cell in rng.sample(cells_of(game.board), game.hidden.size) {
    if rng.chance(0.7) { expect_same(edit tracker) }
    tracker.set(cell, game.square_at(cell, rng.chance(0.9)))
  }

  expect_same(edit tracker)
}

test "digs that are wrong, repeated, changed or undone" (seed: Int) {
  set_time_limit(120s)
  var rng = random.new(seed), game = any_game(edit rng), tracker = Tracker.new(game.board)
  cells = cells_of(game.board)
  for _ in 0..40 {
    cell = cells[rng.below(cells.size)]
    if rng.chance(0.3) {
      clue = rng.below(5)
      tracker.set(cell, if rng.chance(0.3) { :truffle(clue) } else { :empty(clue) })
      expect_same(edit tracker)
    }

    tracker.set(cell, if rng.chance(0.1) { :covered } else { game.square_at(cell, true) })
    expect_same(edit tracker)
  }
}

test "a whole game, with totals near the true one between the digs" (seed: Int) {
  set_time_limit(120s)
  var rng = random.new(seed), game = any_game(edit rng), tracker = Tracker.new(game.board)
  for cell in rng.sample(cells_of(game.board), game.hidden.size) {
    if rng.chance(0.4) {
      tracker.set_total(max(0, game.board.truffles + rng.between(-2, 2)))
    }

    if rng.chance(0.5) { expect_same(edit tracker) }
    tracker.set(cell, game.square_at(cell, rng.chance(0.5)))
    if rng.chance(0.5) { expect_same(edit tracker) }
  }
}

// Returns the cells around one that's still in doubt, or around any cell if none is.
fn huddle(edit tracker: Tracker, edit rng: Rng) -> List<Cell> {
  cells = cells_of(tracker.board)
  chances = tracker.refresh()
  unsure = cells.filter(cell => 0.0 < chances.chance(cell) < 1.0)
  middle = rng.choice(unsure) else cells[rng.below(cells.size)]
  cells.filter(cell => (cell.x - middle.x).abs() <= 1 and (cell.y - middle.y).abs() <= 1)
}

test "on a large board, runs of digs that are wrong, changed or undone" (seed: Int) {
  set_time_limit(120s)
  var rng = random.new(seed), game = large_game(edit rng), tracker = Tracker.new(game.board)
  for _ in 0..6 {
    cells = rng.sample(huddle(edit tracker, edit rng), rng.between(1, 4))
    for cell in cells { tracker.set(cell, any_square(game, cell, edit rng)) }
    expect_same(edit tracker)
    for cell in cells {
      tracker.set(cell, if rng.chance(0.3) { :covered } else { game.square_at(cell, true) })
    }

    expect_same(edit tracker)
  }
}

// No one clue need object to these, so the tracker has to notice by counting again.
test "on a large board, guesses at all the cells that have some one chance" (seed: Int) {
  set_time_limit(120s)
  var rng = random.new(seed), game = large_game(edit rng), start = Tracker.new(game.board)
  chances = start.refresh()
  unsure = cells_of(game.board).filter(cell => 0.0 < chances.chance(cell) < 1.0)
  for chosen in rng.sample(unsure, min(unsure.size, 12)) {
    var tracker = copy start
    for cell in unsure {
      is_near = (cell.x - chosen.x).abs() <= 4 and (cell.y - chosen.y).abs() <= 4
      if is_near and chances.chance(cell) == chances.chance(chosen) {
        tracker.set(cell, if rng.chance(0.4) { :truffle(none) } else { :empty(none) })
      }
    }

    expect_same(edit tracker)
  }
}

test "a refresh may give up at any stage, and leaves nothing behind" (seed: Int) {
  set_time_limit(120s)
  var rng = random.new(seed), game = large_game(edit rng), tracker = Tracker.new(game.board)
  for _ in 0..8 {
    cells = huddle(edit tracker, edit rng).filter(cell => tracker.board.get(cell) is :covered)
    for cell in rng.sample(cells, min(cells.size, rng.between(1, 2))) {
      tracker.set(cell, game.square_at(cell, true))
      _ = tracker.refresh_within(rng.below(1 << rng.between(6, 20)))
    }

    expect_same(edit tracker)
  }
}

test "wrong digs that use up one piece of a simplified part" {
  // The clues leave one truffle for (3, 0) and (4, 0), though no one of them says so.
  var tracker = Tracker.new(Board.parse(". . . . .\n5 . 6 4 2\n. . . 4 2", 6, Scent.square(2)))
  expect_same(edit tracker)
  is_truffle = each(false, true)
  for x in [3, 4] {
    tracker.set(Cell { x, y: 0 }, if is_truffle { :truffle(none) } else { :empty(none) })
  }

  expect tracker.refresh() fails :clues(_)
  expect_same(edit tracker)
}

test "among crowded clues, each pair of guesses at even odds" (seed: Int) {
  set_time_limit(120s)
  var rng = random.new(seed), game = Game.new(rng.between(5, 6), 3, 0.4, Scent.square(2), edit rng)
  game.dig(rng.between(4, 6), 1.0, edit rng)
  var start = Tracker.new(game.board)
  chances = start.refresh()
  even = cells_of(game.board).filter(cell => chances.chance(cell) == 0.5)
  for at, first in even {
    for second in even[..at] {
      var tracker = copy start
      guess: Square = if rng.chance(0.5) { :truffle(none) } else { :empty(none) }
      for cell in [first, second] { tracker.set(cell, guess) }
      expect_same(edit tracker)
    }
  }
}

test "a report counts cells that an earlier refresh settled by the total" {
  var tracker = Tracker.new(Board.parse(". 1 . 1 . # .", 1, Scent.square(1)))
  expect tracker.refresh().certain_finds() == [Cell { x: 2, y: 0 }]
  tracker.set(Cell { x: 0, y: 0 }, :truffle(none))
  expect tracker.refresh() fails :total(1, 2, 3)
}

test "digging ground that the total has decided costs nothing, unless it proves the total wrong" {
  (total, right, wrong) =
    each((1, Square.empty(none), Square.truffle(none)), (5, :truffle(none), :empty(none)))
  var tracker = Tracker.new(Board.parse(". 1 . 1 . # . . .", total, Scent.square(1)))
  expect_same(edit tracker)
  tracker.set(Cell { x: 8, y: 0 }, right)
  expect tracker.refresh_within(0) is not none
  expect_same(edit tracker)
  tracker.set(Cell { x: 7, y: 0 }, wrong)
  expect tracker.refresh() fails :total(_, _, _)
  expect_same(edit tracker)
}

test "a dig that the total foresaw needs no weighing, unless its clue is a surprise" {
  var tracker = Tracker.new(Board.parse(". 1 . 1 . . . # . 1 . 1 .", 2, Scent.square(1)))
  expect_same(edit tracker)
  tracker.set(Cell { x: 0, y: 0 }, :empty(0))
  expect tracker.refresh_within(0) is not none
  expect_same(edit tracker)
  tracker.set(Cell { x: 5, y: 0 }, :empty(1))
  expect tracker.refresh() fails :total(2, 3, 4)
}

test "nor does a dig in decided ground make a later one elsewhere need weighing" {
  var tracker = Tracker.new(Board.parse(". 1 . 1 . # . . # . 1 .", 2, Scent.square(1)))
  expect_same(edit tracker)
  for x in [6, 9] { tracker.set(Cell { x, y: 0 }, :empty(none)) }
  expect tracker.refresh_within(0) is not none
  expect_same(edit tracker)
}

test "cells that the total has decided stay listed when a new clue joins them into one part" {
  var tracker = Tracker.new(Board.parse(". 1 . 1 . . .\n# # # # . # .", 5, Scent.square(1)))
  (before, dug) = (tracker.refresh(), Cell { x: 5, y: 0 })
  tracker.set(dug, :truffle(3))
  :unfinished(known) = tracker.advance(0) else panic("the new part isn't counted yet")
  expect known.safe_cells == [Cell { x: 2, y: 0 }] and known.certain_finds.size == 3
  expect known.certain_finds == before.certain_finds().filter(cell => cell != dug)
  expect_same(edit tracker)
}

test "a report about the total keeps the parts, and follows later digs" {
  var tracker = Tracker.new(Board.parse(". 1 . 1 . # . .", 0, Scent.square(1)))
  expect tracker.refresh() fails :total(0, 1, 4)
  expect tracker.refresh_within(0) fails :total(0, 1, 4)
  tracker.set(Cell { x: 7, y: 0 }, :truffle(none))
  expect tracker.refresh_within(0) fails :total(0, 2, 4)
}

test "a refresh that gave up can be tried again, and then costs nothing until the next dig" {
  var tracker = Tracker.new(Board.parse(". 1 2 . .\n. . . . .", 3, Scent.square(1)))
  expect tracker.refresh_within(0) is none
  expect_same(edit tracker)
  expect tracker.refresh_within(0) is not none
  tracker.set(Cell { x: 3, y: 0 }, :empty(2))
  expect tracker.refresh_within(0) is none
  expect_same(edit tracker)
}

test "overwriting the chances from a refresh doesn't change the next one" {
  var tracker = Tracker.new(Board.parse(". 0 . .", 1, Scent.square(1)))
  var other = Tracker.new(Board.parse(". . 0 .", 1, Scent.square(1)))
  var mine = tracker.refresh(), theirs = other.refresh()
  swap(edit mine, edit theirs)
  expect_same(edit tracker)
}

test "a cell that's off the board is refused" {
  var tracker = Tracker.new(Board.new(2, 2, 1, Scent.square(1)))
  expect tracker.set(Cell { x: 2, y: 0 }, :empty(0)) fails truffles.OffBoard { .. }
  expect tracker.refresh().chance(Cell { x: 0, y: 2 }) fails truffles.OffBoard { .. }
}

fn column(x: Int) -> Cell { Cell { x, y: 0 } }

test "a lone clue is reported first, then a clash, and then the total" {
  var tracker = Tracker.new(Board.parse("0 . 1 . 0 # . 3 .", 9, Scent.square(1)))
  expect tracker.refresh() fails :clues([Cell { x: 7, y: 0 }])
  tracker.set(column(7), :empty(1))
  expect tracker.refresh() fails :clues([
    Cell { x: 0, y: 0 },
    Cell { x: 2, y: 0 },
    Cell { x: 4, y: 0 },
  ])
  tracker.set(column(4), :empty(none))
  expect tracker.refresh() fails :total(9, 2, 2)
  tracker.set_total(2)
  chances = tracker.refresh()
  expect chances.safe_cells() == [column(1)] and chances.certain_finds() == [column(3)]
  expect chances.chance(column(6)) == 0.5
}

fn lists_at_once(edit tracker: Tracker) -> (List<Cell>, List<Cell>) {
  :unfinished(known) = tracker.advance(0) else panic("nothing has been paid for")
  (known.safe_cells, known.certain_finds)
}

test "a clash empties the lists until its dig is undone, and its report is paid for once" {
  var tracker = Tracker.new(Board.parse("0 . 1 . . # . 1 .", 2, Scent.square(1)))
  expect lists_at_once(edit tracker) == ([column(1)], [column(3)])
  tracker.set(column(4), :empty(0))
  expect lists_at_once(edit tracker) == ([], [])
  for allowance in [1_000_000, 0] {
    expect tracker.advance(allowance) fails :clues([
      Cell { x: 0, y: 0 },
      Cell { x: 2, y: 0 },
      Cell { x: 4, y: 0 },
    ])
  }

  tracker.set(column(4), :covered)
  expect lists_at_once(edit tracker) == ([column(1)], [column(3)])
}
