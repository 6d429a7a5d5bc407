// Digs and totals on the board of 400 by 400 for which 126 bits leave some chance in doubt.
import truffles { Cell, Chances, Tracker }
import ./support/games
import ./support/promise { one_call }
import ./support/scattered { ScatteredGame }

fn expect_odds(chances: Chances, safe: Size, certain: Size, x: Int, chance: F64) {
  found =
    (chances.safe_cells().size, chances.certain_finds().size, chances.chance(Cell { x, y: 0 }))
  if found != (safe, certain, chance) { panic("the odds are {found}") }
}

fn one_more_dig() {
  var game = ScatteredGame.new(400, 21_135), tracker = Tracker.new(game.board())
  _ = promise.finish(edit tracker)
  (cell, square) = game.dig()
  if (cell, square) != (Cell { x: 355, y: 132 }, :empty(0)) { panic("the game has the wrong digs") }

  tracker.set(cell, square)
  var fresh = Tracker.new(tracker.board)
  for chances in [promise.finish(edit tracker), promise.finish(edit fresh)] {
    expect_odds(chances, 22_041, 890, x: 6, chance: 0.2330280392787577)
  }
}

fn other_totals() {
  var tracker = Tracker.new(ScatteredGame.new(400, 20_000).board())
  for (total, safe, certain, chance) in [
    (31_095, 20_995, 743, 0.2156074378136887),
    (31_096, 20_995, 743, 0.21562546772302396),
    (17_927, 92_940, 4353, 0.0),
  ] {
    tracker.set_total(total)
    expect_odds(promise.finish(edit tracker), safe, certain, 3, chance)
  }

  tracker.set_total(17_926)
  _ = promise.finish(edit tracker) catch report {
    if report is :total(17_926, 17_927, _) { return }
    fail report
  }

  panic("the total is too low to get odds")
}

// The weighing for the fewest total is cut short, and then begun again.
fn an_interrupted_total() {
  var tracker = Tracker.new(games.with_total(ScatteredGame.new(400, 20_000).board(), 31_095))
  _ = promise.finish(edit tracker)
  tracker.set_total(17_927)
  for _ in 0..5 { _ = tracker.advance(one_call) }
  :unfinished(known) = tracker.advance(one_call) else panic("six calls aren't enough")
  listed = (known.safe_cells.size, known.certain_finds.size)
  if listed != (20_995, 743) { panic("the lists have {listed} cells") }

  tracker.set_total(31_096)
  expect_odds(promise.finish(edit tracker), 20_995, 743, x: 3, chance: 0.21562546772302396)
  tracker.set_total(17_927)
  expect_odds(promise.finish(edit tracker), 92_940, 4353, x: 3, chance: 0.0)
}

fn main() {
  one_more_dig()
  other_totals()
  an_interrupted_total()
}
