// Solves a board of a million cells, on which the odds can be worked out by hand.
import truffles { Board, Cell, Scent, Tracker }

fn main() {
  // Each of 2,500 lone clues has 2 truffles among 8 cells. That leaves 195,500 truffles for the
  // other 977,500 cells, which is one in five.
  var board = Board.new(1000, 1000, 200_500, Scent.square(1))
  for y in 10..1000 by 20 {
    for x in 10..1000 by 20 { board.set(Cell { x, y }, :empty(2)) }
  }

  odds = truffles.solve(board)
  (near, far) = (Cell { x: 991, y: 991 }, Cell { x: 999, y: 999 })
  if "{odds.fraction(near)} {odds.fraction(far)}" != "1/4 1/5" { panic("the odds are wrong") }

  // These are from Python's math.comb(977500, 195500) * 28 ** 2500.
  if (odds.layouts.bit_length(), odds.layouts.count_ones()) != (717_694, 356_346) {
    panic("the count is wrong")
  }

  var tracker = Tracker.new(board), calls = 0
  loop {
    calls += 1
    :finished(chances) = tracker.advance(10_000) else continue
    if calls < 10 { panic("the count overran its allowance") }
    if chances.chance(near) != 0.25 or chances.chance(far) != 0.2 { panic("the floats are wrong") }
    break
  }

  // These leave the other cells empty, half full and full. No part is counted again.
  for (total, chance) in [(5000, 0.0), (493_750, 0.5), (982_500, 1.0)] {
    tracker.set_total(total)
    chances = tracker.refresh_within(0) else panic("the parts weren't kept")
    if chances.chance(near) != 0.25 or chances.chance(far) != chance {
      panic("the floats are wrong")
    }
  }
}
