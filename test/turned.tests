// Solves crowded boards every way round.
import truffles
import ./support/crowded

test "the crowded board is easy however it's turned or mirrored" {
  set_time_limit(120s)
  board = crowded.turned(crowded.drawn(), each(0..8))
  odds = try truffles.solve_within(board, each(10_000_000, 1_000_000_000))
  expect "{odds.layouts}" == "1396"
  expect odds.safe_cells().size == 33 and odds.certain_finds().size == 18
}
