// Solves crowded boards every way round.
import truffles
import ../test/crowded

test "the crowded board is easy however it's turned or mirrored" {
  set_time_limit(120s)
  odds = try truffles.solve_within(crowded.turned(each(0..8)), each(10_000_000, 1_000_000_000))
  expect "{odds.layouts}" == "1396"
  expect odds.safe_cells().size == 33 and odds.certain_finds().size == 18
}
