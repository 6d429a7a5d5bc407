// Draws crowded boards, and expects one that's easy as drawn to have the same answer every way
// round, within 500 times the limit. A rare board breaks that, as README.md says.
import random
import truffles { Board }
import ./support/crowded

fn outcome(board: Board, limit: Size) -> Text? {
  odds = try (truffles.solve_within(board, limit) catch _ { return "impossible" })
  "{odds.layouts} {odds.safe_cells().size} {odds.certain_finds().size}"
}

fn main() {
  var easy = 0, lopsided = List<Int>()
  for seed in 0..1000 {
    var rng = random.new(seed)
    board = crowded.any_board(edit rng)
    expected = outcome(board, 2_000_000) else continue
    easy += 1
    if any way in 1..8 {
      outcome(crowded.turned(board, way), 1_000_000_000) != expected
    } {
      lopsided.push(seed)
    }
  }

  Console.print("Of {easy} easy boards, these are hard another way round: {lopsided}")
  if easy < 200 or not lopsided.is_empty() { panic("easy boards are easy every way round") }
}
