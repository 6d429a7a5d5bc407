// Reports for boards that have too many layouts to list.
import random
import truffles { Board }
import ./support/games { Game }
import ./support/plain { cells_of, totals_that_fit }

fn expect_true_report(board: Board, totals: [Int]) {
  _ = truffles.solve(board) catch report {
    expect not totals.has(board.truffles)
    match report {
      :clues(cells) => expect totals_that_fit(board, cells).is_empty()
      :total(buried, fewest, most) => {
        expect buried == board.truffles and totals.min() == fewest and totals.max() == most
      }
    }

    return
  }

  expect totals.has(board.truffles)
}

test "a strip with a few false clues, at the ends of its range of totals" (seed: Int) {
  set_time_limit(120s)
  var rng = random.new(seed), game = Game.new(4, 16, 0.45, games.any_scent(edit rng), edit rng)
  game.dig(rng.between(14, 22), 1.0, edit rng)
  noses = cells_of(game.board).filter(cell => game.board.get(cell).clue() is not none)
  for nose in rng.sample(noses, rng.between(1, 4)) {
    if game.board.get(nose) is :empty(some(clue)) {
      game.board.set(nose, :empty(max(1, clue + rng.between(-2, 2))))
    }
  }

  totals = totals_that_fit(game.board, noses)
  expect_true_report(game.board, totals)
  fewest = totals.min() else return
  most = totals.max() else return
  for total in [max(0, fewest - 1), fewest, fewest + 1, most, most + 1] {
    expect_true_report(games.with_total(game.board, total), totals)
  }
}
