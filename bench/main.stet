// Times a refresh of the odds, in whole games and on boards with scattered digs.
import random
import truffles { Board, Cell, Odds, Scent }
import ../test/support/games { Game }

const max_work = 2_000_000_000

type Timings { times: List<Duration> = [], given_up: Int = 0 }

fn Timings.solve(edit self, board: Board) -> Odds? {
  start = Clock.monotonic()
  odds = truffles.solve_within(board, max_work)
  @times.push(Clock.monotonic() - start)
  if odds is none { @given_up += 1 }
  odds
}

fn Timings.print(self, title: Str) {
  ms = @times.sorted().map(time => (1000.0 * time.float_seconds()).to_fixed(2))
  print_row(title, [
    "{ms.size}",
    ms[ms.size / 2],
    ms[ms.size * 99 / 100],
    ms[ms.size - 1],
    "{@given_up}",
  ])
}

fn print_row(title: Str, columns: [Text]) {
  Console.print(title.pad_end(34) + columns.map(column => column.pad_start(10)).join(""))
}

// Every board has the density of 99 truffles in 30 by 16 cells.
fn new_game(width: Size, height: Size, scent: Scent, edit rng: random.Rng) -> Game {
  Game.burying(width, height, width * height * 99 / 480, scent, edit rng)
}

// Returns the covered cell that's least likely to hold a truffle, or none if all have been dug.
fn next_dig(game: Game, odds: Odds) -> Cell? {
  var best: Cell? = none, lowest = 2.0
  for cell in game.cells() {
    chance = odds.chance(cell)
    if game.board.get(cell) is :covered and chance < lowest { (best, lowest) = (cell, chance) }
  }

  best
}

fn played(name: Str, scent: Scent, width: Size, height: Size, count: Size) {
  var timings = Timings {}
  for seed in 0..count {
    var rng = random.new(seed), game = new_game(width, height, scent, edit rng)
    while timings.solve(game.board) is some(odds) and next_dig(game, odds) is some(cell) {
      game.dig_at(cell)
    }
  }

  timings.print("{width}x{height} {name}, played")
}

fn scattered(name: Str, scent: Scent, width: Size, height: Size, digs: Size, boards: Size) {
  var timings = Timings {}
  for seed in 0..boards {
    var rng = random.new(seed), game = new_game(width, height, scent, edit rng)
    for cell in rng.sample(game.cells(), digs) { game.dig_at(cell) }
    _ = timings.solve(game.board)
  }

  timings.print("{width}x{height} {name}, {digs} digs")
}

fn main() {
  print_row("", ["solves", "median ms", "99% ms", "worst ms", "gave up"])
  played("square(1)", Scent.square(1), 30, 16, count: 50)
  played("knight", Scent.knight(), 30, 16, count: 10)
  played("diamond(2)", Scent.diamond(2), 30, 16, count: 10)
  played("square(2)", Scent.square(2), 30, 16, count: 10)
  played("square(1)", Scent.square(1), 100, 100, count: 1)
  for digs in [100, 200] {
    scattered("square(1)", Scent.square(1), 30, 16, digs, boards: 50)
  }

  for digs in [100, 200] {
    scattered("diamond(2)", Scent.diamond(2), 30, 16, digs, boards: 50)
  }

  for digs in [25, 50, 75, 100, 200] {
    scattered("square(2)", Scent.square(2), 30, 16, digs, boards: 10)
  }

  for digs in [500, 2000] {
    scattered("square(1)", Scent.square(1), 100, 100, digs, boards: 5)
  }

  for digs in [5000, 30_000] {
    scattered("square(1)", Scent.square(1), 1000, 1000, digs, boards: 3)
  }

  scattered("knight", Scent.knight(), 50, 50, digs: 600, boards: 10)
}
