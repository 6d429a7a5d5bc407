// Times calls of `advance` on 30 by 16 cells with scattered digs.
import random
import truffles { Scent, Tracker }
import ../test/support/games { Game }

const allowance = 1_000_000

// Some of these boards would take years, so a count is left after this many calls.
const max_calls = 1000

fn scattered(radius: truffles.Radius, digs: [Size], boards: Size) {
  var times = List<Duration>(), overrun = 0, finished = 0
  for seed in 0..boards {
    var rng = random.new(seed), game = Game.burying(30, 16, 99, Scent.square(radius), edit rng)
    for cell in rng.sample(game.cells(), digs[seed % digs.size]) { game.dig_at(cell) }
    var tracker = Tracker.new(game.board), work = 0
    for _ in 0..max_calls {
      start = Clock.monotonic()
      progress = tracker.advance(allowance)
      times.push(Clock.monotonic() - start)
      :unfinished(known) = progress else {
        finished += 1
        break
      }

      (overrun, work) = (max(overrun, known.work - work - allowance), known.work)
    }
  }

  ms = times.sorted().map(time => (1000.0 * time.float_seconds()).to_fixed(1))
  print_row([
    "{Scent.square(radius).offsets.size}",
    "{finished} of {boards}",
    "{ms.size}",
    ms[ms.size / 2],
    ms[ms.size * 99 / 100],
    ms[ms.size - 1],
    "{times.count(time => time > 16ms)}",
    "{overrun}",
  ])
}

fn print_row(columns: [Text]) {
  Console.print(columns.map(text => text.pad_start(11)).join(""))
}

fn main() {
  print_row(["scent", "finished", "calls", "median ms", "99% ms", "worst ms", "over 16", "overrun"])
  scattered(1, [100, 150, 200], boards: 60)
  scattered(2, [50, 75, 100, 125], boards: 200)
  for radius in [3, 5, 8] {
    scattered(i32(radius), [25, 50, 100, 150, 200, 250], boards: 12)
  }
}
