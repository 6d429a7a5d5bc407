// games [ROUNDS [KIND]] [solve]
//
// Plays whole games, and refreshes the odds after every dig. A round has one game of each kind, on
// fresh layouts. It uses a Tracker, unless it's told to call `solve` each time. The digest covers
// every answer, so two builds can be compared by it.
import io
import random { Rng }
import truffles { Cell, Scent, Tracker }
import ../test/support/games { Game }

data Kind { name: Text, width: Size, height: Size, total: Size, scent: Scent }

fn kinds() -> List<Kind> {
  [
    Kind { name: "30x16, 8 cells", width: 30, height: 16, total: 99, scent: Scent.square(1) },
    Kind { name: "30x16, knight", width: 30, height: 16, total: 99, scent: Scent.knight() },
    Kind { name: "30x16, 12 cells", width: 30, height: 16, total: 99, scent: Scent.diamond(2) },
    Kind { name: "30x16, 24 cells", width: 30, height: 16, total: 99, scent: Scent.square(2) },
    Kind { name: "100x100, 8 cells", width: 100, height: 100, total: 2000, scent: Scent.square(1) },
  ]
}

type Player { game: Game, tracker: Tracker, is_covered: List<Bool> }

fn Player.dig(edit self, index: Int) {
  cell = @game.cell_at(index)
  @game.dig_at(cell)
  @is_covered[index] = false
  @tracker.set(cell, @game.board.squares[index])
}

type Record { solves: Bool, digest: u64 = 0, refreshes: Int = 0, worst: Duration = 0s }

// Reads all the odds, and returns the covered cell that's least likely to hold a truffle.
fn Record.refresh(edit self, edit player: Player) -> Int? {
  start = Clock.monotonic()
  width = player.tracker.board.width
  best = if @solves {
    odds = truffles.solve(player.tracker.board)
    @look(
      odds.safe_cells(),
      odds.certain_finds(),
      width,
      player.is_covered,
      cell => odds.chance(cell),
    )
  } else {
    odds = player.tracker.refresh()
    @look(
      odds.safe_cells(),
      odds.certain_finds(),
      width,
      player.is_covered,
      cell => odds.chance(cell),
    )
  }

  @refreshes += 1
  @worst = max(@worst, Clock.monotonic() - start)
  best
}

inline fn Record.look<E>(
  edit self,
  safe: [Cell],
  certain: [Cell],
  width: Size,
  is_covered: [Bool],
  chance_of: fn(Cell) -> F64 fails E,
) -> Int? fails E {
  var digest = u64(safe.size * 31 + certain.size), best: Int? = none, lowest = 2.0
  for y in 0..is_covered.size / width {
    for x, covered in is_covered.chunk(y, width) {
      chance = chance_of(Cell { x, y })
      digest +%= chance.bits()
      if covered & (chance < lowest) { (best, lowest) = (y * width + x, chance) }
    }
  }

  @digest = (@digest ^ digest).rotate_left(23) *% 0x9e37_79b9_7f4a_7c15
  best
}

fn Record.play(edit self, kind: Kind, is_scattered: Bool, edit rng: Rng) {
  game = Game.burying(kind.width, kind.height, kind.total, kind.scent, edit rng)
  indexes = List.filled_by(game.hidden.size, index => index)
  var player = Player {
    tracker: Tracker.new(game.board),
    is_covered: List.filled(indexes.size, true),
    game,
  }

  for index in rng.sample(indexes, if is_scattered { indexes.size / 5 } else { 0 }) {
    _ = @refresh(edit player)
    player.dig(index)
  }

  while @refresh(edit player) is some(index) { player.dig(index) }
}

fn milliseconds(time: Duration) -> Text {
  (1000.0 * time.float_seconds()).to_fixed(3).pad_start(12)
}

fn main() {
  numbers = Env.args().filter_map(argument => argument.to_int())
  solves = Env.args().any(argument => argument.utf8_lossy() == "solve")
  rounds = numbers.get(0) else 8
  io.print_error("{"".pad_end(30)}   ms a game    worst ms")
  for at, kind in kinds() {
    for is_scattered in [false, true] {
      if numbers.get(1) is some(only) and only != 2 * at + Int(is_scattered) { continue }
      start = Clock.monotonic()
      var record = Record { solves }
      for seed in 0..rounds {
        var rng = random.new(seed)
        record.play(kind, is_scattered, edit rng)
      }

      each_game = (Clock.monotonic() - start) / max(rounds, 1)
      title = "{kind.name}, {if is_scattered { "scattered" } else { "played" }}".pad_end(30)
      io.print_error("{title}{milliseconds(each_game)}{milliseconds(record.worst)}")
      Console.print("{title}{record.refreshes} refreshes, digest {record.digest.hex(16)}")
    }
  }
}
