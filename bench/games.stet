// games [ROUNDS [KIND]]
//
// Plays whole games, and refreshes the odds after every dig. A round has one game of each kind, on
// fresh layouts. The digest covers every answer, so two builds can be compared by it.
import io
import random { Rng }
import truffles { Cell, Scent }
import ./hunt { Hunt }

data Kind { name: Text, width: Size, height: Size, total: Size, scent: Scent }

fn kinds() -> List<Kind> {
  [
    Kind { name: "30x16, 8 cells", width: 30, height: 16, total: 99, scent: Scent.square(1) },
    Kind { name: "30x16, knight", width: 30, height: 16, total: 99, scent: Scent.knight() },
    Kind { name: "30x16, 12 cells", width: 30, height: 16, total: 99, scent: Scent.diamond(2) },
    Kind { name: "30x16, 24 cells", width: 30, height: 16, total: 99, scent: Scent.square(2) },
    Kind { name: "100x100, 8 cells", width: 100, height: 100, total: 2000, scent: Scent.square(1) },
  ]
}

type Record { digest: u64 = 0, refreshes: Int = 0, time: Duration = 0s, worst: Duration = 0s }

// Reads all the odds, and returns the covered cell that's least likely to hold a truffle.
fn Record.refresh(edit self, hunt: Hunt) -> Cell? {
  start = Clock.monotonic()
  odds = truffles.solve(hunt.board)
  var digest = u64(odds.safe_cells().size * 31 + odds.certain_finds().size)
  var best: Cell? = none, lowest = 2.0
  for y in 0..hunt.board.height {
    for x in 0..hunt.board.width {
      cell = Cell { x, y }
      chance = odds.chance(cell)
      digest +%= chance.bits()
      if chance < lowest and hunt.board.get(cell) is :covered { (best, lowest) = (cell, chance) }
    }
  }

  elapsed = Clock.monotonic() - start
  @digest = (@digest ^ digest).rotate_left(23) *% 0x9e37_79b9_7f4a_7c15
  @refreshes += 1
  @time += elapsed
  @worst = max(@worst, elapsed)
  best
}

fn Record.play(edit self, kind: Kind, is_scattered: Bool, edit rng: Rng) {
  var hunt = Hunt.new(kind.width, kind.height, kind.total, kind.scent, edit rng)
  if is_scattered {
    for cell in rng.sample(hunt.cells, hunt.cells.size / 5) {
      _ = @refresh(hunt)
      hunt.dig(cell)
    }
  }

  while @refresh(hunt) is some(cell) { hunt.dig(cell) }
}

fn milliseconds(time: Duration) -> Text {
  (1000.0 * time.float_seconds()).to_fixed(3).pad_start(12)
}

fn main() {
  numbers = Env.args().filter_map(argument => argument.to_int())
  rounds = numbers.get(0) else 8
  io.print_error("{"".pad_end(30)}   ms a game    worst ms")
  for at, kind in kinds() {
    for is_scattered in [false, true] {
      if numbers.get(1) is some(only) and only != 2 * at + Int(is_scattered) { continue }
      var record = Record {}
      for seed in 0..rounds {
        var rng = random.new(seed)
        record.play(kind, is_scattered, edit rng)
      }

      title = "{kind.name}, {if is_scattered { "scattered" } else { "played" }}".pad_end(30)
      io.print_error(
        "{title}{milliseconds(record.time / max(rounds, 1))}{milliseconds(record.worst)}"
      )
      Console.print("{title}{record.refreshes} refreshes, digest {record.digest.hex(16)}")
    }
  }
}
