// Holds calls to the memory and the time that README.md promises, and panics if one takes more.
import tasks
import truffles { Board, Chances, Tracker }
import unix

// This is the allowance that README.md gives its times for.
pub const one_call = 1_000_000

pub fn solve_within(board: Board, limit: Size) {
  expect_within(time_for(board, limit), () => {
    tasks.isolated(limits: memory_for(board, limit), () => {
      timed(() => {
        _ = truffles.solve_within(board, limit) catch _ { none }
      })
    })
  })
}

pub fn refresh_within(board: Board, limit: Size) {
  expect_within(time_for(board, limit), () => {
    tasks.isolated(limits: memory_for(board, limit), () => {
      var tracker = Tracker.new(board)
      timed(() => {
        _ = tracker.refresh_within(limit) catch _ { none }
      })
    })
  })
}

pub fn advance(board: Board, calls: Size) {
  expect_within(250ms, () => {
    tasks.isolated(limits: memory_for(board, calls * one_call), () => {
      var tracker = Tracker.new(board), slowest = 0s
      for _ in 0..calls {
        slowest = max(slowest, timed(() => {
          _ = tracker.advance(one_call) catch _ { return }
        }))
      }

      slowest
    })
  })
}

// This many calls take a few seconds.
pub fn finish(edit tracker: Tracker) -> Chances {
  for _ in 0..2000 {
    if tracker.advance(one_call) is :finished(chances) { return chances }
  }

  panic("2,000 calls gave no odds for a total of {tracker.board.truffles}")
}

// This is two bytes for each unit of work, and 400 for each cell.
pub fn memory_for(board: Board, work: Size) -> tasks.Limits {
  tasks.Limits { memory: 2 * work + 400 * board.squares.size }
}

// This allows five nanoseconds a unit where README.md says about four, and some time to read the
// board.
fn time_for(board: Board, work: Size) -> Duration {
  Duration.from_ms(100 + board.squares.size / 5000 + 5 * work / 1_000_000)
}

// It's the processor's time, since other scripts run beside this one.
fn timed(run: fn()) -> Duration {
  start = unix.Process.read_clock(:thread)
  run()
  Duration.from_ms((unix.Process.read_clock(:thread) - start) / 1_000_000)
}

// A busy machine can hold up any one try, but slow code is slow on all of them. A machine can run
// at half speed for a minute on end, so the tries are spaced apart.
fn expect_within<E>(allowed: Duration, measure: fn() -> Duration fails E) fails E {
  var times = List<Duration>()
  for _ in 0..8 {
    if not times.is_empty() { _ = tasks.sleep(10s) }
    time = measure()
    if time <= allowed { return }
    times.push(time)
  }

  panic("the tries took {times}, where {allowed} is allowed")
}
