// Compares counting in slices with solving from the start, whatever happens between the calls.
import random { Rng }
import truffles { Board, Cell, Scent, Tracker }
import ./support/calls { is_within }
import ./support/games { Game, any_game, any_square, large_game }
import ./support/plain { cells_of }

// `safe` and `certain` are the cells that have to stay listed. `answered` has the board of the
// last finished answer to list each cell.
data Player {
  tracker: Tracker,
  safe: List<Cell> = [],
  certain: List<Cell> = [],
  answered: Map<Cell, Frozen<Board>> = Map(),
}

fn Player.set(edit self, cell: Cell, square: truffles.Square) {
  before = @tracker.board.get(cell)
  @tracker.set(cell, square)
  if before == square { return }
  if before is not :covered { @answered.clear() }
  @safe.retain(other => other != cell and before is :covered)
  @certain.retain(other => other != cell and before is :covered)
}

fn Player.set_total(edit self, total: Size) {
  if total != @tracker.board.truffles { @keep_what_clues_settle() }
  @tracker.set_total(total)
}

fn Player.keep_what_clues_settle(edit self) {
  (safe, certain) = plain.settled_by_one_clue(@tracker.board)
  @safe = @safe.filter(cell => safe.has(cell) or @clues_rule_out(cell, :truffle(none)))
  @certain = @certain.filter(cell => certain.has(cell) or @clues_rule_out(cell, :empty(none)))
}

// A cell that the total decided may also follow from a later dig, but that takes a count to know.
fn Player.clues_rule_out(self, cell: Cell, square: truffles.Square) -> Bool {
  would_clash(@answered.get(cell)?.value else @tracker.board, cell, square)
}

fn would_clash(take board: Board, cell: Cell, square: truffles.Square) -> Bool {
  board.set(cell, square)
  _ = truffles.solve(board) catch report { return report is :clues(_) }
  false
}

// Makes up to this many calls, and checks what each says.
fn Player.advance(edit self, calls: Size, allowance: Size) {
  board = copy @tracker.board
  odds = truffles.solve(board) catch report {
    if report is :clues(_) { (@safe, @certain) = ([], []) } else { @keep_what_clues_settle() }
    for _ in 0..calls {
      progress = @tracker.advance(allowance) catch same {
        expect same == report
        return
      }

      expect progress is :unfinished(_)
    }

    return
  }

  (safe, certain) = (odds.safe_cells(), odds.certain_finds())
  (first_safe, first_certain) = plain.settled_by_one_clue(board)
  for _ in 0..calls {
    match @tracker.advance(allowance) {
      :finished(chances) => {
        expect chances.safe_cells() == safe and chances.certain_finds() == certain
        expect cells_of(board).all(cell => chances.chance(cell) == odds.chance(cell))
        (@safe, @certain) = (safe, certain)
        shared = Frozen.of(board)
        for cell in safe + certain { @answered[cell] = shared }
        return
      }
      :unfinished(known) => {
        expect is_within(known.safe_cells, safe) and is_within(known.certain_finds, certain)
        expect is_within(first_safe, known.safe_cells) and is_within(@safe, known.safe_cells)
        expect is_within(first_certain, known.certain_finds)
        expect is_within(@certain, known.certain_finds)
        (@safe, @certain) = (known.safe_cells, known.certain_finds)
      }
    }
  }
}

const no_end = 1 << 40

// These are mostly near an end of the range, where the total decides cells or doesn't fit.
fn any_total(board: Board, edit rng: Rng) -> Size {
  (fewest, most) = games.range_of_totals(board) catch _ { return rng.below(board.squares.size) }
  near = [fewest, most, rng.between(fewest, most), board.truffles][rng.below(4)]
  max(0, near + rng.between(-1, 1))
}

// `slides` is the chance of a new total at each turn.
fn play(game: Game, lies: F64, largest_bits: Int, edit rng: Rng, slides: F64 = 0.0) {
  var player = Player { tracker: Tracker.new(game.board) }
  cells = cells_of(game.board)
  for _ in 0..12 {
    player.advance(rng.between(1, 6), rng.below(1 << rng.between(0, largest_bits)))
    match rng.below(12) {
      0 => {
        player.tracker.abandon()
        (player.safe, player.certain) = ([], [])
      }
      1 | 2 => _ = player.tracker.refresh_within(rng.below(1 << largest_bits)) catch _ { none }
      3 => player.advance(no_end, rng.between(1, 1 << largest_bits))
      else => {}
    }

    while slides > 0.0 and rng.chance(slides) {
      player.set_total(any_total(player.tracker.board, edit rng))
      player.advance(rng.below(2), 0)
      if rng.chance(0.5) { player.advance(no_end, rng.between(1, 1 << largest_bits)) }
    }

    for cell in rng.sample(cells, min(cells.size, rng.below(3))) {
      if rng.chance(lies) {
        player.set(cell, any_square(game, cell, edit rng))
        player.advance(if rng.chance(0.5) { no_end } else { 2 }, rng.between(1, 1 << largest_bits))
      }

      if rng.chance(0.9) { player.set(cell, game.square_at(cell, true)) }
    }
  }

  player.advance(no_end, rng.between(1, 1 << largest_bits))
}

test "a small game, in slices of down to one unit" (seed: Int) {
  set_time_limit(120s)
  var rng = random.new(seed), game = any_game(edit rng)
  game.dig(game.hidden.size / 4, 1.0, edit rng)
  play(game, each(0.0, 0.3), rng.between(0, 10), edit rng)
}

test "a large game, with digs that may be wrong, changed or undone" (seed: Int) {
  set_time_limit(120s)
  var rng = random.new(seed)
  play(large_game(edit rng), each(0.0, 0.2), rng.between(10, 18), edit rng)
}

// Little is left open at the ends of its range, so the total decides cells that the clues don't.
test "a large game whose total is at or past an end of its range" (seed: Int) {
  set_time_limit(120s)
  var rng = random.new(seed), game = large_game(edit rng)
  (fewest, most) = games.range_of_totals(game.board)
  game.board.set_total([max(0, fewest - 1), fewest, fewest + 1, most, most + 1][rng.below(5)])
  play(game, 0.0, rng.between(10, 18), edit rng)
}

test "a small game whose total keeps changing" (seed: Int) {
  set_time_limit(120s)
  var rng = random.new(seed), game = any_game(edit rng)
  game.dig(game.hidden.size / 4, 1.0, edit rng)
  play(game, each(0.0, 0.3), rng.between(0, 10), edit rng, slides: 0.7)
}

test "a large game whose total keeps changing" (seed: Int) {
  set_time_limit(120s)
  var rng = random.new(seed)
  play(large_game(edit rng), 0.05, rng.between(10, 18), edit rng, slides: 0.4)
}

test "a dig that keeps clear of every clue never sets back the counting of parts" (seed: Int) {
  set_time_limit(120s)
  var rng = random.new(seed), board = copy large_game(edit rng).board
  far = cells_of(board).filter(cell => {
    board.get(cell) is :covered and board.scent.offsets.all(offset => {
      nose = Cell { x: cell.x - offset.dx, y: cell.y - offset.dy }
      not board.has(nose) or board.get(nose).clue() is none
    })
  })

  // With this total, the count ends before any weighing.
  board.set_total(0)
  var undug = Tracker.new(board), dug = Tracker.new(board), cells = copy far
  loop {
    _ = undug.advance(3000) catch _ { break }
    _ = dug.advance(3000) catch _ { return }
    if rng.chance(0.2) and cells.pop() is some(cell) { dug.set(cell, :empty(none)) }
  }

  expect dug.advance(10_000) fails :total(_, _, _)
}
