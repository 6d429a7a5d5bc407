// Boards whose counts take many words.
import big { Nat }
import random
import truffles { Board, Cell, Odds, Offset, Scent }
import ./support/games { Game }
import ./support/plain { cells_of, count_layouts }

fn with_truffle(board: Board, cell: Cell) -> Board {
  var changed = copy board
  changed.set(cell, :truffle(none))
  changed
}

fn covered_cells(board: Board) -> List<Cell> {
  cells_of(board).filter(cell => board.get(cell) is :covered)
}

fn compare(board: Board, cells: [Cell]) -> Odds {
  odds = truffles.solve(board)
  expect odds.layouts == count_layouts(board)
  for cell in cells {
    expect odds.layouts_with_truffle(cell) == count_layouts(with_truffle(board, cell))
  }

  odds
}

fn expect_rules(game: Game, odds: Odds) {
  expect odds.safe_cells().all(cell => not game.has_truffle(cell))
  expect odds.certain_finds().all(cell => game.has_truffle(cell))
  var sum = Nat.zero()
  for cell in cells_of(game.board) {
    count = odds.layouts_with_truffle(cell)
    sum = sum.add(count)
    expect odds.chance(cell) == count.to_integer().divide_to_float(odds.layouts.to_integer())
  }

  expect sum == odds.layouts.mul(Nat.from_u64(u64(game.board.truffles)))
}

test "a long strip with many parts" (seed: Int) {
  set_time_limit(120s)
  var rng = random.new(seed), game = Game.new(4, 30, 0.4, games.any_scent(edit rng), edit rng)
  game.dig(14, 1.0, edit rng)
  expect_rules(game, compare(game.board, rng.sample(covered_cells(game.board), 2)))
}

test "one long part, whose own counts outgrow two words" {
  board = Board.parse(". . .\n. 4 .\n".repeat(44) + ". . .", 111, Scent.square(1))
  odds = compare(board, [Cell { x: 0, y: 0 }, Cell { x: 2, y: 31 }, Cell { x: 1, y: 70 }])
  expect odds.layouts.bit_length() > 128
}

test "patches of more than 64 cells" {
  var board =
    Board.new(260, 1, 90, Scent.of(List.filled_by(160, dx => Offset { dx: i32(dx), dy: 0 })))
  board.set(Cell { x: 0, y: 0 }, :empty(60))
  board.set(Cell { x: 80, y: 0 }, :empty(55))
  _ = compare(board, [Cell { x: each(1, 100, 200, 259), y: 0 }])
}

test "a cell's count is the number of layouts that are left once a truffle is found there" (
  seed: Int,
) {
  set_time_limit(120s)
  var rng = random.new(seed), game = Game.new(30, 16, 0.2, games.any_scent(edit rng), edit rng)
  game.dig(rng.below(200), 0.8, edit rng)
  odds = truffles.solve(game.board)
  expect_rules(game, odds)
  for cell in rng.sample(covered_cells(game.board), 3) {
    left = (truffles.solve(with_truffle(game.board, cell)).layouts) catch _ { Nat.zero() }
    expect odds.layouts_with_truffle(cell) == left
  }
}

test "a tangled board has the same odds when it's turned upside down" {
  var rng = random.new(3), game = Game.new(12, 12, 0.3, Scent.square(2), edit rng)
  game.dig(18, 1.0, edit rng)
  cells = cells_of(game.board)
  var turned = copy game.board
  for at, cell in cells.reversed() { turned.set(cell, game.board.squares[at]) }
  (odds, turned_odds) = (truffles.solve(game.board), truffles.solve(turned))
  expect_rules(game, odds)
  for at, cell in cells.reversed() {
    expect turned_odds.layouts_with_truffle(cell) == odds.layouts_with_truffle(cells[at])
  }
}

test "a few clues with a very wide scent" (seed: Int) {
  set_time_limit(120s)
  var rng = random.new(seed), game = Game.new(14, 9, 0.03, Scent.square(each(6, 8)), edit rng)
  game.dig(3, 1.0, edit rng)
  game.dig(20, 0.0, edit rng)
  expect_rules(game, compare(game.board, rng.sample(covered_cells(game.board), 1)))
}

test "many parts, with a total that leaves them little choice" {
  // Each part has 1 truffle in its middle, or 2 at its ends.
  total = each(40, 41, 60, 82, 83)
  board = Board.parse(". 1 . 1 . ".repeat(40) + ". . .", total, Scent.square(1))
  cells = [0, 2, 201].map(x => Cell { x, y: 0 })
  odds = compare(board, cells)
  for cell in cells {
    count = odds.layouts_with_truffle(cell)
    expect odds.chance(cell) == count.to_integer().divide_to_float(odds.layouts.to_integer())
  }

  expect odds.safe_cells().size == match total {
    40 => 83
    83 => 40
    else => 0
  }

  expect odds.certain_finds().size == match total {
    40 => 40
    83 => 83
    else => 0
  }
}
