// Compares the package with the plain version.
import big { Nat }
import random { Rng }
import truffles { Board, Cell, Contradiction, Scent, Square }
import ./support/games { Game }
import ./support/plain { cells_of, layouts_that_fit, truffles_in }

// Tries the board with every total, including impossible ones.
fn compare(dug: Board) {
  fitting = layouts_that_fit(dug, cells_of(dug))
  for total in 0..=dug.squares.count(square => square is not :empty(_)) + 1 {
    compare_answer(games.with_total(dug, total), fitting)
  }
}

fn compare_answer(board: Board, fitting: [List<Bool>]) {
  layouts = fitting.filter(layout => truffles_in(layout) == board.truffles)
  odds = truffles.solve(board) catch report {
    expect layouts.is_empty()
    compare_report(board, report, fitting.map(layout => truffles_in(layout)))
    return
  }

  expect layouts.size > 0 and odds.layouts.to_u64() == u64(layouts.size)
  var safe = List<Cell>(), certain = List<Cell>()
  for at, cell in cells_of(board) {
    count = layouts.count(layout => layout[at])
    common = count.gcd(layouts.size)
    expect odds.layouts_with_truffle(cell) == Nat.from_u64(u64(count))
    expect "{odds.fraction(cell)}" == "{count / common}/{layouts.size / common}"
    expect odds.chance(cell) == F64(count) / F64(layouts.size)
    if board.squares[at] is :covered and count == 0 { safe.push(cell) }
    if board.squares[at] is :covered and count == layouts.size { certain.push(cell) }
  }

  expect odds.safe_cells() == safe and odds.certain_finds() == certain
}

fn compare_report(board: Board, report: Contradiction, totals: [Int]) {
  match report {
    :clues(cells) => {
      expect layouts_that_fit(board, cells).is_empty()
      expect cells == cells_of(board).filter(cell => cells.has(cell))
      for cell in cells { expect board.get(cell).clue() is not none }
    }
    :total(buried, fewest, most) => {
      expect buried == board.truffles and totals.min() == fewest and totals.max() == most
    }
  }
}

fn small_game(edit rng: Rng) -> Board {
  (width, height) = (rng.between(2, 8), rng.between(1, 4))
  var game = Game.new(width, height, 0.2 + 0.4 * rng.float(), games.any_scent(edit rng), edit rng)
  game.dig(max(width * height - 11, width * height / 4), 0.3 + 0.7 * rng.float(), edit rng)
  game.board
}

test "honest clues" (seed: Int) {
  var rng = random.new(seed)
  compare(small_game(edit rng))
}

test "clues that may be off by one" (seed: Int) {
  var rng = random.new(seed), board = small_game(edit rng)
  for cell in cells_of(board) {
    if board.get(cell) is :empty(some(clue)) and rng.chance(0.4) {
      board.set(cell, :empty(if clue > 1 and rng.chance(0.5) { clue - 1 } else { clue + 1 }))
    }
  }

  compare(board)
}

test "any squares at all" (squares: [Square; 6], offsets: List<truffles.Offset>) {
  var board = Board.new(3, 2, 0, Scent.of(offsets))
  for at, cell in cells_of(board) { board.set(cell, squares[at]) }
  compare(board)
}

test "every choice of three overlapping clues" {
  compare(
    Board.parse(". . . .\n{each(0..=4)} {each(0..=6)} . .\n. . {each(0..=4)} #", 0, Scent.square(1))
  )
}

test "boards with no cells" { compare(Board.new(each(0, 3), 0, 0, Scent.square(1))) }

test "clues that skip a total" {
  board = Board.parse("# # . # #\n# # 1 # #\n. 1 . 1 .", 2, Scent.diamond(1))
  expect truffles.solve(board) fails :total(2, 1, 3)
  compare(board)
}

test "several parts, of fixed and varying totals, beside untouched ground" {
  compare(Board.parse(". 1 . 1 . . 1 . . 1 . 1 . . . 1 . 1 .", 0, Scent.square(1)))
}

test "a scent so wide that the frontier takes several words" (seed: Int) {
  // Each cell of a row smells a different choice of the four columns at the right. Those have two
  // covered cells each, so that the clues leave several layouts.
  var rng = random.new(seed)
  offsets = List
    .filled_by(44, dx => i32(dx))
    .filter(_ => rng.chance(0.6))
    .flat_map(dx => { List.filled_by(2, dy => truffles.Offset { dx, dy: i32(dy) }) })
  var board = Board.new(44, 2, 0, Scent.of(offsets))
  hidden = cells_of(board).map(cell => cell.x >= 40 and (cell.y == 0 or rng.chance(0.1)))
  for cell in cells_of(board) {
    if cell.x < 40 {
      board.set(cell, :empty(if cell.y == 0 { plain.smelled(board, hidden, cell) } else { none }))
    }
  }

  compare(board)
}

test "a scent that smells the dug cell itself" {
  scent = Scent.of(List.filled_by(3, dx => truffles.Offset { dx: i32(dx), dy: 0 }))
  odds = truffles.solve(Board.parse("*2 . . 1 . . .", 3, scent))
  expect "{odds.layouts}" == "4"
  expect odds.safe_cells() == [Cell { x: 6, y: 0 }] and odds.certain_finds().is_empty()
  for x in [1, 2, 4, 5] { expect "{odds.fraction(Cell { x, y: 0 })}" == "1/2" }
  expect truffles.solve(Board.parse("*0 . .", 1, scent)) fails :clues([Cell { x: 0, y: 0 }])
}
