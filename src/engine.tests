import random
import ../test/support/games { Game }
import ../test/support/plain { cells_of }
import ./budget { OverBudget }
import ./samples
import ./scent { Scent }

test "a cell that strays into another group is noticed" {
  var engine = Engine.of(Board.parse(". 1 . . .", 2, Scent.square(1))), budget = Budget.unlimited()
  engine.refresh(edit budget)
  part = Part { groups: [chances.first_patch], sizes: [2] }
  expect engine.holds_every_open_cell() and has_sizes_of(engine.grid.chances, part)
  (x, group) = each((0, chances.safe), (0, chances.ground), (4, chances.first_patch))
  index = engine.grid.chances.frame.index_of(Cell { x, y: 0 })
  engine.grid.chances.move(index, group)
  expect not engine.holds_every_open_cell() and not has_sizes_of(engine.grid.chances, part)
}

// A quick part that settles two cells, and a tangle. Either may be the first to be gathered.
fn tangle_and_strip(strip: Str, is_strip_first: Bool) -> Board {
  var rng = random.new(2), game = Game.new(14, 9, 0.25, Scent.square(2), edit rng)
  game.dig(28, 1.0, edit rng)
  var board = Board.new(14, 12, game.board.truffles + 1, game.board.scent)
  row = Board.parse(strip, 0, board.scent).squares
  for cell in cells_of(board) {
    y = if is_strip_first { cell.y } else { 11 - cell.y }
    square: Square = if y < 9 {
      game.board.get(Cell { ..cell, y })
    } else {
      (if y == 11 { row.get(cell.x) } else { none }) else :empty(none)
    }

    board.set(cell, square)
  }

  board
}

test "in slices, a quick part doesn't wait for a tangled one" {
  var engine = Engine.of(tangle_and_strip("# 1 . . 1 . .", each(false, true)))
  var budget = Budget.sliced(150_000)
  expect engine.refresh(edit budget) fails OverBudget {}
  expect engine.jobs.size == 1
  expect engine.grid.chances.safe_cells().count(cell => cell.x >= 5 and cell.y % 11 == 0) >= 2
}

test "in slices, the clash that's found is the one that's found without them" {
  var whole = Engine.of(tangle_and_strip("1 . . 3 . . 1", each(false, true)))
  var sliced = copy whole, budget = Budget.unlimited()
  expect whole.refresh(edit budget) fails Impossible {}
  expect samples.in_slices(1000, (edit slice) => sliced.refresh(edit slice)) fails Impossible {}
  expect sliced.clash?.noses == whole.clash?.noses
}
