// Large honest games with the 8-cell scent, in which a fifth of the cells hide truffles.
//
// Their cells come from a fixed formula, so that a report of a bug can name one by its size and its
// number of digs.
import truffles { Board, Cell, Scent, Square }
import ./games { Game }

pub type ScatteredGame { game: Game, last_draw: Int }

pub fn ScatteredGame.new(side: Size, digs: Size) -> ScatteredGame {
  var hidden = List.filled(side * side, false), last_draw = 1
  for _ in 0..hidden.size / 5 {
    index = draw(edit last_draw, hidden.size, at => not hidden[at])
    hidden[index] = true
  }

  var large = ScatteredGame { game: Game.of(side, side, Scent.square(1), hidden), last_draw }
  for _ in 0..digs { _ = large.dig() }
  large
}

pub fn ScatteredGame.board(self) -> read Board { @game.board }

// Digs the next cell that has no truffle, and returns the dig.
pub fn ScatteredGame.dig(edit self) -> (Cell, Square) {
  index = draw(edit @last_draw, @game.hidden.size, at => {
    not @game.hidden[at] and @game.board.squares[at] is :covered
  })

  cell = @game.cell_at(index)
  @game.dig_at(cell)
  (cell, @game.board.squares[index])
}

// Draws indexes below `count` until one is free.
fn draw(edit last: Int, count: Size, is_free: fn(Int) -> Bool) -> Int {
  loop {
    last = last * 48271 % 2_147_483_647
    if is_free(last % count) { return last % count }
  }
}
