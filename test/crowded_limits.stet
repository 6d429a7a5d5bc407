// Holds limits to their memory and time, on small boards with wide scents.
import random { Rng }
import truffles { Board, Scent }
import ../bench/hunt { Hunt }
import ./crowded
import ./promise { frame }

// One in four has a false clue.
fn any_board(edit rng: Rng) -> Board {
  (side, scent) = (rng.between(10, 15), Scent.square(i32(rng.between(3, 6))))
  var hunt = Hunt.new(side, side, side * side * rng.between(20, 40) / 100, scent, edit rng)
  dug = rng.sample(hunt.cells, side * side * rng.between(35, 55) / 100)
  for cell in dug { hunt.dig(cell) }
  var board = copy hunt.board
  if rng.chance(0.35) and board.get(dug[0]) is :empty(some(clue)) {
    board.set(dug[0], :empty(clue + 1))
  }

  board
}

fn main() {
  for seed in 830..875 {
    var rng = random.new(seed)
    promise.solve_within(any_board(edit rng), 1000 * frame)
  }

  for way in 0..8 {
    for calls in [100, 1000] { promise.solve_within(crowded.turned(way), calls * frame) }
  }
}
