// demo TRUFFLES [square | diamond | knight] < BOARD
//
// Reads a drawing of a board, and prints it with the odds in place of the covered cells.
import io
import system { unquoted_line }
import truffles { Board, Cell, Contradiction, Odds, Scent }

const usage = "usage: demo TRUFFLES [square | diamond | knight] < BOARD"
const max_work = 1_000_000_000

fn main() -> u8 {
  (total, scent) = read_arguments() else return io.report(2, usage)
  drawing = io.read_stdin().utf8_lossy()
  board = Board.parse(drawing, total, scent) catch error {
    return io.report(2, unquoted_line("{error}"))
  }

  answer = truffles.solve_within(board, max_work) catch report {
    return io.report(1, unquoted_line("contradiction: {report}"))
  }

  odds = answer else return io.report(3, "the board is too tangled to count")

  for y in 0..board.height {
    row = List.filled_by(board.width, x => label(board, odds, Cell { x, y }).pad_start(5))
    Console.print(row.join(""))
  }

  Console.print("\nLayouts: {odds.layouts}")
  Console.print("Safe cells: {listed(odds.safe_cells())}")
  Console.print("Certain finds: {listed(odds.certain_finds())}")
  0
}

fn read_arguments() -> (Size, Scent)? {
  words = Env.args().map(argument => argument.utf8_lossy())
  total = try Size.of(try (try words.first()).to_int())
  match words[1..] {
    [] | ["square"] => (total, Scent.square(1))
    ["diamond"] => (total, Scent.diamond(2))
    ["knight"] => (total, Scent.knight())
    else => none
  }
}

fn label(board: Board, odds: Odds, cell: Cell) -> Text {
  match board.get(cell) {
    :covered => percentage(odds.chance(cell))
    :empty(none) => "#"
    :empty(some(clue)) => "[{clue}]"
    :truffle(none) => "*"
    :truffle(some(clue)) => "*[{clue}]"
  }
}

// A player would read 0% or 100% as a promise, so nothing is rounded to those.
fn percentage(chance: F64) -> Text {
  if chance == 0.0 { return "safe" }
  if chance == 1.0 { return "find" }
  if chance < 0.01 { return "<1%" }
  if chance > 0.99 { return ">99%" }
  "{(100.0 * chance).to_fixed(0)}%"
}

fn listed(cells: [Cell]) -> Text {
  if cells.is_empty() { "none" } else { cells.map(cell => "{cell}").join(" ") }
}
