// Boards written as text.
part of board

// Lines are counted from 1.
pub type DrawingError = unknown_square(line: Int, word: Text) | uneven_row(line: Int)

pub DrawingError is Shown {
  fn text(self) -> Text {
    match self {
      :unknown_square(line, word) => "line {line}: \"{word}\" isn't a square"
      :uneven_row(line) => "line {line}: the row isn't as wide as the first"
    }
  }
}

// Reads a row from each line that isn't blank, with spaces between the squares. A period is a
// covered cell, a number is a clue, and # is an empty cell with no clue. A truffle that has been
// found is *, followed by its clue if it gives one.
pub fn Board.parse(drawing: Str, truffles: Size, take scent: Scent) -> Board fails DrawingError {
  var squares = List<Square>(), width = 0, height = 0
  for at, line in drawing.lines() {
    words = line.words().list()
    if words.is_empty() { continue }
    if height > 0 and words.size != width { fail :uneven_row(at + 1) }
    for word in words {
      square = parse_square(word) else fail :unknown_square(at + 1, word)
      squares.push(square)
    }

    width = words.size
    height += 1
  }

  Board { width, height, truffles, scent, squares }
}

fn parse_square(word: Str) -> Square? {
  match word {
    "." => :covered
    "#" => :empty(none)
    "*" => :truffle(none)
    else => {
      clue = try Size.of(try word.trim_prefix("*").to_u64())
      if word.starts_with("*") { :truffle(clue) } else { :empty(clue) }
    }
  }
}
