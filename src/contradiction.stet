// The report for a board that no layout fits.
import ./board { Cell }

pub type Contradiction =
  // The clues in these cells can't all be true, whatever the total is. They're in reading order.
  | clues(List<Cell>)
  // The clues agree with each other, but not with the total. Their layouts have from `fewest` to
  // `most` truffles, though they may skip some numbers in between.
  | total(buried: Int, fewest: Int, most: Int)

pub Contradiction is Shown {
  fn text(self) -> Text {
    match self {
      :clues([cell]) => "the clue at {cell} can't be true"
      :clues(cells) => "the clues at {cells.map(cell => "{cell}").join(", ")} can't all be true"
      :total(buried, fewest, _) if buried < fewest =>
        "the total is {buried}, but the board needs at least {fewest}"
      :total(buried, _, most) if buried > most =>
        "the total is {buried}, but the board has room for at most {most}"
      :total(buried, fewest, most) =>
        "the total is {buried}, but the clues skip that number between {fewest} and {most}"
    }
  }
}
