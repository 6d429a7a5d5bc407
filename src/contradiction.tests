fn message(report: Contradiction) -> Text { "{report}" }

test message {
  :clues([Cell { x: 1, y: 2 }])                      => "the clue at (1, 2) can't be true"
  :clues([Cell { x: 0, y: 0 }, Cell { x: 2, y: 0 }]) => "the clues at (0, 0), (2, 0) can't all be true"
  :total(1, 2, 4)                                    => "the total is 1, but the board needs at least 2"
  :total(5, 2, 4)                                    => "the total is 5, but the board has room for at most 4"
  :total(3, 2, 4)                                    => "the total is 3, but the clues skip that number between 2 and 4"
}
