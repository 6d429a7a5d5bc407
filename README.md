# truffles
Exact odds for every covered cell in a truffle hunt, where each dug cell tells how many truffles lie within a scent pattern. Give it the clues and the total buried, and it returns the safe cells, the certain finds and each cell's chance, or else a report of why the clues are impossible.

Add it to a program with `stet add DIR games/truffles`, where DIR is this folder.

```stet
import games/truffles { Board, Cell, Scent }

fn main() {
  var board = Board.new(width: 5, height: 2, truffles: 3, scent: Scent.square(1))
  board.set(Cell { x: 1, y: 0 }, :empty(1))
  board.set(Cell { x: 2, y: 0 }, :empty(3))

  answer = truffles.solve_within(board, max_work: 100_000_000) catch report {
    Console.print("Impossible: {report}")
    return
  }

  odds = answer else return Console.print("Too tangled to count")
  Console.print("{odds.layouts}")  // 2
  Console.print("{odds.safe_cells()}")  // [(0, 0), (4, 0), (0, 1), (4, 1)]
  Console.print("{odds.certain_finds()}")  // [(3, 0), (3, 1)]
  Console.print("{odds.fraction(Cell { x: 1, y: 1 })}")  // 1/2
}
```

A game that refreshes after every dig should keep a `Tracker`. It gives the same safe cells, certain finds, floats and reports, but only redoes what a dig has changed.

```stet
import games/truffles { Board, Cell, Scent, Tracker }

fn main() {
  var tracker = Tracker.new(Board.new(width: 5, height: 2, truffles: 3, scent: Scent.square(1)))
  for (x, clue) in [(1, 1), (2, 3)] {
    tracker.set(Cell { x, y: 0 }, :empty(clue))
    answer = tracker.refresh_within(max_work: 100_000_000) catch report {
      Console.print("Impossible: {report}")
      return
    }

    chances = answer else return Console.print("Too tangled to count")
    Console.print("{chances.chance(Cell { x: 1, y: 1 })}")  // 0.2, and then 0.5
  }
}
```

| Call | What it does |
|-|-|
| `Scent.square(r)`, `diamond(r)`, `knight()`, `of(offsets)` | Makes a pattern, of any size or shape. Scent stops at the board's edges. |
| `Board.new(width, height, truffles, scent)` | Makes a covered board. The total includes truffles that have been found. |
| `Board.parse(drawing, truffles, scent)` | Reads rows of squares, with spaces between: `.` covered, `3` a clue, `#` empty with no clue, `*` a found truffle, `*3` one with a clue. |
| `board.set(cell, square)`, `get(cell)`, `has(cell)` | Records or reads a dig: `:empty(clue)`, `:truffle(clue)` or `:covered`. A clue may be `none`. |
| `solve(board)` | Returns the `Odds`, or fails with a `Contradiction`. It starts from nothing each time. |
| `solve_within(board, max_work)` | The same, but returns none if that takes too much work (see Speed). |
| `odds.safe_cells()`, `certain_finds()` | Lists the covered cells that have a truffle in no layout, or in all of them. |
| `odds.layouts`, `layouts_with_truffle(cell)` | Counts layouts, as a `big.Nat`. |
| `odds.fraction(cell)` | Gives the exact chance, in lowest terms. All layouts are equally likely. |
| `odds.chance(cell)` | Gives the nearest float, which is 0 or 1 only if that's exact. This is only a lookup, so use it to draw a whole board. |
| `Tracker.new(board)`, `tracker.set(cell, square)` | Follows a game. Changing or undoing a dig makes the next refresh start from nothing. |
| `tracker.refresh()`, `refresh_within(max_work)` | Lends the `Chances`, which have `safe_cells()`, `certain_finds()` and `chance(cell)`. For counts and fractions, call `solve(tracker.board)`. |

Cells count from (0, 0) at the top left, and one that's off the board fails with `OffBoard`. A `Contradiction` is either `:clues(cells)`, which names clues that can't all be true (not always the fewest such), or `:total(buried, fewest, most)`, when the clues agree with each other but not with the total.

## The demo
    $ stet build demo/main.stet -o tmp/demo
    $ tmp/demo 10 square < demo/grove.txt
      [0]  [1]  50%  41%  41%  41%  19%  19%
      [0]  [2]  50%  41%  [3]  41%  19%  19%
      [0]  [2] find  41%  26%  26%    #  19%
      [1]  [3]  50%  19%  10%  [1]  10%  19%
      50%  50%  50%    *  10%  10%  10%  19%

    Layouts: 6560
    Safe cells: none
    Certain finds: (2, 2)

## Speed
These are times for a whole game on one core, from bench/games.stet. A game digs every cell, and after each dig it reads both lists and every cell's chance. A played game always digs where a truffle is least likely, and a scattered one first digs a fifth of the cells at random. The small board has 99 truffles, and the large one 2,000.

| Board | Scent | Game | With a `Tracker` | Its worst refresh | Its peak memory | Calling `solve` |
|-|-|-|-:|-:|-:|-:|
| 30 by 16 | 8 cells | Played | 1.0 ms | 0.1 ms | 2 MB | 3.9 ms |
| 30 by 16 | 8 cells | Scattered | 1.8 ms | 0.1 ms | 2 MB | 11 ms |
| 30 by 16 | Knight | Played | 0.9 ms | 0.1 ms | 2 MB | 2.9 ms |
| 30 by 16 | Knight | Scattered | 2.5 ms | 0.2 ms | 2 MB | 10 ms |
| 30 by 16 | 12 cells | Played | 1.2 ms | 0.1 ms | 2 MB | 4.0 ms |
| 30 by 16 | 12 cells | Scattered | 16 ms | 1.7 ms | 6 MB | 33 ms |
| 30 by 16 | 24 cells | Played | 18 ms | 5.4 ms | 4 MB | 27 ms |
| 30 by 16 | 24 cells | Scattered | 690 ms | 100 ms | 91 MB | 850 ms |
| 100 by 100 | 8 cells | Played | 120 ms | 0.2 ms | 2 MB | 450 ms |
| 100 by 100 | 8 cells | Scattered | 430 ms | 3.4 ms | 7 MB | 12 s |

Each row is from eight games. Scattered ones with 24 cells vary widely, so a longer run meets worse refreshes. bench/main.stet times single solves, such as 10 ms for 5,000 scattered digs among a million cells.

A cell's exact count or fraction is worked out each time that it's asked for. On 100 by 100 with 2,000 scattered digs, asking for all of them takes 0.6 s.

Two kinds of board can take minutes or more. A wide scent with scattered digs leaves many clues unfinished at once, and both time and memory grow exponentially with those. And thousands of separate parts whose totals vary, as with 30,000 scattered digs among a million cells, are slow to combine exactly. `solve` and `refresh` have no limit, so a game should use `solve_within` or `refresh_within`. A unit of their work takes up to about three nanoseconds, and up to a byte or two of memory. It doesn't count the time to read the clues or to count the untouched ground.

## How it works
src/engine.stet runs these stages, on just the parts that a dig has touched.

| Files in src/ | Stage |
|-|-|
| grid, survey | Settle the cells that follow from one clue at a time. |
| gather, parts, simplify | Group the cells that the same clues smell into patches, and split those into independent parts. Take each clue out of any that it lies inside. |
| order, plan, regroup | Plan a part's sweep, as a tree that joins its patches. |
| packing, sweep, lookahead | Sweep the part. The unfinished clues' counts are packed into words, so one addition updates a whole word of them. |
| tally, shares, counted | Count the paths through the sweep in wide integers, up the tree and then back. |
| weighing, combine, binomial | Weigh all the parts against each other and the untouched ground, exactly. |
| estimate, share_out, tilt, fixed | Where it's cheaper, weigh them with only the top 126 bits, and bound what's lost. If that leaves any doubt about a float, weigh them exactly. |
| blame/ | If clues clash, go through them again to find which to name. |

## What's proved, checked and tested
**Proved:**
- Rounding an exact fraction by long division gives 0 or 1 just when that's exact, and the quick rounding from its top bits never gives either. That they give the nearest float is only tested.
- Setting a board's square changes that square and no other, and is refused exactly when it's off the board.

**Checked whenever parts are counted or weighed,** which panics rather than return odds that break it: the patches' counts add up to the layouts times the truffles. That's exact for each part and for an exact weighing, and is to within rounding for a weighing in 126 bits. Indexes and overflows are guarded at run time, apart from arithmetic that's meant to wrap. That counts are given enough words is only tested.

**Only tested:**
- The counts are exact, the safe cells and certain finds are just those with a chance of 0 or 1, and a board gets a true contradiction report exactly when it's impossible. Small boards are compared with trying every layout, for every total, with honest and false clues. Boards whose counts take several words are compared with a second plain counter. Both are in tests/plain.tests.
- Each float is the one that its exact count gives.
- A `Tracker` agrees with `solve`, even after digs that are wrong, changed or undone.
- In 80 of the benchmark's games, every float and the size of each list are as they were before the solver was tuned (test/whole_games.sh).
