# truffles
Exact odds for every covered cell in a truffle hunt, where each dug cell tells how many truffles lie within a scent pattern. Give it the clues and the total buried, and it returns the safe cells, the certain finds and each cell's chance, or else a report of why the clues are impossible.

Add it to a program with `stet add DIR games/truffles`, where DIR is this folder.

```stet
import games/truffles { Board, Cell, Scent }

fn main() {
  var board = Board.new(width: 5, height: 2, truffles: 3, scent: Scent.square(1))
  board.set(Cell { x: 1, y: 0 }, :empty(1))
  board.set(Cell { x: 2, y: 0 }, :empty(3))

  answer = truffles.solve_within(board, max_work: 100_000_000) catch report {
    Console.print("Impossible: {report}")
    return
  }

  odds = answer else return Console.print("Too tangled to count")
  Console.print("{odds.layouts}")  // 2
  Console.print("{odds.safe_cells()}")  // [(0, 0), (4, 0), (0, 1), (4, 1)]
  Console.print("{odds.certain_finds()}")  // [(3, 0), (3, 1)]
  Console.print("{odds.fraction(Cell { x: 1, y: 1 })}")  // 1/2
}
```

| Call | What it does |
|-|-|
| `Scent.square(r)`, `diamond(r)`, `knight()`, `of(offsets)` | Makes a pattern, of any size or shape. Scent stops at the board's edges. |
| `Board.new(width, height, truffles, scent)` | Makes a covered board. The total includes truffles that have been found. |
| `Board.parse(drawing, truffles, scent)` | Reads rows of squares, with spaces between: `.` covered, `3` a clue, `#` empty with no clue, `*` a found truffle, `*3` one with a clue. |
| `board.set(cell, square)`, `get(cell)`, `has(cell)` | Records or reads a dig: `:empty(clue)`, `:truffle(clue)` or `:covered`. A clue may be `none`. |
| `solve(board)` | Returns the `Odds`, or fails with a `Contradiction`. Call it again after each dig. |
| `solve_within(board, max_work)` | The same, but returns none if that takes too much work (see Speed). |
| `odds.safe_cells()`, `certain_finds()` | Lists the covered cells that have a truffle in no layout, or in all of them. |
| `odds.layouts`, `layouts_with_truffle(cell)` | Counts layouts, as a `big.Nat`. |
| `odds.fraction(cell)` | Gives the exact chance, in lowest terms. All layouts are equally likely. |
| `odds.chance(cell)` | Gives it as a float. This is only a lookup, so use it to draw a whole board. |

Cells count from (0, 0) at the top left, and one that's off the board fails with `OffBoard`. A `Contradiction` is either `:clues(cells)`, which names clues that can't all be true (not always the fewest such), or `:total(buried, fewest, most)`, when the clues agree with each other but not with the total.

## The demo
    $ stet build demo/main.stet -o tmp/demo
    $ tmp/demo 10 square < demo/grove.txt
      [0]  [1]  50%  41%  41%  41%  19%  19%
      [0]  [2]  50%  41%  [3]  41%  19%  19%
      [0]  [2] find  41%  26%  26%    #  19%
      [1]  [3]  50%  19%  10%  [1]  10%  19%
      50%  50%  50%    *  10%  10%  10%  19%

    Layouts: 6560
    Safe cells: none
    Certain finds: (2, 2)

## Speed
These are times for one solve on one core, from bench/main.stet. About a fifth of the cells have truffles.

| Board | Scent | Digs | Median | Worst |
|-|-|-|-:|-:|
| 30 by 16 | 8 or 12 cells | Each dig of 70 games | 0.02 ms | 0.2 ms |
| 30 by 16 | 24 cells | Each dig of 10 games | 0.05 ms | 240 ms |
| 100 by 100 | 8 cells | Each dig of a game | 0.2 ms | 1 ms |
| 30 by 16 | 8 cells | 100, scattered | 0.13 ms | 0.3 ms |
| 30 by 16 | 24 cells | 100, scattered | 120 ms | 1.4 s |
| 100 by 100 | 8 cells | 2,000, scattered | 30 ms | 40 ms |
| 1000 by 1000 | 8 cells | 5,000, scattered | 22 ms | 25 ms |

Two kinds of board can take minutes or more. A wide scent with scattered digs leaves many clues unfinished at once, and both time and memory grow exponentially with those. And thousands of separate parts whose totals vary, as with 30,000 scattered digs among a million cells, are slow to combine. `solve` has no limit, so a game should use `solve_within`. A unit of its work takes a nanosecond or two, and up to a byte or two of memory. It doesn't count the time to read the clues or to count the untouched ground.

## How it works
src/solver.stet runs these stages.

| Files in src/ | Stage |
|-|-|
| clues | Settle the cells that follow from one clue at a time. |
| parts | Group the cells that the same clues smell into patches, and split those into independent parts. |
| order, frontier, states, sweep | Sweep each part a patch at a time. What the unfinished clues still need is packed into words, so one subtraction updates a whole word of them. |
| tally, counts, wide | Count the paths through the sweep in wide integers, forward and then back. |
| combine, binomial | Weigh the parts against each other and the untouched ground. |

## What's proved, checked and tested
**Proved:**
- The safe cells are exactly the covered ones whose counted chance is 0, and the certain finds those whose counted chance is 1. The counting itself is only tested.
- Rounding a chance to a float gives 0 or 1 only if that's exact.
- Setting a square changes that square and no other, and is refused exactly when it's off the board.

**Checked on every solve,** which panics rather than return odds that break it: the per-cell counts add up to the layouts times the truffles. Indexes and overflows are guarded at run time.

**Only tested:** that the counts are exact, and so that a safe cell never has a truffle, and that a board gets a true contradiction report exactly when it's impossible. Small boards are compared with trying every layout, for every total, with honest and false clues. Boards whose counts take several words are compared with a second plain counter. Both are in tests/plain.tests.
