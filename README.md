# truffles
In a truffle hunt, each dug cell gives a clue, which is how many truffles lie within its *scent*, a pattern of cells that the designer chooses. This package takes the clues and the total buried, and gives every covered cell's exact chance of a truffle, quickly enough to ask after every dig. It also lists the safe cells and the certain finds. If the clues can't be true, it gives a report in place of the odds.

A *layout* is one way to place all the truffles that fits the clues. Every layout is taken to be equally likely.

## Which call to choose
- Choose **`solve`** for one board, or when you need counts of layouts or exact fractions. It starts from nothing each time.
- Choose **`refresh`**, on a `Tracker`, for a game. It gives the same chances as floats, and only redoes what a dig has changed.
- Choose **`advance`**, on a `Tracker`, if your game can't wait, as with a wide scent or a large board. Each call does a little of the count, and says what's known so far.

Some boards would take years to count, and `solve` and `refresh` have no limit. So a game should call `solve_within` or `refresh_within`, which give up after a number of units of *work*. A million units take a few milliseconds.

## Getting the odds after each dig
Add the package to a program with `stet add DIR games/truffles`, where DIR is this folder. Cells count from (0, 0) at the top left.

```stet
import games/truffles { Board, Cell, Scent, Tracker }

fn main() {
  var tracker = Tracker.new(Board.new(width: 5, height: 2, truffles: 3, scent: Scent.square(1)))
  for (x, clue) in [(1, 1), (2, 3)] {
    tracker.set(Cell { x, y: 0 }, :empty(clue))
    answer = tracker.refresh_within(max_work: 100_000_000) catch report {
      Console.print("Impossible: {report}")
      return
    }

    chances = answer else return Console.print("Too tangled to count")
    Console.print("The chance at (1, 1) is {chances.chance(Cell { x: 1, y: 1 })}.")
    Console.print("Safe: {chances.safe_cells()}. Certain: {chances.certain_finds()}.")
  }
}
```
```text
The chance at (1, 1) is 0.2.
Safe: []. Certain: [].
The chance at (1, 1) is 0.5.
Safe: [(0, 0), (4, 0), (0, 1), (4, 1)]. Certain: [(3, 0), (3, 1)].
```

To spread a count over time, call `advance` each time that you draw the screen. The player may dig between the calls.

```stet
import games/truffles { Board, Scent, Tracker }

fn main() {
  var tracker = Tracker.new(Board.parse(". 1 3 . .\n. . . . .", 3, Scent.square(1)))
  loop {
    progress = tracker.advance(allowance: 1_000_000) catch report {
      Console.print("Impossible: {report}")
      return
    }

    match progress {
      :unfinished(known) => Console.print("Safe so far: {known.safe_cells}")
      :finished(chances) => return Console.print("Safe: {chances.safe_cells()}")
    }
  }
}
```
```text
Safe: [(0, 0), (4, 0), (0, 1), (4, 1)]
```

To try a board without writing a program, build the demo with `stet build demo/main.stet -o tmp/demo`, and run `tmp/demo 10 square < demo/grove.txt`.

## The calls
| Call | What it does |
|-|-|
| `Scent.square(r)`, `diamond(r)`, `knight()`, `of(offsets)` | These make a pattern, which stops at the board's edges. |
| `Board.new(width, height, truffles, scent)` | It makes a covered board. The total includes truffles that have been found. |
| `Board.parse(drawing, truffles, scent)` | It reads rows of squares with spaces between. `.` is covered, `3` is a clue, `#` is empty with no clue, `*` is a found truffle, and `*3` is one with a clue. |
| `set(cell, square)` | On a board or a tracker, it records `:empty(clue)`, `:truffle(clue)` or `:covered`. A clue may be `none`. |
| `set_total(truffles)` | On a board or a tracker, it changes the total. One that doesn't fit is reported when it's counted. |
| `board.get(cell)`, `has(cell)` | These read a square, and say whether a cell is on the board. Any call but `has` fails with `OffBoard` if it isn't. |
| `truffles.solve(board)`, `solve_within(board, max_work)` | These return the `Odds`. |
| `tracker.refresh()`, `refresh_within(max_work)` | These return the `Chances`, which later digs don't change. |
| `safe_cells()`, `certain_finds()` | On either answer, these list the covered cells that have a truffle in no layout, or in all of them. |
| `chance(cell)` | On either answer, it looks up the nearest float. That's 0 or 1 only if it's exact, so a long shot gets the float next to those. |
| `odds.layouts`, `layouts_with_truffle(cell)`, `fraction(cell)` | These give counts as `big.Nat`s, and the chance in lowest terms. A cell's are worked out each time, so use `chance` to draw a whole board. |
| `tracker.advance(allowance)` | It returns `:finished(chances)`, or `:unfinished(known)`, which has the two lists and the `work` so far. |
| `tracker.abandon()` | It frees all that has been counted, and keeps the board. |

An impossible board makes a count fail with a `Contradiction`. That's `:clues(cells)` if those clues can't all be true, though they aren't always the fewest such, and may be over a hundred. It's `:total(buried, fewest, most)` if the clues agree with each other but not with the total.

## How a count goes
First, the package *settles* the cells that one clue at a time shows to be safe or certain. The other cells that clues smell fall into *parts*, which share no clue. The covered cells that no clue smells are the *ground*.

Each part is then counted by itself. A *sweep* goes across it, and packs the counts of its unfinished clues into words. A part is *tangled* if many clues are unfinished at once, and both time and memory grow exponentially with those.

Last, the *weighing* shares the total among the parts and the ground. It uses rounded numbers where it can tell that they give the same floats as exact ones would.

## What a tracker keeps
- A new dig keeps the work on every part that it doesn't touch. Changing or undoing a dig starts the count from nothing.
- A new total keeps every part, finished or half done, and only has them weighed again.
- **A refresh that gives up drops all the work,** even if only the total had changed, unless `advance` has been called since the last `abandon`. From that call on, refreshes and `advance` carry on one count, and lose none of it, even after an undo. So use `advance` behind a slider for the total.
- The same digs and allowances always give the same outcomes. With no dig between them, calls of `advance` spend at most twice what one solve does.
- An unfinished answer lists every cell that follows from one clue at a time, even with an allowance of zero. It gains what each part settles, and a quick part doesn't wait for a tangled one.
- On a possible board, a listed cell stays listed until it's dug, unless the count starts from nothing or the total that decided it is changed.

## Limits and warnings
**Check any size that comes from outside,** of a board or of a scent. The package sets no limit on them, `max_work` doesn't cover them, and a huge one can panic or use all the memory.

**The lists of an unfinished answer assume that the clues are true.** On an impossible board they mean nothing.

**A report may wait for a tangled part,** so a limit may run out first. One about the total needs every part counted, and one about clues needs the parts that `solve` would count before theirs.

A unit of work takes up to two bytes of memory and about four nanoseconds, or a dozen with a scent of 10,000 cells. Reading the board isn't charged for, and nor is a large factor of the ground's count. Those take up to 400 bytes a cell, and about 0.1 s for nine million cells.

These times are for one core, from bench/games.stet. Its games dig every cell, and read all the odds after each dig. A played game always digs the safest cell, and a scattered one first digs a fifth of the cells at random.

| Board | Scent | Game | Whole game, by refreshes | Worst refresh | Whole game, by `solve` |
|-|-|-|-:|-:|-:|
| 30 by 16 | 8 cells | Played | 1.0 ms | 0.1 ms | 3.9 ms |
| 30 by 16 | 8 cells | Scattered | 1.8 ms | 0.1 ms | 11 ms |
| 30 by 16 | 24 cells | Played | 18 ms | 5.4 ms | 27 ms |
| 30 by 16 | 24 cells | Scattered | 690 ms | 100 ms | 850 ms |
| 100 by 100 | 8 cells | Played | 120 ms | 0.2 ms | 450 ms |
| 100 by 100 | 8 cells | Scattered | 430 ms | 3.4 ms | 12 s |

**A call of `advance` overruns its allowance by its last step.** On 30 by 16, that's a few thousand units. In bench/calls.stet, 99% of calls of 1,000,000 take up to 11 ms, and the worst takes about 0.1 s. On much larger boards, a step has reached 460,000,000 units, and a call 0.8 s.

These boards can take minutes or more:
- A wide scent with scattered digs makes tangled parts.
- A small board that's crowded with wide scents may, rarely, cost a hundred times as much as its mirror image.
- On a large board with the 8-cell scent, the clues link up into huge parts once a fifth to a quarter of the cells have been dug at random.
- Thousands of parts are slow to combine exactly, which `solve` always does. With 20,000 digs on 400 by 400, it takes about 12 s, where a tracker takes up to 0.2 s. A tracker only does it if that's cheaper or rounding can't decide, as when a chance lies halfway between two floats, or the parts skip some totals.

## What's proved, checked and tested
No one proof covers the whole solver. **That a safe cell is really safe, that the odds are exact, and that every impossible board gets a report are tested, and only some of the steps behind them are proved.**

### Proved of the calls, unless they panic
- `safe_cells` and `certain_finds` list exactly the covered cells whose `chance` is 0 or 1, in reading order. That no other covered cell is given a 0 or a 1 is checked on every call, and that the chances are right is only tested.
- An unfinished answer lists only covered cells, in reading order, and none as both safe and certain. That it lists the right ones is only tested.
- Setting a square changes that square and no other, and is refused exactly when it's off the board. Refreshes, `advance` and `abandon` leave the board as it is.
- Setting the total changes no square, nor the size or the scent. Setting the total that a tracker already has leaves it exactly as it was.
- After `advance`, a refresh that gives up doesn't abandon the count, until you call `abandon`, which leaves exactly a new tracker. That the count then carries on with nothing lost is only tested.
- When a tracker reports that clues clash, it has dropped all the parts and chances of that count.

### Proved of the steps inside, unless they panic
- A cell that's settled from one clue at a time is that way in every layout, if the cells settled before the dig were right. A report that comes from one clue at a time is true. Both rest on running counts that are checked on every call. Other settled cells and reports are only tested.
- Rewriting a part's clues as simpler ones keeps exactly its layouts, and never calls a possible part impossible. That rests on overlaps that are checked on every call. Gathering cells into parts, and splitting them afterward, are only tested.
- Adding two packed words never spills one clue's count into the next, and the sum is allowed just if each clue that's tested is in range. That assumes that the counts share no bits and that none is over its clue, which is only tested, as is the rest of the sweep's bookkeeping.
- A sweep's check on two clues at a time passes every layout that meets both, and pruning keeps just the steps that lead on. Counting the cells that two clues share is only tested.
- Adding, multiplying and rescaling wide integers is exact, or keeps exactly the low words where that's meant. So are the product of two lists of counts, and a list's total against the ground. The rules for how many words a sum or a binomial needs give enough. The loops that use all these, and the binomials, are only tested.
- A float that's accepted from 126 bits is the nearest to the exact chance. With more bits, the exact chance lies between two fractions that have to round alike. Both assume that the numbers were rounded in the right direction, and some only slightly, which is only tested.
- Rounding an exact fraction by long division gives 0 or 1 just when that's exact. That it gives the nearest float is only tested. A quicker rounding is tried first, and checks on every call that it gives neither.
- The rule for keeping the cells that an old total decided in a part only accepts a new total that allows the parts nothing new. That the lists go by the rule is only tested.

### Checked on every call, with a panic in place of a wrong answer
- The counts add up to the layouts times the truffles. That's checked exactly for each part, each exact weighing and each `solve`. A weighing in 126 bits is checked to within rounding, and one with more bits only for a part that outweighs the whole. The factors that all the counts share are left out, so the number of layouts itself is only tested.
- The parts and the ground add up to all the unsettled cells, and a cell's exact count has to round to its float.
- A second solver, in src/blame, has to agree that clues clash. If the part is too tangled for it, the clash has to come from the proved rewriting, or be confirmed by a third sweep.
- Indexes and overflows are guarded, apart from arithmetic that's meant to wrap.

### Only tested
- Counts and reports are compared with the plain versions in test/support/plain.tests, which try every layout of a small board, and go cell by cell on a larger one.
- A tracker is compared with `solve`, through digs that are wrong, changed or undone, new totals, refreshes that give up, and allowances of down to one unit. So are the lists of its unfinished answers, and the work that it keeps.
- Memory keeps within the bounds above, with scents of up to 1,680 cells and boards of up to four million. A limit keeps within five nanoseconds a unit, on crowded boards and on large ones.
- On large boards of small parts, no call of 1,000,000 takes over a quarter of a second, and a dig or a total gets its odds within 2,000 calls.
- The examples on this page print what's shown.

## Finding your way in src/
Solves, refreshes and `advance` all run the same stages, which engine.stet drives. Each can pause when its budget runs out, and one that has several passes names them in a `stage`. budget.stet explains the prices.

| Job | Files |
|-|-|
| Settling cells and gathering parts | survey, grid, gather, simplify, jobs |
| Counting a part | plan, packing, sweep, tally, counted |
| Weighing | weighing, estimate, refine, exact_weighing, weigher, ground, decided |
| Answers | chances, and for `solve` alone, odds and joint |
| Reports about clues | blame/ |
