# truffles
Exact odds for every covered cell in a truffle hunt, where each dug cell tells how many truffles lie within a scent pattern. Give it the clues and the total buried, and it returns the safe cells, the certain finds and each cell's chance, or else a report of why the clues are impossible.

Add it to a program with `stet add DIR games/truffles`, where DIR is this folder.

```stet
import games/truffles { Board, Cell, Scent }

fn main() {
  var board = Board.new(width: 5, height: 2, truffles: 3, scent: Scent.square(1))
  board.set(Cell { x: 1, y: 0 }, :empty(1))
  board.set(Cell { x: 2, y: 0 }, :empty(3))

  answer = truffles.solve_within(board, max_work: 100_000_000) catch report {
    Console.print("Impossible: {report}")
    return
  }

  odds = answer else return Console.print("Too tangled to count")
  Console.print("{odds.layouts}")  // 2
  Console.print("{odds.safe_cells()}")  // [(0, 0), (4, 0), (0, 1), (4, 1)]
  Console.print("{odds.certain_finds()}")  // [(3, 0), (3, 1)]
  Console.print("{odds.fraction(Cell { x: 1, y: 1 })}")  // 1/2
}
```

A game that refreshes after every dig should keep a `Tracker`. It gives the same safe cells, certain finds, floats and reports, but only redoes what a dig has changed.

```stet
import games/truffles { Board, Cell, Scent, Tracker }

fn main() {
  var tracker = Tracker.new(Board.new(width: 5, height: 2, truffles: 3, scent: Scent.square(1)))
  for (x, clue) in [(1, 1), (2, 3)] {
    tracker.set(Cell { x, y: 0 }, :empty(clue))
    answer = tracker.refresh_within(max_work: 100_000_000) catch report {
      Console.print("Impossible: {report}")
      return
    }

    chances = answer else return Console.print("Too tangled to count")
    Console.print("{chances.chance(Cell { x: 1, y: 1 })}")  // 0.2, and then 0.5
  }
}
```

With a wide scent, a count can take longer than a frame. `advance` does a little of it each time that it's called, and meanwhile says what's known.

```stet
import games/truffles { Board, Scent, Tracker }

fn main() {
  var tracker = Tracker.new(Board.parse(". 1 3 . .\n. . . . .", 3, Scent.square(1)))

  // Each time around is one frame. The player may dig between them.
  loop {
    progress = tracker.advance(allowance: 1_000_000) catch report {
      Console.print("Impossible: {report}")
      return
    }

    match progress {
      :unfinished(known) => Console.print("Safe so far: {known.safe_cells}")
      :finished(chances) => return Console.print("Safe: {chances.safe_cells()}")
    }
  }
}
```

| Call | What it does |
|-|-|
| `Scent.square(r)`, `diamond(r)`, `knight()`, `of(offsets)` | Makes a pattern, of any size or shape. Scent stops at the board's edges. |
| `Board.new(width, height, truffles, scent)` | Makes a covered board. The total includes truffles that have been found. |
| `Board.parse(drawing, truffles, scent)` | Reads rows of squares, with spaces between: `.` covered, `3` a clue, `#` empty with no clue, `*` a found truffle, `*3` one with a clue. |
| `board.set(cell, square)`, `get(cell)`, `has(cell)` | Records or reads a dig: `:empty(clue)`, `:truffle(clue)` or `:covered`. A clue may be `none`. |
| `board.set_total(truffles)` | Changes the total, and nothing else. One that doesn't fit is reported when it's counted. |
| `solve(board)` | Returns the `Odds`, or fails with a `Contradiction`. It starts from nothing each time. |
| `solve_within(board, max_work)` | The same, but returns none if that takes too much work (see Speed). |
| `odds.safe_cells()`, `certain_finds()` | Lists the covered cells that have a truffle in no layout, or in all of them. |
| `odds.layouts`, `layouts_with_truffle(cell)` | Counts layouts, as a `big.Nat`. |
| `odds.fraction(cell)` | Gives the exact chance, in lowest terms. All layouts are equally likely. |
| `odds.chance(cell)` | Gives the nearest float, but 0 or 1 only if that's exact: a long shot gets the float next to those. This is only a lookup, so use it to draw a whole board. |
| `Tracker.new(board)`, `tracker.set(cell, square)` | Follows a game. Changing or undoing a dig makes the next refresh start from nothing. |
| `tracker.set_total(truffles)` | Changes the total at any time, and keeps the work on the parts (see Changing the total). |
| `tracker.refresh()`, `refresh_within(max_work)` | Returns the `Chances`, which have `safe_cells()`, `certain_finds()` and `chance(cell)`. They're yours to keep, and later digs don't change them. For counts and fractions, call `solve(tracker.board)`. |
| `tracker.advance(allowance)` | Carries the count on. It returns `:finished(chances)`, or `:unfinished(known)`, which has `safe_cells`, `certain_finds` and the `work` so far, but no chances. Or it fails with the report. |
| `tracker.abandon()` | Frees all that has been counted, and leaves the tracker like a new one for its board. |

Cells count from (0, 0) at the top left, and one that's off the board fails with `OffBoard`. A `Contradiction` is either `:clues(cells)`, which names clues that can't all be true (not always the fewest such, and over a hundred where wide scents crowd together), or `:total(buried, fewest, most)`, when the clues agree with each other but not with the total. **A report may wait for a tangled part.** One about the total needs every part counted, and a clash needs those that come before it, so a limit may run out first.

**Check any size that comes from outside,** of a board or of a scent. The package sets no limit on them, `max_work` doesn't cover them, and a huge one can panic or use all the memory.

## Counting from frame to frame
- **The lists of an unfinished answer assume that the clues are true.** An impossible board may be unfinished until its clash is found, and its lists then mean nothing.
- Even with an allowance of zero, they have every cell that follows from one clue at a time. They gain what each part's own clues settle once it's counted, and parts take turns, so a quick one doesn't wait for a tangled one. On a possible board, a cell stays listed until it's dug, unless a dig is changed or undone, the count is abandoned, or the total that decided it is changed.
- Any allowance above zero makes headway, and the same digs and allowances always give the same outcomes. With no dig between them, the calls spend at most twice what one solve does. On the board in test/tangle.tests, a solve takes 111,000,000 units, and it takes 128 calls of 1,000,000.
- A new dig keeps the work on every part that it doesn't touch. The last stage weighs the parts against the whole board, and on that board is two fifths of the work. That starts again if the dig changes the untouched ground, the truffles that are left to share, or a part whose total varies.
- Refreshes may be mixed with `advance`. They carry on the same count. Once a tracker has had a call, a refresh that gives up loses none of its work, until the count is abandoned. Changing or undoing a dig starts the count from nothing, but later refreshes still keep theirs.

## Changing the total
- `tracker.set_total` counts nothing. The next refresh or `advance` keeps every part, finished or half done, and only weighs them again, even after a report about the total. On the board in test/tangle.tests that takes at most 53 calls, for any total. The `work` so far carries on.
- The cells that the clues have settled stay listed meanwhile. **A cell that only the old total decided is left out until the new count ends,** since it may no longer be safe or certain. It does stay if the new total is sure to decide it too, as when a total that's nearly the fewest goes lower.
- Unless `advance` has been called since the last `abandon`, a `refresh_within` that gives up still drops everything. So use `advance` behind a slider, or a limit that has room for the weighing.
- Parts are counted by their clues alone. So a dig in a tangled part has it counted again, even if the total has decided most of its cells.

## The demo
    $ stet build demo/main.stet -o tmp/demo
    $ tmp/demo 10 square < demo/grove.txt
      [0]  [1]  50%  41%  41%  41%  19%  19%
      [0]  [2]  50%  41%  [3]  41%  19%  19%
      [0]  [2] find  41%  26%  26%    #  19%
      [1]  [3]  50%  19%  10%  [1]  10%  19%
      50%  50%  50%    *  10%  10%  10%  19%

    Layouts: 6560
    Safe cells: none
    Certain finds: (2, 2)

## Speed
These are times for a whole game on one core, from bench/games.stet. A game digs every cell, and after each dig it reads both lists and every cell's chance. A played game always digs where a truffle is least likely, and a scattered one first digs a fifth of the cells at random. The small board has 99 truffles, and the large one 2,000.

| Board | Scent | Game | With a `Tracker` | Its worst refresh | Its peak memory | Calling `solve` |
|-|-|-|-:|-:|-:|-:|
| 30 by 16 | 8 cells | Played | 1.0 ms | 0.1 ms | 2 MB | 3.9 ms |
| 30 by 16 | 8 cells | Scattered | 1.8 ms | 0.1 ms | 2 MB | 11 ms |
| 30 by 16 | Knight | Played | 0.9 ms | 0.1 ms | 2 MB | 2.9 ms |
| 30 by 16 | Knight | Scattered | 2.5 ms | 0.2 ms | 2 MB | 10 ms |
| 30 by 16 | 12 cells | Played | 1.2 ms | 0.1 ms | 2 MB | 4.0 ms |
| 30 by 16 | 12 cells | Scattered | 16 ms | 1.7 ms | 6 MB | 33 ms |
| 30 by 16 | 24 cells | Played | 18 ms | 5.4 ms | 4 MB | 27 ms |
| 30 by 16 | 24 cells | Scattered | 690 ms | 100 ms | 91 MB | 850 ms |
| 100 by 100 | 8 cells | Played | 120 ms | 0.2 ms | 2 MB | 450 ms |
| 100 by 100 | 8 cells | Scattered | 430 ms | 3.4 ms | 7 MB | 12 s |

Each row is from eight games. Scattered ones with 24 cells vary widely, so a longer run meets worse refreshes. bench/main.stet times single solves, such as 10 ms for 5,000 scattered digs among a million cells.

A cell's exact count or fraction is worked out each time that it's asked for. On 100 by 100 with 2,000 scattered digs, asking for all of them takes 0.6 s.

On a large board with scattered digs, a `Tracker` gets its odds for any dig or total. With 20,000 digs on 400 by 400, that usually takes under 10 calls of 1,000,000, and took at most 140, or 0.2 s. With 70,000 on 1,000 by 1,000, it's usually under 50.

These boards can still take minutes or more:
- **A wide scent with scattered digs** leaves many clues unfinished at once, and both time and memory grow exponentially with those.
- **A crowded board may be easy only one way round.** If a part has a clue with over 24 unsettled cells, and simplifying leaves it tangled, it's simplified again from the largest clue down. That result is used if its clues are at least a quarter shorter in all. No other order is tried, and the board is never turned. So ties, narrower scents and the plan of the sweep can still make one way round cost a hundred times as much.
- **A large board whose clues link up into huge parts.** With the 8-cell scent, that's when about a fifth to a quarter of the cells are dug at random, as with 32,000 to 40,000 digs on 400 by 400.
- **Thousands of parts whose totals vary, if they have to be combined exactly.** `solve` always does that, for its counts: it takes about 12 s for those 20,000 digs, and far longer for 70,000. A `Tracker` only does if no number of bits removes a doubt, as when a chance lies exactly halfway between two floats, or the parts skip totals in a way that decides a cell or rules out the total. It also does if a tangled part makes that the cheaper way.

`solve` and `refresh` have no limit, so a game should use `solve_within` or `refresh_within`. A unit of their work takes up to a byte or two of memory, and up to about four nanoseconds, or a dozen with a scent of 10,000 cells. It doesn't count reading the clues or counting the untouched ground. Those take about 0.1 s for 5,000 clues with such a scent, or for nine million cells.

These are times for one `advance` of 1,000,000 on 30 by 16 with scattered digs, from bench/calls.stet. The worst is from several runs, on a machine that takes about 1.5 times as long for the games above. A count was left after 1,000 calls.

| Scent | Calls | Median | 99% | Worst | Calls over 16 ms |
|-|-:|-:|-:|-:|-:|
| 8 cells | 60 | 0.1 ms | 0.3 ms | 0.3 ms | 0 |
| 24 cells | 8,342 | 0.5 ms | 4.9 ms | 38 ms | 5 |
| 48 cells | 4,653 | 2.4 ms | 11 ms | 25 ms | 1 |
| 120 cells | 8,043 | 1.8 ms | 11 ms | 97 ms | 3 |
| 288 cells | 9,023 | 1.8 ms | 11 ms | 90 ms | 10 |

The slow calls come in counts that have already taken dozens of calls or more, where a large list is moved or freed in one step. None of these overran its allowance by 6,000 units. A step can be larger on a larger board: it reached 5,000,000 units with 400,000 digs among four million cells, and 2,400,000 with 5,000 clues and a scent of 10,000 cells, where the worst call took 0.8 s. With 40,000 digs on 400 by 400, which link up into huge parts, one step was charged 460,000,000 and took 0.13 s.

## How it works
src/engine.stet runs these stages, on just the parts that a dig has touched. Each stage that's charged for can stop when its budget runs out, and carry on from there, so solves, refreshes and `advance` all run the same code.

| Files in src/ | Stage |
|-|-|
| chances, frame, scan | Hold each cell's group and each group's chance, and list the cells of a group. |
| grid, survey | Settle the cells that follow from one clue at a time. |
| gather, parts, simplify | Group the cells that the same clues smell into patches, and split those into independent parts. Take each clue out of any that it lies inside, and try a second order if the part is crowded. |
| jobs | Keep each part that isn't counted yet, and let those take turns. |
| order, plan, regroup | Plan a part's sweep, as a tree that joins its patches. |
| packing, sweep, lookahead | Sweep the part. The unfinished clues' counts are packed into words, so one addition updates a whole word of them. |
| tally, shares, counted | Count the paths through the sweep in wide integers, up the tree and then back. |
| weighing, combine, binomial | Weigh all the parts against each other and the untouched ground, exactly. |
| estimate, share_out, posterior, tilt, fixed | Where it's cheaper, weigh them with only the top 126 bits, and bound what's lost. |
| refine | If that leaves any doubt about a float, weigh them with 192 bits, then 384 and so on. Once that's over a quarter as wide as the exact numbers, as it is from the start on a small board, weigh them exactly. |
| decided | Mark the cells that only the total decides, in a copy of the chances. |
| blame/ | If clues clash, go through them again to find which to name, with a limit on the work, and confirm the clash. |

## What's proved, checked and tested
No one proof covers the whole solver. **That a safe cell is really safe, that the odds are exact, and that every impossible board gets a report are tested, and only some of the steps behind them are proved.** That the counts add up is checked at run time.

Below, to *settle* a cell is to find that it's safe or certain. A *part* is a set of unsettled cells that clues link together, a *patch* is those of its cells that the same clues smell, and the *ground* is the covered cells that no clue smells.

**Proved of the calls,** unless they panic:

| What's proved | Where the proof stops |
|-|-|
| `safe_cells` and `certain_finds` list exactly the board's covered cells whose `chance` is 0 or 1, in reading order. That goes for `solve` and for a `Tracker`. | That a chance is right, and is worked out again after a dig or a new total, is only tested. That no unlisted covered cell is given a 0 or a 1 is checked on every call. |
| An unfinished answer lists only the board's covered cells, in reading order, and none as both safe and certain. | Empty lists would meet that. That the right cells are listed, and stay listed, is only tested. |
| Setting a board's square changes that square and no other, and is refused exactly when it's off the board. Refreshes, `advance` and `abandon` leave the board as it is. | |
| Setting the total of a board or a tracker gives it that total, and changes no square, nor the size or the scent. Setting the total that a tracker already has leaves it exactly as it was. | That the work on the parts is kept is only tested. |
| After `advance`, no call but `abandon` makes a refresh that gives up abandon the count. `abandon` leaves exactly a new tracker of the board. | That the next refresh carries on from there, with nothing paid for twice, is only tested. |
| When a refresh or `advance` reports that clues clash, the tracker has dropped all the marks, parts and chances of that count. It may keep the report. | The claim leaves out that `work` goes back to zero. Before the report is ready, a tracker may hold some of the count: it finishes any earlier parts, and then keeps the one that clashed, to confirm it. |

**Proved of the stages inside,** unless they panic:

| What's proved | Where the proof stops |
|-|-|
| A cell that's settled from one clue at a time, as a board is read or after a dig, is that way in every layout that fits. | After a dig, it assumes that the cells settled earlier were right. A clue's running counts are checked each time, before they settle anything. These are only tested: that no such cell is missed, that no possible board is refused, gathering cells into parts, and settling cells by a sweep or by the total. |
| A report that comes from following one clue at a time is true of the board that it was made for: no layout meets all the clues that it names. | The clues' running counts are checked each time. That a `Tracker` forgets an old report when a square changes is only tested. So are reports that take a sweep to find, and those about the total. |
| Simplifying a part's clues keeps exactly its layouts, however often it's stopped, and never calls a possible part impossible. | Overlaps are checked each time, before they're acted on. Splitting what's left into pieces is checked when a piece clashes, and otherwise only tested. |
| A clue's packed count has enough bits for what the clue needs, and `allocate` gives it only free bits. If a word's counts share no bits and none is over its need, adding two words never spills one count into the next. The sweep then allows the sum just if each clue that it tests is in range. | That the sweep's words do meet those two conditions is only tested. So are the choice of which words to add, and the merging of equal states. |
| A layout that meets two clues passes the lookahead's check on them, and the lookahead drops just the states that fail a check. Pruning keeps just the moves that lead to a live state. | Counting the cells that two clues share, and finding their packed counts, are only tested. |
| Multiplying, adding and rescaling wide integers is exact, or keeps exactly the low words where that's meant. Multiplying two lists of counts with src/multiplier.stet is exact, and so is totaling a list against the ground. | The tally's loops, the product of all the parts, adding up a total's batches and the binomials are only tested. |
| The rules for how many words a sum of products or a binomial needs always give enough. | That they're given the right number of products, and the width of the counts in src/tilt.stet, are only tested. |
| A float that's accepted from a weighing in 126 bits is the nearest to the exact chance, if the numbers that it's made from were rounded down, and a part's own fractions only slightly. | That they were rounded that way is only tested. |
| In a weighing with more bits, the exact chance lies between the two fractions that have to round to the same float, if the weights were rounded down and the whole up. | That they were rounded that way is only tested, and so is finding the chances that are 0 or 1. |
| Rounding an exact fraction by long division gives 0 or 1 just when that's exact. | That it gives the nearest float is only tested. A quicker rounding is tried first, and checks on every call that it gives neither 0 nor 1. |
| The rule for keeping a part's marks from an old total is cautious: it accepts a new total only if every number of truffles that the parts could now hold was possible before. | A rule that kept no marks for a different total would meet that. That the lists go by the rule, and drop the old total's marks in the ground, is only tested. |

**Checked at run time,** with a panic in place of an answer that breaks it:
- On every solve and refresh, each patch has as many cells as it's counted with, and the patches and the ground add up to all the unsettled cells.
- The counts add up to the layouts times the truffles, exactly, in each part's table and in each exact weighing. Every `solve` also checks that exactly for the product of the parts, and then over the whole board. A `Tracker` that weighs in 126 bits has no exact counts for the whole board, so there it's to within rounding. One that goes on to more bits only checks that no part weighs more than the whole. The factors that all the counts share are left out of these sums, so the number of layouts itself is only tested.
- A cell's exact count or fraction has to round to its float, so the count is none or all of the layouts just when the chance is 0 or 1. Where it's worked out by dividing the product by the cell's part, that has to leave nothing over. Those counts aren't added up again cell by cell, which would take hundreds of times as long as a solve.
- A second solver, in src/blame, has to agree that clues clash. Where a part is too tangled for that one, the report names all its clues, and is confirmed another way. The engine's part has to match the one that src/blame reads from the board. Then either simplifying it found the clash, which is proved, or a third sweep has to find no layout for a piece whose clues are the simplified ones. That sweep takes only its plan from the engine.
- Indexes and overflows are guarded, apart from arithmetic that's meant to wrap.

**Only tested:**
- The counts are exact, and a board gets a true contradiction report exactly when it's impossible. Small boards are compared with trying every layout, for every total, with honest and false clues. Larger boards' counts and reports are compared with plain versions that go cell by cell. All are in test/support/plain.tests.
- A clash that's quick to find is quick to report, and the part that's blamed is the one that clashes.
- Memory keeps within two bytes for each unit of `max_work` and 400 for each cell, with scents of up to 1,680 cells and boards of up to four million. So does an unfinished count, for the work that it has spent, and abandoning it frees that.
- A limit keeps within five nanoseconds a unit, on crowded boards and on large ones. On large boards of small parts, no call of 1,000,000 takes over a quarter of a second, and a dig or a total gets its odds within 2,000 of them.
- Of 1,000 crowded boards, each that's easy as drawn is answered within 1,000,000,000 units every way round.
- Each float is the one that its exact count gives, even for long shots.
- A `Tracker` agrees with `solve`, on boards of up to 30 by 16, after runs of digs that are wrong, changed or undone, after new totals, and after refreshes that give up at any stage.
- Calls of `advance` end with the answer or report that `solve` gives, with allowances of down to one unit, and with digs, new totals, refreshes and abandoning between them. Their lists are within those of `solve`, have what a plain version settles from one clue at a time, and lose no cell but those that an old total decided. They spend at most twice a solve's work, and keep it through digs elsewhere.
- In 80 of the benchmark's games, every float and the size of each list are as they were before the solver was tuned (test/whole_games.sh).
