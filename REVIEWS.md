# Reviews

## 2027-01-08, at 2ecfdaa
I found one bug, which is about time. I found no wrong count, chance, list or report.

### What I tried
- About 110,000 random games of up to 11 by 5, with `solve` compared with a separate exact model: counts, fractions, floats, lists, and the truth of each report. Scents included empty, lopsided and very wide ones, and ones that smell their own cell.
- In those and 59,000 games of up to 30 by 16, a `Tracker` compared with `solve`. They mixed new totals, false and undone digs, abandoning, tight limits and allowances from zero up, often with totals that decide cells.
- On the tangle, every total from 70 to 112, and 0 and 2^56. None took over 53 calls.
- Empty boards, the largest clues and offsets, scents of up to 10,200 cells, and odd drawings through the demo.
- Times on boards of up to a million cells, changing only the total or one dig.

### Bug: one honest dig, or a total that's one higher, turns a 5 ms refresh into over 25 minutes
**Input.** Take a board of 400 by 400, with 32,000 truffles and `Scent.square(1)`. Start with r = 1. To draw a cell, set r = r * 48271 % 2147483647 and i = r % 160000, and take (i % 400, i / 400). The first 32,000 distinct cells hold the truffles. Go on drawing, and dig each cell that has no truffle and isn't dug yet, with its true clue. The first digs are a 0 at (20, 111), a 4 at (146, 56) and a 1 at (296, 225). Dig 21,136 is a 0 at (355, 132).

| Board | What the program did |
|-|-|
| 21,135 digs | A refresh after the last dig took 5 ms, a new tracker 0.1 s, and `solve` 10 s. |
| 21,136 digs | **The refresh hadn't ended after 25 minutes,** when I stopped it. 10,000 calls of `advance(1_000_000)` didn't finish. Nor did a new tracker or `solve`, in a minute each. |
| 21,137 digs | 6 calls of `advance(1_000_000)` finished, in 8 ms. |
| 20,000 digs, total 31,095 | After a refresh with a total of 31,000, this refresh took 5 ms. |
| 20,000 digs, total 31,096 | **A new tracker's refresh hadn't ended after 25 minutes.** After `set_total`, 10,000 calls didn't finish. |
| 20,000 digs, total 17,927, which is the fewest | After `set_total`, the refresh took **7 minutes.** |

**The right answer** is the chances, in about the time that the boards on either side take, or at worst in seconds. SPEC.md asks for odds quickly enough to refresh after every dig. README.md does warn that thousands of parts are slow to combine exactly. But here all but 2 of digs 16,001 to 22,000 finished within 400 calls, with a median of 6 ms, and so did all but 7 of the totals from 31,000 to 33,000. So a game that runs smoothly stops without warning, and one that uses a limit gets no odds for that move.

Random honest games on 200 by 200 and 300 by 300 had spikes of over 300 calls too. At the fewest total, 200 by 200 took about 2 s. On 100 by 100, no total that I tried took over 15 ms.

### For the owner to decide
These are gaps that README.md, NOTES.md or an earlier closing note names. I tried each one.
1. **Should undoing a dig change what a refresh keeps?** On the tangle with 84 truffles, after one `advance(1_000_000)`, the second `refresh_within(70_000_000)` finishes. But dig (0, 0) with no clue, call `advance` and undo the dig, and four such refreshes all give up, as if `advance` had never been called. README.md and NOTES.md only say "unless" or "once `advance` has been called".
2. **Should a refresh that gives up drop the parts when only the total changed?** Refresh the tangle with 84, set the total to 90, and let `refresh_within(1_000_000)` give up. The ticket's `refresh_within(70_000_000)` then gives up too. The ticket says that refreshes keep the work on the parts.
3. **Should digging a listed safe cell take the odds away for 70 frames?** On the finished tangle with 73 truffles, digging (0, 0) with no clue changes no chance, but the next answer takes 73 calls.
4. **Marks do flicker near the end of a slider.** Going from 73 to 84 on the tangle, 160 safe cells fall to 20 and 16 certain finds to 2. The ticket asked for them to carry over, but those that go aren't safe or certain with 84, so I'd leave this as it is.
5. **Is it all right that some large boards get no odds?** With 30,000 scattered digs among a million cells, `refresh_within(1_000_000_000)` gives up.
6. **Should a board's size have a limit?** That matters if sizes come from outside. `Board.new` panics on 2^40 by 2^40, and on 0 by 2^40, `solve_within` with a limit of 0 was still running after 5 s.

## 2027-01-08, a second review, at a5f53f2
I found three bugs, all about memory or time. I found no wrong count, chance, list or report, and no panic.

### What I tried
- 44,000 boards of up to 1,000 cells against a separate exact model, most with six totals each: counts, fractions, floats, lists and reports, from `solve`, `advance` and copied trackers. They had long strips, repeating patterns with many ties, 3% to 97% truffles, false clues, scents of whole rows, columns or diagonals, and scents of about 32, 64, 128 and 255 cells.
- 2,400 crowded boards, honest or with a false clue, each mirrored or turned in up to four ways. About 2,000 finished at least one way. The ways that finished always agreed, but their times could be far apart.
- 24,000 crowded boards with seven more honest digs and then a false one. A tracker never gave up where `solve_within` didn't.
- Digs along a row, a diagonal, the border or a lattice, and the time and peak memory under a limit, on up to nine million cells.

### Bug 1: a board of 12 by 12 uses over 12 GB, though upside down it takes a millisecond
**Input.** Give this to `Board.parse`, with 43 truffles and `Scent.square(5)`. Every clue is honest.

```
 .  .  .  . 13  .  . 18  .  .  .  .
 .  . 13 16 18  .  .  .  .  .  . 15
 .  .  .  .  .  . 28  .  .  . 20  .
 . 17  . 23  .  . 31 30  . 23  .  .
16  . 22  . 30  .  .  . 30  .  .  .
17  . 24 28  .  .  .  . 32  .  .  .
 .  . 26  .  .  . 33  .  .  . 22  .
 . 21  .  .  .  .  . 29  .  .  . 17
16  .  .  . 28  . 28 27 26  .  .  .
 . 21 22  .  .  .  . 24  .  .  .  .
 . 19  .  . 25 25  . 21  . 15  . 10
 .  .  .  .  .  .  .  .  . 14  . 10
```

| Board | What `solve` did |
|-|-|
| Rows in reverse order | It answered in 1 ms. One `advance(1_000_000)` finishes too. |
| Each row mirrored | It answered in 14 ms. |
| Both, which is a half turn | It answered in **36 s.** |
| As drawn | **It passed 12 GB after 53 s with no answer,** and I stopped it. `solve_within` and `refresh_within` give up with a limit of 3,000,000,000, and 3,000 calls of `advance(1_000_000)` don't finish. |

**The right answer** is 1,396 layouts, 33 safe cells and 18 certain finds, in seconds at worst. The scent is symmetric, so these are all the same puzzle. README.md warns that a wide scent with scattered digs can be slow, but the program itself shows that this board is easy, and SPEC.md asks for odds after every dig.

It isn't the only one. Of the 2,400 boards, at least 13 took over a hundred times the work one way round, with scents of 24, 48 and 120 cells. Ten of those had a false clue. Each was reported in under 10 ms one way, and eight got no report within 3,000,000,000 another way, though README.md says that a clash that's quick to find is quick to report.

### Bug 2: on a large board, a limit doesn't hold down the memory
**Input.** Draw truffles and honest digs as in the first review's bug, with `Scent.square(1)`, but on n by n with a fifth of the cells buried: i = r % (n * n), and the cell is (i % n, i / n). For n = 1,000, the first digs are a 0 at (364, 799) and a 2 at (426, 379), and dig 70,000 is a 0 at (431, 492). Each row starts from nothing.

| n | Digs | Call | README.md allows | What the program did |
|-|-|-|-|-|
| 1,000 | 70,000 | `refresh_within(50_000_000)` | 500 MB | It gave up, with a peak of about 60 MB. |
| 1,000 | 70,000 | `refresh_within(100_000_000)`, or `solve_within` | 600 MB | It gave up, with a peak of **1 GB.** |
| 1,000 | 70,000 | 100 calls of `advance(1_000_000)` | 604 MB | The peak was **1 GB,** and one call took **1 s.** |
| 2,000 | 400,000 | `refresh_within(1_000_000_000)` | 3.6 GB | **It passed 12 GB** after 22 s, and I stopped it. |

**The right answer** is to give up, or to pause, within two bytes for each unit of work and 400 for each cell, as README.md says. A limit is its advice for just this kind of board, and a caller who picks one to fit the machine can run out of memory. It does say that counting the untouched ground isn't charged for, but puts that at 0.1 s for nine million cells.

### Bug 3: a limit can take about five times as long as README.md says
**Input.** Give bug 1's board a half turn, and call `solve_within(board, 1_000_000_000)`.

**The right answer** is to answer or give up in about 4 s, since README.md puts a unit at up to about four nanoseconds, short of huge scents. **The program** gave up after 19 to 24 s in four runs, with nothing else running. On the board as drawn, three times that limit takes under 3 s.

### For the owner to decide
These are gaps that README.md or NOTES.md names, and that the first review doesn't list. I tried each one.
1. **Should a plainly impossible total wait for a tangle?** Clashing clues are reported before a wrong total. So bug 1's board, which has 144 cells, gets no report within 1,000,000,000 for a total of 200, or of 0. A designer who mistypes the total only hears that the board is too tangled.
2. **Should a quick clash wait for a tangle elsewhere?** On the ticket's tangle, make the last row `1 . . 3 . . 1` and then `#` to its end. The first `advance(1_000_000)` reports those three clues. With the rows in reverse order that takes 74 calls, and `solve_within(board, 10_000_000)` gives up.
