# Reviews

## 2027-01-08, at 2ecfdaa
I found one bug, which is about time. I found no wrong count, chance, list or report.

### What I tried
- About 110,000 random games of up to 11 by 5, with `solve` compared with a separate exact model: counts, fractions, floats, lists, and the truth of each report. Scents included empty, lopsided and very wide ones, and ones that smell their own cell.
- In those and 59,000 games of up to 30 by 16, a `Tracker` compared with `solve`. They mixed new totals, false and undone digs, abandoning, tight limits and allowances from zero up, often with totals that decide cells.
- On the tangle, every total from 70 to 112, and 0 and 2^56. None took over 53 calls.
- Empty boards, the largest clues and offsets, scents of up to 10,200 cells, and odd drawings through the demo.
- Times on boards of up to a million cells, changing only the total or one dig.

### Bug: one honest dig, or a total that's one higher, turns a 5 ms refresh into over 25 minutes
**Input.** Take a board of 400 by 400, with 32,000 truffles and `Scent.square(1)`. Start with r = 1. To draw a cell, set r = r * 48271 % 2147483647 and i = r % 160000, and take (i % 400, i / 400). The first 32,000 distinct cells hold the truffles. Go on drawing, and dig each cell that has no truffle and isn't dug yet, with its true clue. The first digs are a 0 at (20, 111), a 4 at (146, 56) and a 1 at (296, 225). Dig 21,136 is a 0 at (355, 132).

| Board | What the program did |
|-|-|
| 21,135 digs | A refresh after the last dig took 5 ms, a new tracker 0.1 s, and `solve` 10 s. |
| 21,136 digs | **The refresh hadn't ended after 25 minutes,** when I stopped it. 10,000 calls of `advance(1_000_000)` didn't finish. Nor did a new tracker or `solve`, in a minute each. |
| 21,137 digs | 6 calls of `advance(1_000_000)` finished, in 8 ms. |
| 20,000 digs, total 31,095 | After a refresh with a total of 31,000, this refresh took 5 ms. |
| 20,000 digs, total 31,096 | **A new tracker's refresh hadn't ended after 25 minutes.** After `set_total`, 10,000 calls didn't finish. |
| 20,000 digs, total 17,927, which is the fewest | After `set_total`, the refresh took **7 minutes.** |

**The right answer** is the chances, in about the time that the boards on either side take, or at worst in seconds. SPEC.md asks for odds quickly enough to refresh after every dig. README.md does warn that thousands of parts are slow to combine exactly. But here all but 2 of digs 16,001 to 22,000 finished within 400 calls, with a median of 6 ms, and so did all but 7 of the totals from 31,000 to 33,000. So a game that runs smoothly stops without warning, and one that uses a limit gets no odds for that move.

Random honest games on 200 by 200 and 300 by 300 had spikes of over 300 calls too. At the fewest total, 200 by 200 took about 2 s. On 100 by 100, no total that I tried took over 15 ms.

### For the owner to decide
These are gaps that README.md, NOTES.md or an earlier closing note names. I tried each one.
1. **Should undoing a dig change what a refresh keeps?** On the tangle with 84 truffles, after one `advance(1_000_000)`, the second `refresh_within(70_000_000)` finishes. But dig (0, 0) with no clue, call `advance` and undo the dig, and four such refreshes all give up, as if `advance` had never been called. README.md and NOTES.md only say "unless" or "once `advance` has been called".
2. **Should a refresh that gives up drop the parts when only the total changed?** Refresh the tangle with 84, set the total to 90, and let `refresh_within(1_000_000)` give up. The ticket's `refresh_within(70_000_000)` then gives up too. The ticket says that refreshes keep the work on the parts.
3. **Should digging a listed safe cell take the odds away for 70 frames?** On the finished tangle with 73 truffles, digging (0, 0) with no clue changes no chance, but the next answer takes 73 calls.
4. **Marks do flicker near the end of a slider.** Going from 73 to 84 on the tangle, 160 safe cells fall to 20 and 16 certain finds to 2. The ticket asked for them to carry over, but those that go aren't safe or certain with 84, so I'd leave this as it is.
5. **Is it all right that some large boards get no odds?** With 30,000 scattered digs among a million cells, `refresh_within(1_000_000_000)` gives up.
6. **Should a board's size have a limit?** That matters if sizes come from outside. `Board.new` panics on 2^40 by 2^40, and on 0 by 2^40, `solve_within` with a limit of 0 was still running after 5 s.
