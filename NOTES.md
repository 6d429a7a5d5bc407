# Notes

## Open questions
None.

## Rules that must always hold
1. A cell that's called safe has a truffle in no layout that fits the clues, and a certain find has
   one in every layout. That goes for an unfinished answer too. A finished one misses no such cell.
2. The odds are exact: every layout that fits is counted once, however many there are. Nothing is
   estimated, and an unfinished answer has no chances.
3. The per-cell counts add up to the number of layouts times the number of truffles.
4. Impossible clues get a contradiction report and no odds, and possible clues never get a report.
   A report is true: the clues that it names can't all hold. A clash is confirmed before it's reported.
5. A `Tracker` gives the same answers and reports as `solve` does for its board, however the work was
   sliced, whatever was dug, undone or abandoned before, and whatever totals it had.
6. Calling `advance` again and again, with any allowance above zero, always ends.
7. Changing the total changes no square, nor the board's size or scent. Setting the total that a
   tracker already has changes no later outcome.
8. A tracker keeps nothing of a count in which clues clashed, apart from the report.
9. A solve, refresh or call keeps within two bytes for each unit of work and 400 for each cell, and a
   unit takes no more than the time that README.md gives.

## Other rules
- We aim for a refresh in well under one 16 ms frame on 30 by 16 cells with 99 truffles.
- An offset that's listed twice in a scent counts once. A scent covers the dug cell itself only if it
  lists the offset (0, 0), which the ready-made ones don't.
- A report covers the first contradiction that's found. A clue that's impossible by itself comes first,
  and is named alone. Clues that clash come next, and a wrong total last.
- If narrowing a clash down would cost too much, the report names every clue that's linked to it.
  Which clues are named never depends on the caller's limit.
- Tracing and confirming a clash count toward a limit, and both lists are empty meanwhile.
- Once `advance` has given a report, it gives it again at no cost until the board changes.
- `refresh_within` only counts the work that's redone, so it may succeed where `solve_within` gives up.
- A count's `work` adds up from the last finished answer or report. It includes refreshes that gave up,
  and carries on through a new total. Abandoning the count, or changing or undoing a dig, sets it back
  to zero.
- A dig touches a part if it changes any clue that's linked to the part's cells, or adds one. That part
  is then counted again, even if the total has decided most of its cells.
- The weighing starts again if a dig changes the ground, the truffles that are left to share, or a part
  whose total varies. If a dig makes the board impossible, the whole count may start again once it
  notices, so that its report is the one that `solve` gives.
- A report about the total loses none of the work on the parts, whether a dig or a new total comes next.
- A cell that the total decided in the last weighing to give an answer is listed whenever the tracker
  has that total. If it was in a part, it's also listed for a lower total, if that answer let all the
  parts have their fewest truffles, and for a higher one, if it let them all have their most.
- The demo prints errors as plain text, but escapes any control character that it repeats from a drawing.
