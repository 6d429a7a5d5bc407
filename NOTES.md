# Notes

## Open questions
None.

## Rules that must always hold
1. A cell that's called safe has a truffle in no layout that fits the clues, and a certain find has
   one in every layout. That goes for an unfinished answer too. A finished one misses no such cell.
2. The odds are exact: every layout that fits is counted once, however many there are. Nothing is
   estimated, and an unfinished answer has no chances.
3. The per-cell counts add up to the number of layouts times the number of truffles.
4. Impossible clues get a contradiction report and no odds, and possible clues never get a report.
5. A contradiction report is true: the clues that it names can't all hold. A clash is confirmed before
   it's reported.
6. A `Tracker` gives the same answers and reports as `solve` does for its board, however the work was
   sliced, whatever was dug, undone or abandoned before, and whatever totals it had.
7. Calling `advance` again and again, with any allowance above zero, always ends.
8. Changing the total changes no square, nor the board's size or scent.
9. Setting the total that a tracker already has changes no later outcome.
10. A tracker keeps nothing of a count in which clues clashed, apart from the report.
11. A solve, refresh or call keeps within two bytes for each unit of work and 400 for each cell, and a
    unit takes no more than the time that README.md gives.

## Other rules
- A dig that turns up a truffle may give a clue or not.
- A board's size has no limit. We aim for a refresh in well under one 16 ms frame on 30 by 16 cells
  with 99 truffles.
- An offset that's listed twice in a scent counts once.
- A scent covers the dug cell itself only if it lists the offset (0, 0). The ready-made ones don't.
- A report covers the first contradiction that's found. A clue that's impossible by itself comes first,
  and is named alone. Clues that clash come next, and a wrong total last.
- If narrowing a clash down would cost too much, the report names every clue that's linked to it.
  Which clues are named never depends on the caller's limit.
- `solve_within` and `refresh_within` may give up on an impossible board before they have its report.
  Confirming a report counts toward their limit.
- `refresh_within` only counts the work that's redone, so it may succeed where `solve_within` gives up.
  After it gives up, the next refresh starts from nothing, even if only the total had changed. But once
  `advance` has been called, a refresh carries on its count, and one that gives up loses none of it.
  That lasts until the count is abandoned, even if a dig is changed or undone.
- A report about the total loses none of the work on the parts, whether a dig or a new total comes next.
- A count's work adds up from the last finished answer or report. It includes refreshes that gave up,
  and carries on through a new total. Abandoning the count, or changing or undoing a dig, sets it back
  to zero.
- A cell that the total decided in the last weighing to give an answer is listed whenever the tracker
  has that total. If it was in a part, it's also listed for a lower total, if that answer let all the
  parts have their fewest truffles, and for a higher one, if it let them all have their most.
- A dig touches a part if it changes any clue that's linked to the part's cells, or adds one.
- The bound of twice a solve's work is for a count with no dig in it. If a dig makes the board
  impossible, the count may start again once it notices, so that its report is the one that `solve` gives.
- If a quick part clashes, the report still waits for the parts that `solve` would count before it.
- While a clash is being traced or confirmed for its report, both lists are empty.
- Once `advance` has given a report, it gives it again at no cost until the board changes.
- The demo prints errors as plain text, but escapes any control character that it repeats from a drawing.
