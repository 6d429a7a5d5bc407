# Notes

## Open questions
- Is weighing work on a part? Once every part is counted, the last stage weighs them against each
  other and the ground, and on a tangled board that took 53 of 128 calls. It depends on the whole
  board, so we take it not to be. A dig keeps it unless it changes the ground, the truffles that are
  left to share, or a part whose total varies. Then the weighing starts again, as it does in a refresh.
- Does a listed cell stay listed when the count is abandoned? The call after that is to be the same as
  a first call, so we take it that abandoning forgets the lists too.

## Rules that must always hold
1. A cell that's called safe has a truffle in no layout that fits the clues, and a certain find has
   one in every layout. That goes for an unfinished answer too. A finished one misses no such cell.
2. The odds are exact: every layout that fits is counted once, however many there are. Nothing is
   estimated, and an unfinished answer has no chances.
3. The per-cell counts add up to the number of layouts times the number of truffles.
4. Impossible clues get a contradiction report and no odds, and possible clues never get a report.
5. A contradiction report is true: the clues that it names can't all hold. A clash is confirmed before
   it's reported.
6. A `Tracker` gives the same answers and reports as `solve` does for its board, however the work was
   sliced, and whatever was dug, undone or abandoned before.
7. Calling `advance` again and again, with any allowance above zero, always ends.

## Other rules
- A dig that turns up a truffle may give a clue or not.
- A board's size has no limit. We aim for a refresh in well under one 16 ms frame on 30 by 16 cells
  with 99 truffles.
- An offset that's listed twice in a scent counts once.
- A scent covers the dug cell itself only if it lists the offset (0, 0). The ready-made ones don't.
- A report covers the first contradiction that's found. A clue that's impossible by itself comes first,
  and is named alone. Clues that clash come next, and a wrong total last.
- If narrowing a clash down would cost too much, the report names every clue that's linked to it.
  Which clues are named never depends on the caller's limit.
- `solve_within` and `refresh_within` may give up on an impossible board before they have its report.
  Confirming a report counts toward their limit.
- `refresh_within` only counts the work that's redone, so it may succeed where `solve_within` gives up.
  After it gives up or reports a contradiction, the next refresh starts from nothing. But once
  `advance` has been called, a refresh carries on its count, and one that gives up loses none of it.
- A count's work adds up from the last finished answer. It includes refreshes that gave up. Abandoning
  the count, or changing or undoing a dig, sets it back to zero.
- A dig touches a part if it changes any clue that's linked to the part's cells, or adds one.
- The bound of twice a solve's work is for a count with no dig in it. If a dig makes the board
  impossible, the count may start again once it notices, so that its report is the one that `solve` gives.
- If a quick part clashes, the report still waits for the parts that `solve` would count before it.
- While a clash is being traced or confirmed for its report, both lists are empty.
- Once `advance` has given a report, it gives it again at no cost until the board changes.
