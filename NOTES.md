# Notes

## Open questions
- Does a dig that turns up a truffle also give a clue? SPEC.md doesn't say, so a game may do either.
- How large is a board, and how quick is "quickly enough"? We aim for well under one 16 ms frame on
  30 by 16 cells with 99 truffles, and set no limit on size.
- What should happen when a board is too tangled to count? Exact counting takes exponential time at
  worst. We never estimate: `solve` and `refresh` take as long as they need, and `solve_within` and
  `refresh_within` give up at a limit that the caller chooses.
- Should `max_work` be a strict limit on time? It isn't: it leaves out reading the clues and counting
  the untouched ground, and a unit is slower with very wide counts. Charging for those would make
  large boards that are easy need far higher limits.
- How short should a contradiction report be? We put speed first, so with a wide scent it may name
  most of the board's clues. Finding the fewest could take a solve for each clue.
- Does a refresh need each chance as a fraction? We take the nearest float to be enough, so a
  `Tracker` gives only that. `solve` gives fractions too, and works each out when it's asked for.

## Rules that must always hold
1. A cell that's called safe has a truffle in no layout that fits the clues, and a certain find has
   one in every layout. No such cell is missed.
2. The odds are exact: every layout that fits is counted once, however many there are.
3. The per-cell counts add up to the number of layouts times the number of truffles.
4. Impossible clues get a contradiction report and no odds, and possible clues never get a report.
5. A contradiction report is true: the clues that it names can't all hold.
6. A `Tracker` gives the same answers and reports as `solve` does for its board, whatever came before.

## Other rules
- An offset that's listed twice in a scent counts once.
- A scent covers the dug cell itself only if it lists the offset (0, 0). The ready-made ones don't.
- A report covers the first contradiction that's found. A clue that's impossible by itself comes first,
  and is named alone. Clues that clash come next, and a wrong total last.
- If narrowing a clash down would cost too much, the report names every clue that's linked to it.
  Which clues are named never depends on the caller's limit.
- `solve_within` and `refresh_within` may give up on an impossible board before they have its report.
- `refresh_within` only counts the work that's redone, so it may succeed where `solve_within` gives up.
  After it gives up or reports a contradiction, the next refresh starts from nothing.
