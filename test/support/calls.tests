// Calls `advance` as a game would, and checks each answer against the one before.
import truffles { Cell, Chances, Known, Tracker }

// `most_spent` is the most work of any one call.
pub data Calls {
  count: Int = 0,
  most_spent: Int = 0,
  known: Known = Known { safe_cells: [], certain_finds: [], work: 0 },
}

// The lists are only held to each other if the board is possible, so those checks wait for the end.
pub fn Calls.finish(edit self, edit tracker: Tracker, allowance: Size) -> Chances {
  var has_lost_cells = false
  loop {
    @count += 1
    match tracker.advance(allowance) {
      :finished(chances) => {
        expect not has_lost_cells and @are_among(chances.safe_cells(), chances.certain_finds())
        return chances
      }
      :unfinished(known) => {
        if not @are_among(known.safe_cells, known.certain_finds) { has_lost_cells = true }
        expect known.work >= @known.work + allowance
        if @count > 1 { @most_spent = max(@most_spent, known.work - @known.work) }
        @known = known
      }
    }
  }
}

fn Calls.are_among(self, safe: [Cell], certain: [Cell]) -> Bool {
  is_within(@known.safe_cells, safe) and is_within(@known.certain_finds, certain)
}

// Both lists have to be in the same order.
pub fn is_within(some_cells: [Cell], all: [Cell]) -> Bool {
  var found = 0
  for cell in all { found += Int(some_cells.get(found) == cell) }
  found == some_cells.size
}
