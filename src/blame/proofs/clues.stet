// Why a report that names a broken clue, and all the clues that led to it, is true.
part of clues

spec fn truffles_in(layout: [Bool], cells: [Int]) -> Int {
  cells.count(cell => has_truffle(layout, cell))
}

spec fn stands_for(board: Board, nose: Cell, need: Int, covered: [Int]) -> Bool {
  every layout: List<Bool> {
    if suits_digs(layout, board) and meets_clue(layout, board, nose) {
      truffles_in(layout, covered) == need
    }
  }
}

spec fn Clues.are_those_of(self, board: Board) -> Bool {
  every at, clue in @list {
    stands_for(board, clue.cell, @first_need(at), @cells_of.row_or_empty(at))
  }
}

spec fn Clues.are_in_cells_of(self, other: Clues) -> Bool {
  @list.size == other.list.size and every at, clue in @list { clue.cell == other.list[at].cell }
}

spec fn Clues.first_need(self, clue: Int) -> Int { @first_needs.get(clue) else 0 }

spec fn Clues.status(self, cell: Int) -> Status { @statuses.get(cell) else :open }

spec fn Clues.open_in(self, cells: [Int]) -> Int {
  cells.count(cell => @status(cell) is not :settled(_, _))
}

spec fn Clues.full_in(self, cells: [Int]) -> Int {
  cells.count(cell => @status(cell) is :settled(true, _))
}

spec fn Clues.need_of(self, clue: Int) -> Int {
  @first_need(clue) - @full_in(@cells_of.row_or_empty(clue))
}

spec fn Clues.is_met_by(self, layout: [Bool], clue: Int) -> Bool {
  truffles_in(layout, @cells_of.row_or_empty(clue)) == @first_need(clue)
}

spec fn Clues.are_met_by(self, layout: [Bool], blamed: [Int]) -> Bool {
  every clue in blamed { @is_met_by(layout, clue) }
}

spec fn Clues.has_reasons(self, blamed: Set<Int>, cells: [Int]) -> Bool {
  every cell in cells {
    if @status(cell) is :settled(_, reason) { blamed.has(reason) }
  }
}

spec fn Clues.has_all_reasons(self, blamed: [Int]) -> Bool {
  every clue in blamed {
    every cell in @cells_of.row_or_empty(clue) {
      if @status(cell) is :settled(_, reason) { blamed.has(reason) }
    }
  }
}

spec fn Clues.settles_like(self, layout: [Bool], blamed: [Int]) -> Bool {
  every cell, status in @statuses {
    if status is :settled(is_full, reason) and blamed.has(reason) {
      has_truffle(layout, cell) == is_full
    }
  }
}

// Says that each cell follows from the clue that settled it, along with that clue's reasons.
spec fn Clues.is_sound(self) -> Bool {
  every layout: List<Bool> {
    every blamed: List<Int> {
      if @has_all_reasons(blamed) and @are_met_by(layout, blamed) { @settles_like(layout, blamed) }
    }
  }
}

spec fn Clues.is_named_in(self, cells: [Cell], clue: Int) -> Bool {
  @list.get(clue) is some(named) and cells.has(named.cell)
}

spec fn Clues.bear_out(self, report: Contradiction) -> Bool {
  report is :clues(cells) and every layout: List<Bool> {
    any clue in 0..@list.size { @is_named_in(cells, clue) and not @is_met_by(layout, clue) }
  }
}

spec fn Clues.settles_only(self, before: Clues, clue: Int, is_full: Bool) -> Bool {
  @cells_of == before.cells_of
    and @first_needs == before.first_needs
    and @statuses.size == before.statuses.size
    and every cell, status in @statuses {
      status == before.statuses[cell]
        or (before.statuses[cell] is :open
          and status is :settled(full, reason)
          and full == is_full
          and reason == clue
          and @cells_of.row_or_empty(clue).has(cell))
    }
}

spec fn Clues.is_bounded_in(self, layout: [Bool], cells: [Int]) -> Bool {
  (need, open) = (truffles_in(layout, cells) - @full_in(cells), @open_in(cells))
  0 <= need <= open and every cell in cells {
    @status(cell) is :settled(_, _)
      or 0 < need < open
      or (open > 0 and has_truffle(layout, cell) == (need > 0))
  }
}

proof fn bounds_need(clues: Clues, layout: [Bool], blamed: [Int], clue: Int) {
  require clues.settles_like(layout, blamed), clues.has_all_reasons(blamed), blamed.has(clue)
  claim clues.is_bounded_in(layout, clues.cells_of.row_or_empty(clue))
}

proof fn stays_sound(before: Clues, after: Clues, clue: Int, is_full: Bool) {
  require before.is_sound(),
    after.settles_only(before, clue, is_full),
    is_full == (before.need_of(clue) > 0)
  require before.need_of(clue) == 0
    or before.need_of(clue) == before.open_in(before.cells_of.row_or_empty(clue))
  claim after.is_sound()

  prove every layout: List<Bool> {
    every blamed: List<Int> {
      if after.has_all_reasons(blamed) and after.are_met_by(layout, blamed) {
        after.settles_like(layout, blamed)
      }
    }
  } by {
    prove before.has_all_reasons(blamed) and before.are_met_by(layout, blamed)
  }
}
