import ./budget { OverBudget }
import ./scent { Scent }
import ./samples

fn grid_of(drawing: Str) -> Grid { Grid.of(Board.parse(drawing, 0, Scent.square(1))) }

fn Grid.first_row(self) -> List<u32> {
  @chances.group_of[@chances.frame.origin..][..@chances.frame.width]
}

// Gathers and keeps every loose part. A part's owner is its number of clues.
fn Grid.gather_all(edit self) -> List<Part> {
  var part = Part {}, found = List<Part>(), budget = Budget.unlimited()
  while @gather(edit part, edit budget) {
    @keep(part.groups, u32(part.needs.size))
    found.push(part)
  }

  found
}

test "one settled cell leads to the next" {
  grid = grid_of(". 1 . 1 . 0 # . *")
  expect grid.first_row() == [safe, 0, certain, 0, safe, 0, 0, ground, chances.dug_truffle]
  expect grid.chances.found == 2 and grid.chances.sizes[ground] == 1
}

test "a scent that's too wide for bytes is read cell by cell" {
  clue = each(1, 150, 299)
  grid = Grid.of(
    Board.parse("{clue} *" + " .".repeat(298), 0, Scent.of(List.filled_by(300, dx => scent.Offset {
      dx: i32(dx),
      dy: 0,
    })))
  )
  expect grid.chances.found == max(1, 299 * Int(clue == 299)) and grid.chances.sizes[ground] == 0
}

test "a clue that can't be met is impossible" {
  expect grid_of(each(". 3 .", "* 0 .", "# 1 #", "0 . 1 . 0")) fails Impossible {}
}

test "cells that the same clues smell form a patch" {
  var grid = grid_of(". 1 2 .\n. . . .")
  [part] = grid.gather_all() else panic("there's one part")
  expect part.needs.sorted() == [1, 2] and part.sizes == [2, 2, 2] and part.clue_sizes() == [4, 4]
}

test "a dig drops only the parts that it touches" {
  var grid = grid_of(". 1 . . . . 1 . 1 .")
  expect grid.gather_all().size == 2 and grid.chances.sizes[ground] == 2
  grid.dig(Cell { x: 3, y: 0 }, :empty(none))
  expect grid.next_dropped() is none and grid.gather_all().is_empty()
  grid.dig(Cell { x: 4, y: 0 }, :empty(1))
  expect grid.next_dropped() == 2 and grid.next_dropped() is none
  expect grid.first_row()[5..] == [certain, 0, safe, 0, certain] and grid.chances.found == 2
  expect grid.dig(Cell { x: 7, y: 0 }, :truffle(none)) fails Impossible {}
}

test "a new clue joins the parts that it smells" {
  var grid = grid_of(". 1 . . . 1 .")
  expect grid.gather_all().size == 2
  grid.dig(Cell { x: 3, y: 0 }, :empty(1))
  expect grid.gather_all().map(part => part.needs) == [[1, 1, 1]] and grid.dropped == [1, 1]
}

test "settling one group of a part can settle the rest" {
  var grid = grid_of(". 1 . 1 . .")
  [part] = grid.gather_all() else panic("there's one part")
  middle = grid.first_row()[2]
  grid.keep(part.groups.filter(group => group != middle), 2)
  grid.settle_group(middle, true)
  grid.chances.settle_ground(safe)
  expect grid.gather_all().is_empty() and grid.next_dropped() == 2
  expect grid.first_row() == [safe, 0, certain, 0, safe, safe] and grid.chances.sizes[ground] == 0
}

test "gathering in slices gives the same part for the same work" {
  var whole = grid_of(". . . . .\n. 2 . 3 .\n. . 1 . .\n. 2 . 2 .\n. . . . .")
  var sliced = copy whole, part = Part {}, expected = Part {}, budget = Budget.unlimited()
  work =
    samples.in_slices(each(1, 100), (edit slice) => { _ = sliced.gather(edit part, edit slice) })
  expect whole.gather(edit expected, edit budget) and part == expected
  expect work == Budget.unlimited().work - budget.work
}

test "a half-gathered part is dropped just if a dig touches it" {
  var grid = grid_of(". . . 1 . 1 . 1 .\n# # # # # # # . #"), part = Part {}
  var short = Budget.sliced(1), budget = Budget.unlimited()
  expect grid.gather(edit part, edit short) fails OverBudget {}

  // The part has 6 links, and that paid for 2. The last dig settles all but one.
  (x, links) = each((0, 4), (8, 6), (2, 1))
  grid.dig(Cell { x, y: 0 }, :empty(none))
  expect grid.gather(edit part, edit budget)
  expect budget.work == Budget.unlimited().work - 24 * links
}
