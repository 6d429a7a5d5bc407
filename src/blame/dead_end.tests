import ../budget { OverBudget }
import ../samples { parts_in }

fn in_order(part: Part) -> List<Int>? {
  var trail = Trail.new(part, List.filled_by(part.patch_count(), patch => patch))
  var budget = Budget.unlimited()
  trail.run(part, edit budget)
}

fn find(part: Part, edit budget: Budget) -> Finding {
  var search = Search.new(part)
  search.run(part, edit budget)
}

expect in_order(parts_in(". 1 3 .\n. . . .")[0]) is none

test "clues that only clash together are a dead end" {
  expect in_order(parts_in(". . . .\n. 1 5 .\n. . . .")[0]) == [0, 1]
}

test "a frontier can take several words" {
  var star = samples.star(80)
  expect frontier.steps(star, List.filled_by(81, patch => patch))[0].masks.size == 3
  expect in_order(star) is none
  (star.needs[0], star.needs[79]) = (2, 0)
  expect in_order(star) is not none
}

test "a part that's too tangled to narrow down is given up on, but not for want of budget" {
  var ring = Part { needs: [900, 900, 900, 1] }
  for row in [[0, 1], [1, 2], [0, 2], [2, 3]] { ring.add_patch(0, 1000, row) }
  limit = work_per_patch * ring.patch_count()
  var enough = Budget.limited(limit), short = Budget.limited(limit - 1)
  expect find(ring, edit enough) == :too_tangled and enough.work == 0
  expect find(ring, edit short) fails OverBudget {}
}

test "a search in slices names the same clues for the same work" {
  var part = samples.tangle(each(0..3))
  part.needs[each(0, 5)] += each(1, 4)
  var search = Search.new(part), found: Finding? = none, budget = Budget.unlimited()
  work = samples.in_slices(each(1, 1000), (edit slice) => { found = search.run(part, edit slice) })
  expect found == find(part, edit budget) and work == Budget.unlimited().work - budget.work
}
