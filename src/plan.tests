import ./samples { parts_in, tangle }

// Each join has to take the latest pieces that are left, and each patch has to be taken once.
fn expect_whole(joins: [Join], patch_count: Int) {
  var patches = List<Int>(), pieces = List<Int>()
  for at, join in joins {
    for piece in [max(join.left, join.right), min(join.left, join.right)] {
      if piece < patch_count { patches.push(piece) } else { expect pieces.pop() == piece }
    }

    pieces.push(patch_count + at)
  }

  expect pieces.size == 1 and patches.sorted() == List.filled_by(patch_count, patch => patch)
}

test "a chain takes each patch once" {
  var joins = List<Join>()
  patch_count = each(2..6)
  chain(patch_count, edit joins)
  expect_whole(joins, patch_count)
}

test "a row of clues suits a chain" { expect suits_chain(parts_in(". 1 ".repeat(50) + ".")[0]) }

test "a tangle gets a tree, which takes each patch once" {
  part = tangle(each(0..3))
  joins = samples.planned(part)
  expect not suits_chain(part)
  expect joins.count(join => min(join.left, join.right) >= part.patch_count()) > 1
  expect_whole(joins, part.patch_count())
}

test "a tree looks up the same spreads that an order works out" {
  part = tangle(0)
  sizes = part.clue_sizes()
  arms = Arms.of(part, sizes, List.filled_by(part.patch_count(), at => at))
  tree = Tree.of(part, sizes, arms, 0)
  for clue, size in sizes {
    for inside in 0..=size {
      edge = Edge { clue: u32(clue), inside: u32(inside) }
      expect tree.spread(edge) == spread(part.needs[clue], size, inside)
    }
  }
}

test "planning in slices gives the same plan for the same work" {
  part = tangle(each(0..3))
  var whole = Planner.new(part), sliced = Planner.new(part), budget = Budget.unlimited()
  var joins = List<Join>()
  work = samples.in_slices(each(1, 1000), (edit slice) => { joins = sliced.run(part, edit slice) })
  expect joins == whole.run(part, edit budget) and work == Budget.unlimited().work - budget.work
}
