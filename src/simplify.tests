import ./samples { parts_in }

fn simplified(drawing: Str) -> Simplified {
  var budget = Budget.unlimited(), simplifier = Simplifier.new(parts_in(drawing)[0])
  simplifier.run(edit budget)
}

test "a clue that's inside another is taken out of it, which can split the part" {
  found = simplified("# 1 2 .\n# . . .")
  expect found.empty.is_empty() and found.full.is_empty()
  expect found.parts.map(part => (part.needs, part.sizes)) == [([1], [2]), ([1], [2])]
}

test "two clues can settle cells that neither does alone" {
  found = simplified(". 1 3 .\n. . . .")
  expect found.empty == [0] and found.full == [2]
  expect found.parts.map(part => (part.needs, part.groups)) == [([1], [1])]
}

test "clues that only overlap are left as they are" {
  drawing = ". 1 2 .\n. . . ."
  expect simplified(drawing).parts == parts_in(drawing)
}

expect simplified(". . . .\n. 1 5 .\n. . . .") fails Impossible {}

fn crowded(seed: Int) -> Part { samples.tangle(seed, radius: 4, dug: 0.45) }

test "a second try is sometimes kept, and never leaves more than the first" {
  var kept = 0
  for seed in 0..10 {
    var first = Rewriter.new(crowded(seed), is_largest_first: false), budget = Budget.unlimited()
    var simplifier = Simplifier.new(first.part)
    first.run(edit budget)
    _ = simplifier.run(edit budget)
    expect simplifier.rewriter.links() <= first.links()
    kept += Int(simplifier.rewriter.is_largest_first)
  }

  expect 0 < kept < 10
}

test "simplifying in slices gives the same parts for the same work" {
  part = if each(false, true) { samples.tangle(each(0..5)) } else { crowded(each(0..10)) }
  var whole = Simplifier.new(part), budget = Budget.unlimited()
  var sliced = copy whole, found: Simplified? = none
  work = samples.in_slices(each(1, 100), (edit slice) => { found = sliced.run(edit slice) })
  expect found == whole.run(edit budget) and work == Budget.unlimited().work - budget.work
}

test "a piece with a changed clue or patch doesn't have the simplified clues" {
  var budget = Budget.unlimited(), simplifier = Simplifier.new(parts_in(". 1 2 .\n. . . .")[0])
  var piece = copy simplifier.run(edit budget).parts[0]
  expect simplifier.has_clues_of(piece)
  match each(0..3) {
    0 => piece.needs[0] += 1
    1 => piece.sizes[2] -= 1
    else => piece.groups.swap(0, 1)
  }

  expect not simplifier.has_clues_of(piece)
}
