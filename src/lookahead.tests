import ./samples { parts_in }

test "a state is dead if one clue needs more than the other leaves room for" {
  // The clues need 1 and 2. The first patch is only the first clue's, and they share the second.
  var part = copy parts_in(". 1 2 .\n. . . .")[0]
  part.sizes[2] = each(1, 2)
  var joins = List<Join>(), packing = Packing.new(), lookahead = Lookahead.new()
  plan.chain(3, edit joins)
  packing.pack(part, joins)
  var is_live: List<Bool> = [true, true], budget = Budget.unlimited()
  lookahead.mark(part, joins, packing, 0, [0, 1], edit is_live, edit budget)
  expect is_live == [true, part.sizes[2] == 2]
}
