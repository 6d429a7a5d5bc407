// Why one addition and one subtraction can test all of a word's fields at once.
part of packing

spec fn Masks.enforces(self, limits: [Limit]) -> Bool {
  @stays_in(bits_of(limits)) and every sum: u64 {
    if is_sum_of_two(sum, limits) {
      @carries_stay_in(bits_of(limits), sum)
        and @allows(sum) == every limit in limits { limit.is_met_by(sum) }
    }
  }
}

spec fn Masks.stays_in(self, used: u64) -> Bool { (@guards | @lifts | ~@ceilings) & ~used == 0 }

// A lift can carry out of a field that's over its ceiling, but then the sum is refused anyway.
spec fn Masks.carries_stay_in(self, used: u64, sum: u64) -> Bool {
  borrows(@ceilings, sum) & ~used == 0
    and ((@ceilings -% sum) & @guards != @guards or carries(sum, @lifts) & ~used == 0)
}

spec fn borrows(a: u64, b: u64) -> u64 { (a -% b) ^ a ^ b }

spec fn carries(a: u64, b: u64) -> u64 { (a +% b) ^ a ^ b }

spec fn Masks.adds_to(self, before: Masks, limit: Limit) -> Bool {
  field = limit.field
  limit.fits_beside(0)
    and @guards == before.guards | field.guard()
    and @lifts == before.lifts | (field.guard() -% (u64(limit.fewest) <<% field.shift))
    and @ceilings == (before.ceilings & ~field.value_bits()) | (u64(limit.most) <<% field.shift)
}

proof fn includes(before: Masks, after: Masks, limits: [Limit], limit: Limit) {
  require before.enforces(limits), are_apart(limits + [limit]), after.adds_to(before, limit)
  claim after.enforces(limits + [limit])

  all = limits + [limit]
  prove all[..all.size - 1] == limits
  prove limit.fits_beside(bits_of(limits))
    and bits_of(all) == bits_of(limits) | limit.field.all_bits()
  tests_one_more(before, after, bits_of(limits), limit, 0)
  prove every sum: u64 {
    if is_sum_of_two(sum, all) {
      after.carries_stay_in(bits_of(all), sum)
        and after.allows(sum) == every each in all { each.is_met_by(sum) }
    }
  } by {
    prove is_sum_of_two(sum, limits)
    tests_one_more(before, after, bits_of(limits), limit, sum)
  }
}

proof fn tests_one_more(before: Masks, after: Masks, used: u64, limit: Limit, sum: u64) {
  require limit.fits_beside(used), after.adds_to(before, limit), before.stays_in(used)

  spec wider = used | limit.field.all_bits()
  claim after.stays_in(wider)
  claim if before.carries_stay_in(used, sum) and limit.field.count_in(sum) <= 2 * limit.most {
    after.carries_stay_in(wider, sum)
      and after.allows(sum) == (before.allows(sum) and limit.is_met_by(sum))
  }

  field = limit.field
  field.has_ends()
  field.counts_in_place(sum)
  field.holds_in_place(limit.fewest)
  field.holds_in_place(limit.most)
  keeps_order(field.lowest_bit(), limit.fewest, field.count_in(sum), limit.most)
  tests_in_place(before, after, used, sum, Placed {
    lowest: field.lowest_bit(),
    guard: field.guard(),
    fewest: u64(limit.fewest) <<% field.shift,
    most: u64(limit.most) <<% field.shift,
  })
}

proof fn keeps_order(unit: Int, fewest: Int, count: Int, most: Int) {
  require unit > 0, fewest <= most
  claim fewest * unit <= most * unit
  claim (fewest <= count) == (fewest * unit <= count * unit)
  claim (count <= most) == (count * unit <= most * unit)
  claim (count <= 2 * most) == (count * unit <= 2 * most * unit)
}

// A limit whose numbers have been shifted to their field.
spec data Placed { lowest: u64, guard: u64, fewest: u64, most: u64 }

proof fn tests_in_place(before: Masks, after: Masks, used: u64, sum: u64, limit: Placed) {
  spec bits = from_to(limit.lowest, limit.guard)
  spec values = limit.guard -% limit.lowest

  require are_ends(limit.lowest, limit.guard), used & bits == 0, before.stays_in(used)
  require limit.fewest & ~values == 0, limit.most & ~values == 0, limit.fewest <= limit.most
  require after.guards == before.guards | limit.guard
  require after.lifts == before.lifts | (limit.guard -% limit.fewest)
  require after.ceilings == (before.ceilings & ~values) | limit.most

  claim after.stays_in(used | bits) by bits
  spec is_sum = before.carries_stay_in(used, sum) and sum & bits <= 2 * limit.most
  claim if is_sum { after.carries_stay_in(used | bits, sum) }
  claim if is_sum {
    after.allows(sum) == (before.allows(sum) and limit.fewest <= sum & bits <= limit.most)
  }

  if is_sum {
    each_stays_in(before.guards, before.lifts, before.ceilings, used)
    has_room(limit.lowest, limit.guard, limit.most, sum)
    subtracts(before.ceilings, used, sum, limit.lowest, limit.guard, limit.most)
    adds_guard(before.ceilings -% sum, after.ceilings -% sum, before.guards, used, limit.guard)
    tests_both(sum +% before.lifts, before.ceilings -% sum, before.guards)
    tests_both(sum +% after.lifts, after.ceilings -% sum, after.guards)
    if (after.ceilings -% sum) & after.guards == after.guards {
      adds(before.lifts, used, sum, limit.lowest, limit.guard, limit.fewest)
      adds_guard(sum +% before.lifts, sum +% after.lifts, before.guards, used, limit.guard)
    }
  }
}

proof fn subtracts(ceilings: u64, used: u64, sum: u64, lowest: u64, guard: u64, most: u64) {
  spec bits = from_to(lowest, guard)

  require are_ends(lowest, guard), used & bits == 0, most & ~(guard -% lowest) == 0
  require ~ceilings & ~used == 0, borrows(ceilings, sum) & ~used == 0, sum & bits <= guard | most

  spec after = (ceilings & ~(guard -% lowest)) | most
  claim borrows(after, sum) & ~(used | bits) == 0
  claim (after -% sum) & used == (ceilings -% sum) & used
  claim ((after -% sum) & guard == guard) == (sum & bits <= most)

  alone = ~(guard -% lowest) | most
  subtracts_alone(sum, lowest, guard, most)
  lowers_ceiling(ceilings, used, guard -% lowest, guard, most)
  subtracts_apart(ceilings, used, alone, bits, sum)
  has_same_guard(after -% sum, alone -% sum, guard -% lowest, guard)
}

proof fn subtracts_alone(sum: u64, lowest: u64, guard: u64, most: u64) {
  spec bits = from_to(lowest, guard)

  require are_ends(lowest, guard), most & ~(guard -% lowest) == 0, sum & bits <= guard | most

  spec alone = ~(guard -% lowest) | most
  claim borrows(alone, sum) & ~bits == 0 by bits
  claim ((alone -% sum) & guard == guard) == (sum & bits <= most) by bits
}

proof fn lowers_ceiling(ceilings: u64, used: u64, values: u64, guard: u64, most: u64) {
  require ~ceilings & ~used == 0, used & (guard | values) == 0, most & ~values == 0
  claim (ceilings & ~values) | most == ceilings & (~values | most) by bits
  claim ~(~values | most) & ~(guard | values) == 0 by bits
}

proof fn subtracts_apart(first: u64, first_bits: u64, second: u64, second_bits: u64, sum: u64) {
  require first_bits & second_bits == 0
  require ~first & ~first_bits == 0, borrows(first, sum) & ~first_bits == 0
  require ~second & ~second_bits == 0, borrows(second, sum) & ~second_bits == 0
  claim borrows(first & second, sum) & ~(first_bits | second_bits) == 0 by bits
  claim ((first & second) -% sum) & first_bits == (first -% sum) & first_bits by bits
  claim ((first & second) -% sum) & second_bits == (second -% sum) & second_bits by bits
}

proof fn adds(lifts: u64, used: u64, sum: u64, lowest: u64, guard: u64, fewest: u64) {
  spec bits = from_to(lowest, guard)

  require are_ends(lowest, guard), used & bits == 0, fewest & ~(guard -% lowest) == 0
  require lifts & ~used == 0, carries(sum, lifts) & ~used == 0, sum & guard == 0

  spec after = lifts | (guard -% fewest)
  claim carries(sum, after) & ~(used | bits) == 0
  claim (sum +% after) & used == (sum +% lifts) & used
  claim ((sum +% after) & guard == guard) == (fewest <= sum & bits)

  adds_alone(sum, lowest, guard, fewest)
  adds_apart(lifts, used, guard -% fewest, bits, sum)
  has_same_guard(sum +% after, sum +% (guard -% fewest), guard -% lowest, guard)
}

proof fn adds_alone(sum: u64, lowest: u64, guard: u64, fewest: u64) {
  spec bits = from_to(lowest, guard)

  require are_ends(lowest, guard), fewest & ~(guard -% lowest) == 0, sum & guard == 0

  spec alone = guard -% fewest
  claim alone & ~bits == 0 by bits
  claim carries(sum, alone) & ~bits == 0 by bits
  claim ((sum +% alone) & guard == guard) == (fewest <= sum & bits) by bits
}

proof fn adds_apart(first: u64, first_bits: u64, second: u64, second_bits: u64, sum: u64) {
  require first_bits & second_bits == 0
  require first & ~first_bits == 0, carries(sum, first) & ~first_bits == 0
  require second & ~second_bits == 0, carries(sum, second) & ~second_bits == 0
  claim carries(sum, first | second) & ~(first_bits | second_bits) == 0 by bits
  claim (sum +% (first | second)) & first_bits == (sum +% first) & first_bits by bits
  claim (sum +% (first | second)) & second_bits == (sum +% second) & second_bits by bits
}

proof fn has_same_guard(first: u64, second: u64, values: u64, guard: u64) {
  require first & (guard | values) == second & (guard | values)
  claim first & guard == second & guard by bits
}

proof fn has_room(lowest: u64, guard: u64, most: u64, sum: u64) {
  require are_ends(lowest, guard), most & ~(guard -% lowest) == 0
  claim 2 * most <= guard | most by bits
  claim sum & guard == 0 or sum & from_to(lowest, guard) > most by bits
}

proof fn each_stays_in(guards: u64, lifts: u64, ceilings: u64, used: u64) {
  require (guards | lifts | ~ceilings) & ~used == 0
  claim guards & ~used == 0 and lifts & ~used == 0 and ~ceilings & ~used == 0 by bits
}

proof fn adds_guard(before: u64, after: u64, guards: u64, used: u64, guard: u64) {
  require guards & ~used == 0, after & used == before & used
  claim (after & (guards | guard) == guards | guard)
    == (before & guards == guards and after & guard == guard) by bits
}

proof fn tests_both(first: u64, second: u64, guards: u64) {
  claim (first & second & guards == guards)
    == (first & guards == guards and second & guards == guards) by bits
}
