// Lemmas about the values of limbs.
part of wide

proof fn splits(number: [u64], at: Int) {
  require 0 <= at <= number.size
  claim limbs_value(number)
    == limbs_value(number[..at]) + place_value(2 * at) * limbs_value(number[at..])
}

// What's cut off a factor would only have landed past the end of the sum.
proof fn cut_factor(number: [u64], reach: Int, place: Int, room: Int, factor: Int) {
  require 0 <= place <= room, reach == min(number.size, room - place)
  claim place_value(2 * place) * limbs_value(number) * factor
    == place_value(2 * place) * limbs_value(number[..reach]) * factor
      + place_value(2 * room) * (limbs_value(number[reach..]) * factor)

  splits(number, reach)
  big.place_value_of_sum(2 * place, 2 * reach)
}

proof fn next_limb(number: [u64], at: Int, place: Int, factor: Int) {
  require 0 <= at < number.size, 0 <= place
  claim place_value(2 * place) * limbs_value(number[..at + 1]) * factor
    == place_value(2 * place) * limbs_value(number[..at]) * factor
      + place_value(2 * (place + at)) * number[at] * factor

  big.prefix_value_step(number, at)
  big.place_value_of_sum(2 * place, 2 * at)
}

// One step of short division leaves the number that's being divided as it was.
proof fn divides_limb(before: [u64], after: [u64], at: Int, above: Int, rest: Int, divisor: Int) {
  require 0 <= at < after.size,
    before.size == after.size,
    after == before.with_item_at(at, after[at])
  require after[at] * divisor + rest == above * (1 << 64) + before[at]
  claim limbs_value(after[..at]) + place_value(2 * at) * (rest + limbs_value(after[at..]) * divisor)
    == limbs_value(before[..at + 1])
      + place_value(2 * at + 2) * (above + limbs_value(before[at + 1..]) * divisor)

  big.prefix_value_step(before, at)
  big.limb_and_carry_value(
    at,
    before[at],
    above + limbs_value(before[at + 1..]) * divisor,
    rest + limbs_value(after[at..]) * divisor,
  )
}
