import random
import ../samples { parts_in }

test "a full word of fields acts as separate numbers would" (seed: Int) {
  var rng = random.new(seed)
  for _ in 0..20 {
    truffles = rng.below(4)
    var masks = Masks {}, word: u64 = 0, expected: u64 = 0, is_allowed = true, shift = 0
    while shift < 62 {
      field = Field { word: 0, shift, width: min(rng.between(2, 9), 63 - shift) }
      largest = (1 << field.width) - 1
      var value = rng.between(0, largest)
      word |= u64(value) << shift
      if rng.chance(0.4) {
        value -= truffles
        ceiling = (value + rng.between(-1, 4)).clamp(0, largest)
        masks.include(field, ceiling)
        is_allowed = is_allowed and 0 <= value <= ceiling
      }

      if is_allowed { expected |= u64(value) << shift }
      shift += field.width + 1
    }

    advanced = masks.advance(word, u64(truffles))
    expect masks.allows(advanced) == is_allowed
    if is_allowed { expect advanced == expected }
  }
}

test "a long chain of clues reuses the same few bits" {
  chain = parts_in(". 1 ".repeat(100) + ".")[0]
  planned = steps(chain, List.filled_by(101, patch => patch))
  expect planned.all(step => step.masks.size == 1 and step.masks[0].guards < 16 and step.most == 1)
}
