import random
import ./samples { parts_in, tangle }

test "a full word of fields acts as separate numbers would" (seed: Int) {
  var rng = random.new(seed)
  for _ in 0..20 {
    var masks = Masks {}, sum: u64 = 0, is_allowed = true, shift = 0
    while shift < 62 {
      field = Field { word: 0, shift, width: min(rng.between(1, 9), 63 - shift) }
      need = rng.between(1 << (field.width - 1), (1 << field.width) - 1)
      var value = rng.between(0, need)
      if rng.chance(0.3) {
        value += rng.between(0, need)
        fewest = (value + rng.between(-4, 1)).clamp(0, need)
        masks.include(field, fewest, need)
        is_allowed = is_allowed and fewest <= value <= need
      }

      sum |= u64(value) << shift
      shift += field.width + 1
    }

    expect masks.allows(sum) == is_allowed
  }
}

test "a long chain of clues reuses the same few bits" {
  var joins = List<Join>(), packing = Packing.new()
  plan.chain(101, edit joins)
  packing.pack(parts_in(". 1 ".repeat(100) + ".")[0], joins)
  expect packing.words == 1 and packing.fields.all(field => field.guard() < 16)
}

test "the clues that meet in a join never share a bit" {
  part = tangle(each(0..3))
  var packing = Packing.new()
  joins = samples.planned(part)
  packing.pack(part, joins)
  for join in joins {
    clues = Set.of((packing.edges_of(join.left) + packing.edges_of(join.right)).map(e => e.clue))
    var used = List<u64>.filled(packing.words, 0)
    for clue in clues {
      field = packing.fields[clue]
      expect used[field.word] & field.all_bits() == 0
      used[field.word] |= field.all_bits()
    }
  }
}
