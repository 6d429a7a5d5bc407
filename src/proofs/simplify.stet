// Why each rewriting allows the same layouts.
part of simplify

spec fn is_rising(patches: [Int]) -> Bool {
  every later in 0..patches.size {
    every earlier in 0..later { patches[earlier] < patches[later] }
  }
}

spec fn Clue.is_valid(self, part: Part) -> Bool {
  is_rising(@patches) and @size == total(@patches, part.sizes)
}

spec fn Clue.adds_to(self, before: Clue, patch: Int, size: Int) -> Bool {
  @need == before.need and @size == before.size + size and @patches == before.patches + [patch]
}

// Says that the clues have the first few of the part's patches.
spec fn lists_patches(clues: [Clue], part: Part, count: Int) -> Bool {
  clues.size == part.needs.size and every number, clue in clues {
    clue.need == part.needs[number]
      and clue.is_valid(part)
      and (every patch in clue.patches { patch < count })
      and every truffles: List<Int> {
        if truffles.size >= count {
          total(clue.patches, truffles) == part.smelled_by(number, truffles, count)
        }
      }
  }
}

spec fn Rewriter.is_valid(self) -> Bool {
  every clue in @clues { clue.is_valid(@part) }
}

spec fn Rewriter.is_same_as(self, other: Rewriter) -> Bool {
  @is_valid()
    and @part.sizes == other.part.sizes
    and every truffles: List<Int> { @allows(truffles) == other.allows(truffles) }
}

spec fn Rewriter.has_settled_like(self, other: Rewriter) -> Bool {
  @is_valid()
    and @part.sizes == other.part.sizes
    and @clues.size == other.clues.size
    and @empty == other.empty
    and @full == other.full
}

spec fn is_settled(part: Part, truffles: [Int], patch: Int, is_full: Bool) -> Bool {
  (truffles.get(patch) else 0) == if is_full { part.sizes.get(patch) else 0 } else { 0 }
}

proof fn own_patches_are_full(part: Part, inner: [Int], outer: [Int], own: [Int]) {
  require is_rising(inner), own == inner.filter(patch => not outer.has(patch))
  claim every truffles: List<Int> {
    if part.has_room_for(truffles)
        and total(inner, truffles) - total(outer, truffles) >= total(own, part.sizes) {
      every patch in own { is_settled(part, truffles, patch, true) }
    }
  } by {
    shared_fit_in_outer(inner, outer, outer, truffles)
  }
}

// `left` has the outer patches that haven't been matched with an inner one yet.
proof fn shared_fit_in_outer(inner: [Int], outer: [Int], left: [Int], truffles: [Int]) {
  require is_rising(inner), every count in truffles { count >= 0 }
  require every patch in inner { left.has(patch) or not outer.has(patch) }
  claim total(inner, truffles)
    <= total(inner.filter(patch => not outer.has(patch)), truffles) + total(left, truffles)
  decreases inner.size

  if inner.last() is some(last) {
    rest = inner[..inner.size - 1]
    if left.find(last) is some(at) {
      shared_fit_in_outer(rest, outer, left.without(at), truffles)
    } else {
      shared_fit_in_outer(rest, outer, left, truffles)
    }
  }
}
