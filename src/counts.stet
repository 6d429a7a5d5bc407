// A list of wide integers that all have the same number of limbs, stored end to end.
//
// As long as none of them overflows, a run of them can be treated as one long number. So a single
// `add_product` scales and adds a whole run.
import big { Nat }
import ./wide

pub type Counts { pub readonly limbs: Size, words: List<u64> } where limbs >= 1

pub fn Counts.zeros(size: Size, limbs: Size) -> Counts {
  Counts { limbs, words: List.filled(size * limbs, 0) }
}

pub fn Counts.of(numbers: [Nat]) -> Counts {
  var limbs = 1
  for number in numbers { limbs = max(limbs, number.limbs.size) }
  Counts { limbs, words: numbers.flat_map(number => number.low_limbs(limbs)) }
}

pub fn Counts.size(self) -> Int { @words.size / @limbs }

pub fn Counts.numbers(self) -> List<Nat> {
  List.filled_by(@size(), at => Nat.from_limbs(@run(at, 1)))
}

pub inline fn Counts.run(self, start: Int, size: Int) -> edit [u64] {
  @words[start * @limbs..(start + size) * @limbs]
}

// Changes to the fewest limbs in which every number could grow by this many bits.
pub fn Counts.make_room(edit self, bits: Size) {
  require bits >= 1

  limbs = (@widest() + bits).ceil_div(64)
  if limbs == @limbs { return }

  var resized = Counts.zeros(@size(), limbs)
  for at in 0..@size() {
    number = wide.trimmed(@run(at, 1))
    resized.run(at, 1)[..number.size].copy_from(number)
  }

  self = resized
}

// Returns how many bits the largest number has.
fn Counts.widest(self) -> Int {
  for limb in reverse 0..@limbs {
    var merged: u64 = 0
    for at in 0..@size() { merged |= @words[at * @limbs + limb] }
    if merged != 0 { return 64 * limb + merged.bit_width() }
  }

  0
}
