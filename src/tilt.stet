// Scales counts so that the likely totals have the large numbers.
//
// Every layout of the board has the same total. So weighing each truffle by any one ratio changes
// no chance, and with a good ratio, 126 bits are enough to hold all the counts that matter.
import big { Nat }
import ./counts { Counts, limbs_for }
import ./fixed { Divisor, Fixed }
import ./wide

// Each truffle weighs above / below. Small numbers keep the tilted counts narrow.
pub data Tilt { above: u64, below: u64 }

const steepest = 1e6

// It's within one part in 32 of the ratio, and within one in `spread` if that's nearer.
pub fn Tilt.near(ratio: F64, spread: F64 = 0.0) -> Tilt {
  wanted = ratio.clamp(1.0 / steepest, steepest)
  smaller = min(wanted, 1.0 / wanted)
  var power: u64 = 16
  while smaller * F64(power) < max(16.0, spread / 2.0) { power *= 2 }
  near = u64((smaller * F64(power)).round().to_int() else panic("it's no more than the power"))
  if wanted <= 1.0 {
    Tilt { above: near, below: power }
  } else {
    Tilt { above: power, below: near }
  }
}

pub fn Tilt.ratio(self) -> F64 { F64(@above) / F64(@below) }

// Lists a part's tilted layouts as fractions of their sum.
pub fn Tilt.part(self, layouts: Counts, edit fractions: List<Fixed>, edit scratch: List<u64>) {
  limbs = @apply(layouts, edit scratch)
  divisor = Divisor.of(scratch.chunk(1, limbs))
  fractions.clear()
  for k in 0..layouts.size() {
    fractions.push(divisor.fraction(scratch.chunk(k + 2, limbs)))
  }
}

// The same, but each has this many limbs after the point, and is less than a unit too low. The
// part's total must vary.
pub fn Tilt.wide_part(self, layouts: Counts, precision: Size) -> Counts {
  var scratch = List<u64>(), fractions = Counts.zeros(layouts.size(), precision)
  limbs = @apply(layouts, edit scratch)
  sum = Nat.from_limbs(scratch.chunk(1, limbs))
  for k in 0..layouts.size() {
    tilted = Nat.from_limbs(scratch.chunk(k + 2, limbs))
    fractions.at(k).copy_from(wide.quotient(tilted.shl(64 * precision), sum).low_limbs(precision))
  }

  fractions
}

// Leaves a spare number, the sum of the tilted layouts and then each of those, and returns their
// limbs.
inline fn Tilt.apply(self, layouts: Counts, edit scratch: List<u64>) -> Size {
  size = layouts.size()
  limbs = limbs_for(layouts.bits() + (size - 1) * (@above + @below).bit_width())
  scratch.clear()
  scratch.grow_to((size + 2) * limbs, 0)
  scratch.edit_split(2 * limbs, (edit head, edit tilted) => {
    head.edit_split(limbs, (edit power, edit sum) => {
      power[0] = 1
      for _ in 1..size { wide.rescale(edit power, @below, 1) }
      for k in 0..size {
        if k > 0 { wide.rescale(edit power, @above, @below) }
        wide.add_low_product(edit tilted.chunk(k, limbs), power, layouts.at(k))
        wide.add_low_product(edit sum, tilted.chunk(k, limbs), [1])
      }
    })
  })

  limbs
}

// Returns the number of truffles from `low` to `high` that has the most tilted ways in the ground.
pub inline fn Tilt.peak(self, size: Size, low: Int, high: Int) -> Int {
  Int(i128(size + 1) * @above / (@above + @below)).clamp(low, high)
}

// Returns two numbers that compare as the tilted ways to put k - 1 and k truffles in the ground do.
pub inline fn Tilt.proportion(self, size: Size, k: Int) -> (u64, u64) {
  (u64(k) * @below, u64(size - k + 1) * @above)
}

// Sets weights[i] to the tilted ways to put `spare - first - i` truffles in the ground. They're
// fractions of the largest for any number from `spare - most` to `spare`, and are no more than
// `most` units too low. The ground must have room for one of those numbers.
pub fn Tilt.ground(self, size: Size, spare: Int, most: Size, first: Int, edit weights: [Fixed]) {
  (low, high) = (max(0, spare - most), min(size, spare))
  peak = @peak(size, low, high)
  weights.fill(0)

  // Going outward from the peak, each step shrinks the errors along with the number.
  var weight = fixed.one
  for k in peak..=min(high, spare - first) {
    if k > peak {
      (fewer, more) = @proportion(size, k)
      weight = fixed.scaled(weight, more, fewer)
    }

    if edit weights.get(spare - first - k) is some(place) { place = weight }
  }

  weight = fixed.one
  for k in reverse max(low, spare - first - weights.size + 1)..peak {
    (fewer, more) = @proportion(size, k + 1)
    weight = fixed.scaled(weight, fewer, more)
    if edit weights.get(spare - first - k) is some(place) { place = weight }
  }
}
