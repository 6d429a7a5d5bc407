// A check on the product of some parts, which costs far less than making it.
import big { Nat }
import ./counts { Counts }
import ./wide

// How many layouts some parts have together, whatever the total, and how many spare truffles there
// are in all of those.
pub type Sums { layouts: Nat, truffles: Nat }

pub fn Sums.one() -> Sums { Sums { layouts: Nat.from_u64(1), truffles: Nat.zero() } }

fn Sums.of(layouts: Counts) -> Sums {
  var sums = Counts.zeros(2, layouts.limbs + 2)
  for k in 0..layouts.size() {
    wide.add_product(edit sums.at(0), layouts.at(k), [1])
    wide.add_product(edit sums.at(1), layouts.at(k), [u64(k)])
  }

  Sums { layouts: Nat.from_limbs(sums.at(0)), truffles: Nat.from_limbs(sums.at(1)) }
}

pub fn Sums.include(edit self, part: Counts) {
  other = Sums.of(part)
  @truffles = @truffles.mul(other.layouts).add(@layouts.mul(other.truffles))
  @layouts = @layouts.mul(other.layouts)
}

pub fn Sums.are_those_of(self, product: Counts) -> Bool { self == Sums.of(product) }
