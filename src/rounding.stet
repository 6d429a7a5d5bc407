// Turns an exact chance into a float.
import big { Nat }
import ./fixed { Divisor }

// The same as `round`, but it only needs long division in the rare case that the top bits of the
// two numbers leave some doubt.
pub inline fn round_limbs(share: [u64], whole: [u64], divisor: Divisor) -> F64 {
  fixed.nearest_float(divisor.fraction(share), fixed.fraction_error)
    else round(Nat.from_limbs(share), Nat.from_limbs(whole))
}

// The nearest float to a long shot may be 0 or 1, which a caller would take for a certainty. So
// those become the floats next to them.
pub fn round(share: Nat, whole: Nat) -> F64 {
  claim (result == 0.0) == share.is_zero()
  claim (result == 1.0) == (share == whole and not share.is_zero())

  if share.is_zero() { return 0.0 }
  if share == whole { return 1.0 }
  nearest = share.to_integer().divide_to_float(whole.to_integer()) else panic("some layout fits")
  if nearest == 0.0 { return F64.from_bits(1) }
  if nearest == 1.0 { return 1.0 - F64.epsilon() / 2.0 }
  nearest
}
