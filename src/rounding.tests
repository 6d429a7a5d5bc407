test "a long shot never rounds to a certainty" {
  one = Nat.from_u64(1)
  whole = one.shl(2000).add(one)
  expect 0.0 < round(one, whole) < 1e-300
  expect 0.999_999_999_999_999 < round(one.shl(2000), whole) < 1.0
  expect round(Nat.zero(), whole) == 0.0 and round(whole, whole) == 1.0
}

test "the quick way gives the same floats" (low: [u64; 3], more: [u64; 3], shift: u8) {
  share = Nat.from_limbs(low).shr(shift)
  whole = share.add(Nat.from_limbs(more)).add(Nat.from_u64(1))
  expect round_limbs(share.limbs, whole.limbs, Divisor.of(whole.limbs)) == round(share, whole)
}
