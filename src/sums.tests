fn is_product(take words: List<u64>) -> Bool {
  var sums = Sums.one()
  sums.include(Counts { limbs: 1, words: [1, 2] })
  sums.include(Counts { limbs: 1, words: [3, 4] })
  sums.are_those_of(Counts { limbs: 1, words })
}

test is_product {
  [3, 10, 8] => true
  [4, 10, 8] => false
  [3, 8, 10] => false
}
