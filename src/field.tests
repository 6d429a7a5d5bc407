test "a field that doesn't fit starts another word" {
  var used = List<u64>()
  expect allocate(edit used, 57) == Field { word: 0, shift: 0, width: 57 }
  expect allocate(edit used, 6) == Field { word: 1, shift: 0, width: 6 }
  expect allocate(edit used, 5) == Field { word: 0, shift: 58, width: 5 }
  expect used == [u64.max_value(), 0x7f]
}
