test "a key's number is its place in a plain list" (rounds: List<List<(Bool, u8)>>) {
  var states = States.new(2)
  for round in rounds {
    var model = List<List<u64>>()
    for (first, second) in round + round {
      key: List<u64> = [u64(first), u64(second) << 56]
      model.push_unique(key)
      number = Int(states.add(key))
      expect model.find(key) == number and states.key(number) == key
    }

    expect states.size == model.size
    states.clear()
  }
}

test "keys keep their numbers as the table grows" {
  var states = States.new(1)
  for n in 0..2000 { expect states.add([u64(n % 1000) << 20]) == n % 1000 }
}
