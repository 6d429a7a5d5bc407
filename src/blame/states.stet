// A hash table that numbers the distinct keys that a sweep has reached. A key is one or more words.

const initial_slots = 16

// The keys are stored end to end. A slot holds 0, or 1 more than a key's number. The number of
// slots is a power of two, and at least half of them hold 0.
pub type States { words: Size, pub readonly size: Size = 0, keys: List<u64> = [], slots: List<u32> }

pub fn States.new(words: Size) -> States { States { words, slots: List.filled(initial_slots, 0) } }

pub inline fn States.key(self, number: Int) -> [u64] { @keys[number * @words..][..@words] }

// Returns the key's number. A new key gets the next one.
pub inline fn States.add(edit self, key: [u64]) -> u32 {
  slot = @find_slot(key)
  if @slots[slot] != 0 { return @slots[slot] - 1 }

  for word in key { @keys.push(word) }
  @size += 1
  @slots[slot] = u32(@size)
  if 2 * @size > @slots.size { @grow() }
  u32(@size - 1)
}

// One layer of a sweep is much like the last, so this leaves room for about as many keys again.
pub fn States.clear(edit self) {
  @slots.truncate(max(initial_slots, 4 << u64(@size).bit_width()))
  @slots.fill(0)
  @keys.clear()
  @size = 0
}

fn States.grow(edit self) {
  @slots = List.filled(4 * @slots.size, 0)
  for number in 0..@size { @slots[@find_slot(@key(number))] = u32(number + 1) }
}

// Returns the slot that has the key, or else the empty one where it belongs.
inline fn States.find_slot(self, key: [u64]) -> Int {
  mask = @slots.size - 1
  home = Int(hash(key) & u64(mask))
  for distance in 0..@slots.size {
    slot = (home + distance) & mask
    if @slots[slot] == 0 or @key(@slots[slot] - 1) == key { return slot }
  }

  panic("some slot is empty")
}

inline fn hash(key: [u64]) -> u64 {
  odd = u64(0xd6e8_feb8_6659_fd93)
  var mixed: u64 = 0
  for word in key {
    mixed = ((mixed ^ word) *% odd) ^ (mixed ^ word).mul_high(odd)
  }

  mixed
}
