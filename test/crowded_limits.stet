// Holds limits to their memory and time, on small boards with wide scents.
import random
import ./support/crowded
import ./support/promise { one_call }

fn main() {
  // Only about one board in 200 has a sweep that's large enough to wait on memory, which makes its
  // units the slowest. This run of seeds has some.
  for seed in 830..875 {
    var rng = random.new(seed)
    promise.solve_within(crowded.any_board(edit rng), 1000 * one_call)
  }

  for way in 0..8 {
    for calls in [100, 1000] {
      promise.solve_within(crowded.turned(crowded.drawn(), way), calls * one_call)
    }
  }
}
