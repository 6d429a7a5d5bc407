// Holds limits to their memory and time, on small boards with wide scents.
import ./crowded
import ./promise { frame }

fn main() {
  for way in 0..8 {
    for calls in [100, 1000] { promise.solve_within(crowded.turned(way), calls * frame) }
  }
}
