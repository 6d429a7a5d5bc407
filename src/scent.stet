// The pattern of cells that a dug cell can smell.

// A step from the dug cell: dx to the right, and dy down.
pub data Offset { dx: i32, dy: i32 }

// No offset is listed twice, so a clue counts each truffle once.
pub type Scent { pub readonly offsets: List<Offset> }

pub type Radius = i32 where it >= 0

// Any pattern at all. It needn't be symmetric or connected, and repeats are dropped.
pub fn Scent.of(offsets: [Offset]) -> Scent { Scent { offsets: Set.of(offsets).keys() } }

// The cells within `radius` king's moves. A radius of 1 gives the usual eight neighbors.
pub fn Scent.square(radius: Radius) -> Scent { around(radius, (_, _) => true) }

// The cells within `radius` steps along rows and columns.
pub fn Scent.diamond(radius: Radius) -> Scent {
  around(radius, (dx, dy) => dx.abs() + dy.abs() <= radius)
}

// The eight cells that are a knight's move away.
pub fn Scent.knight() -> Scent { around(2, (dx, dy) => (dx * dy).abs() == 2) }

fn around(radius: Radius, includes: fn(Int, Int) -> Bool) -> Scent {
  var offsets = List<Offset>()
  for dy in -radius..=radius {
    for dx in -radius..=radius {
      if (dx != 0 or dy != 0) and includes(dx, dy) {
        offsets.push(Offset { dx: i32(dx), dy: i32(dy) })
      }
    }
  }

  Scent { offsets }
}
