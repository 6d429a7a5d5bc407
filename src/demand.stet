// What the total asks of a weighing. It's all that links the parts to each other and to the ground.

// The `spare` truffles are those that are left once each part has its fewest. The parts can take up
// to `most` of them, and the rest go in the `ground` cells.
pub data Demand { ground: Size, spare: Int, most: Size }

// Says whether there's room for the spare truffles. The parts may still skip every number that
// would do.
pub fn Demand.is_in_range(self) -> Bool { 0 <= @spare <= @ground + @most }

// Returns the fewest and the most truffles that the ground can be left with.
pub fn Demand.ground_range(self) -> (Int, Int) { (max(0, @spare - @most), min(@ground, @spare)) }
