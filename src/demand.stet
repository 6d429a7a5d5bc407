// What the total asks of a weighing. It's all that links the parts to each other and to the ground.

// The `spare` truffles are those that are left once each part has its fewest. The parts can take up
// to `most` of them, and the rest go in the `ground` cells.
pub data Demand { ground: Size, spare: Int, most: Size }
