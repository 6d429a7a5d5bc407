// Improves a plan by regrouping three pieces at a time.
part of plan

// `bound` is the product of the spreads of the edges. One in `rarity` pairs of the children's
// states agree on the clues that the join finishes.
data Node {
  join: Join = Join { left: 0, right: 0 },
  edges: List<Edge> = [],
  finished: Int = 0,
  bound: F64 = 1.0,
  rarity: F64 = 1.0,
  states: F64 = 1.0,
}

type Tree {
  patch_count: Int,
  sizes: List<Int>,
  nodes: List<Node>,
  slacks: List<u32>,   // This is each clue's truffles or its empty cells, whichever are fewer.
  spreads: List<F64>,  // This is the spread for each slack.
  inside: List<u32>,   // This is all zeros between calls.
  spare: Node = Node {},
  rng: Rng = random.new(0),
  passes: Size,
  passes_done: Int = 0,
}

fn Tree.of(part: Part, sizes: [Int], arms: Arms, passes: Size) -> Tree {
  slacks = List.filled_by(sizes.size, at => u32(min(part.needs[at], sizes[at] - part.needs[at])))
  var tree = Tree {
    patch_count: part.patch_count(),
    sizes,
    passes,
    nodes: [],
    spreads: List.filled_by(Int(slacks.max() else 0) + 1, slack => spread_of(slack + 1)),
    slacks,
    inside: List.filled(sizes.size, 0),
  }

  for patch, size in part.sizes {
    var leaf = Node {}, most = size
    for clue in part.clues_of.row(patch) {
      most = min(most, part.needs[clue])
      if size < sizes[clue] { leaf.edges.push(Edge { clue: u32(clue), inside: u32(size) }) }
    }

    leaf.states = F64(most + 1)
    tree.nodes.push(leaf)
  }

  var left = arms.patches[0], right = arms.patches[arms.patches.size - 1]
  for patch in arms.patches[1..arms.meeting] { left = tree.add(left, patch) }
  if arms.meeting < arms.patches.size {
    for at in reverse arms.meeting..arms.patches.size - 1 {
      right = tree.add(right, arms.patches[at])
    }

    _ = tree.add(left, right)
  }

  tree
}

fn Tree.add(edit self, left: Int, right: Int) -> Int {
  @join_in_spare(left, right)
  @nodes.push(replace(edit @spare, Node {}))
  @nodes.size - 1
}

// It's 1 if the piece has none of the clue's cells, or all of them.
inline fn Tree.spread(self, edge: Edge) -> F64 {
  @spreads[min(Int(min(@slacks[edge.clue], edge.inside)), @sizes[edge.clue] - edge.inside)]
}

fn Tree.join_in_spare(edit self, left: Int, right: Int) {
  var bound = 1.0, rarity = 1.0, finished = @nodes[left].finished + @nodes[right].finished
  (lefts, rights) = (@nodes[left].edges[..], @nodes[right].edges[..])
  var edges = @spare.edges.take(), count = 0
  edges.grow_to(lefts.size + rights.size, Edge { clue: 0, inside: 0 })
  for edge in rights { @inside[edge.clue] = edge.inside }

  // Every edge is written, and only those that stay are kept. A branch would often be wrong.
  for edge in lefts {
    inside = edge.inside + replace(edit @inside[edge.clue], 0)
    is_finished = inside == @sizes[edge.clue]
    edges[count] = Edge { ..edge, inside }
    count += Int(not is_finished)
    bound *= @spread(Edge { ..edge, inside })
    rarity *= @spread(Edge { ..edge, inside: edge.inside * u32(is_finished) })
  }

  finished += lefts.size - count
  for edge in rights {
    rest = Edge { ..edge, inside: replace(edit @inside[edge.clue], 0) }
    edges[count] = rest
    count += Int(rest.inside != 0)
    bound *= @spread(rest)
  }

  edges.truncate(count)
  @spare.edges = edges
  (@spare.join, @spare.finished) = (Join { left, right }, finished)
  (@spare.bound, @spare.rarity) = (bound, rarity)
  @spare.states = min(bound, @nodes[left].states * @nodes[right].states / rarity)
}

inline fn cost_of(left: Node, right: Node, rarity: F64) -> F64 {
  join_cost(left.states * right.states / rarity, left.finished, right.finished)
    + 5.0 * (left.states + right.states)
}

// This is a pass's time for each node. About half of them are joins, and offering one a change goes
// over the edges of three pieces.
const node_work = 16

fn Tree.run(edit self, edit done: Int, edit budget: Budget) -> List<Join> {
  while @passes_done < @passes {
    tolerance = 0.15 * F64(@passes - @passes_done - 1) / F64(@passes)
    (count, work) = (@nodes.size - @patch_count, node_work * @nodes.size)
    budget.in_batches(edit done, count, work, extra: 0, (start, end) => {
      @improve(start, end, tolerance)
    })

    @passes_done += 1
  }

  @joins()
}

// Offers each of these joins a change, and takes it unless it costs over `tolerance` more. Allowing
// some losses lets the plan climb out of a dip.
fn Tree.improve(edit self, start: Int, end: Int, tolerance: F64) {
  patch_count = @patch_count
  for top in patch_count + start..patch_count + end {
    coins = @rng.next()
    Join { left, right } = @nodes[top].join
    pairs = @nodes[left].states * @nodes[right].states / @nodes[top].rarity
    @nodes[top].states = min(@nodes[top].bound, pairs)
    takes_left = right < patch_count or (left >= patch_count and coins & 1 == 0)
    (middle, outer) = if takes_left { (left, right) } else { (right, left) }
    if middle < patch_count { continue }

    // (stays, leaves) and then outer becomes (stays, outer) and then leaves.
    below = @nodes[middle].join
    (stays, leaves) = if coins & 2 == 0 {
      (below.left, below.right)
    } else {
      (below.right, below.left)
    }

    cost = cost_of(@nodes[stays], @nodes[leaves], @nodes[middle].rarity)
      + cost_of(@nodes[middle], @nodes[outer], @nodes[top].rarity)
    @join_in_spare(stays, outer)
    rarity = @rarity_with_spare(leaves)
    changed =
      cost_of(@nodes[stays], @nodes[outer], @spare.rarity) + cost_of(@spare, @nodes[leaves], rarity)
    if changed <= cost * (1.0 + tolerance * F64(coins >> 54) / 512.0) {
      swap(edit @nodes[middle], edit @spare)
      (@nodes[top].join, @nodes[top].rarity) = (Join { left: middle, right: leaves }, rarity)
    }
  }
}

fn Tree.rarity_with_spare(edit self, other: Int) -> F64 {
  var rarity = 1.0
  for edge in @nodes[other].edges { @inside[edge.clue] = edge.inside }
  for edge in @spare.edges {
    is_finished = edge.inside + @inside[edge.clue] == @sizes[edge.clue]
    rarity *= @spread(Edge { ..edge, inside: edge.inside * u32(is_finished) })
  }

  for edge in @nodes[other].edges { @inside[edge.clue] = 0 }
  rarity
}

// Numbers the joins afresh, so that each comes right after those under it.
fn Tree.joins(self) -> List<Join> {
  var numbers = List.filled_by(@nodes.size, node => node), visited = List<Int>()
  var pending: List<Int> = [@nodes.size - 1]
  while pending.pop() is some(node) {
    if node < @patch_count { continue }
    numbers[node] = @nodes.size - 1 - visited.size
    visited.push(node)
    pending.extend([@nodes[node].join.left, @nodes[node].join.right])
  }

  visited.reversed().map(node => {
    Join { left: numbers[@nodes[node].join.left], right: numbers[@nodes[node].join.right] }
  })
}
