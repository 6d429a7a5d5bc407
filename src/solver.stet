// Takes a board through each stage: settle, split, sweep, count and combine.
import big { Nat }
import ./binomial { Triangle }
import ./board { Board }
import ./budget { Budget }
import ./clues { Clues }
import ./combine { combine }
import ./contradiction { Contradiction }
import ./odds { Odds, Pool }
import ./parts { Impossible }
import ./regions { Region }
import ./rows { Rows }
import ./simplify { simplify }
import ./layers { DeadEnd }
import ./tally { Tally }
import ./wide

pub fn solve(board: Board, edit budget: Budget) -> Odds {
  clues = Clues.of(board)

  // A part that has the same number of truffles in all its layouts doesn't depend on the total.
  // Leaving those out of the combining keeps its numbers narrow.
  var triangle = Triangle.new(), fixed = List<Tally>(), varying = List<Tally>()
  var rest = outside_parts(board, clues), cells_of = Rows.new()
  for region in regions.split(clues) {
    {
      simplified = simplify(region.part, edit budget)
      for group in simplified.empty { rest.empty.extend(region.cells_of.row(group)) }
      for group in simplified.full { rest.full.extend(region.cells_of.row(group)) }
      for piece in simplified.parts {
        var part = copy piece
        for edit group in part.groups {
          cells_of.push(region.cells_of.row(group))
          group = u32(cells_of.count() - 1)
        }

        swept = layers.layers(part, edit budget) catch DeadEnd(_) { fail Impossible {} }
        tally = Tally.of(part, swept, edit triangle, edit budget)
        if tally.layouts.size == 1 { fixed.push(tally) } else { varying.push(tally) }
      }
    } catch Impossible(_) {
      fail blame(clues, region, edit budget)
    }
  }

  unplaced = board.truffles - rest.full.size - fixed.sum(tally => tally.fewest)
  spare = unplaced - varying.sum(tally => tally.fewest)
  combined = combine(
    varying.map(tally => tally.layouts),
    rest.ground.size,
    spare,
    edit budget,
  ) else {
    fewest = board.truffles - spare
    most = fewest + rest.ground.size + varying.sum(tally => tally.most() - tally.fewest)
    fail Contradiction.total(board.truffles, fewest, most)
  }

  var linked = Pool { truffles: unplaced, whole: combined.whole }
  linked.add(rest.ground, combined.ground_share)
  for at, tally in varying {
    add_patches(edit linked, cells_of, tally, combined.weights[at], triangle, edit budget)
  }

  one = Nat.from_u64(1)
  var known = Pool { truffles: rest.full.size, whole: one }
  known.add(rest.empty, Nat.zero())
  known.add(rest.full, one)

  unweighted = [one]
  var pools: List<Pool> = [linked, known]
  for tally in fixed {
    var pool = Pool { truffles: tally.fewest, whole: tally.layouts[0] }
    add_patches(edit pool, cells_of, tally, unweighted, triangle, edit budget)
    pools.push(pool)
  }

  layouts = combined.layouts.mul(wide.product(fixed.map(tally => tally.layouts[0])))
  Odds.of(board, layouts, pools)
}

// A report has to name the board's own clues, so it comes from a sweep of those.
fn blame(clues: Clues, region: Region, edit budget: Budget) -> Contradiction {
  _ = layers.layers(region.part, edit budget) catch DeadEnd(end) {
    return clues.blame(end.clues.map(clue => region.board_clues[clue]))
  }

  panic("simplified clues allow the same layouts")
}

fn add_patches(
  edit pool: Pool,
  cells_of: Rows,
  tally: Tally,
  weights: [Nat],
  triangle: Triangle,
  edit budget: Budget,
) {
  for patch, share in tally.shares(weights, triangle, edit budget) {
    pool.add(cells_of.row(tally.part.groups[patch]), share)
  }
}

// The cells that are in no part are known to be empty or full, or else no clue smells them.
data OutsideParts { empty: List<Int> = [], full: List<Int> = [], ground: List<Int> = [] }

fn outside_parts(board: Board, clues: Clues) -> OutsideParts {
  var rest = OutsideParts {}
  for index, status in clues.statuses {
    if status is :open {
      if clues.clues_of.row(index).is_empty() { rest.ground.push(index) }
    } else if status is :settled(true, _) or board.squares[index] is :truffle(_) {
      rest.full.push(index)
    } else {
      rest.empty.push(index)
    }
  }

  rest
}
