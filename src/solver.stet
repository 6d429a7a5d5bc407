// Takes a board through each stage: settle, split, sweep, count and combine.
import big { Nat }
import ./board { Board }
import ./budget { Budget }
import ./clues { Clues }
import ./combine { Ground }
import ./contradiction { Contradiction }
import ./odds { Odds, Pool }
import ./parts { Impossible }
import ./regions { Region }
import ./rows { Rows }
import ./simplify { simplify }
import ./layers { DeadEnd }
import ./tally { Scratch, Tally }
import ./sweep { Sweep }
import ./plan { Join }
import ./counts { Counts }
import ./wide

pub fn solve(board: Board, edit budget: Budget) -> Odds {
  clues = Clues.of(board)

  // A part that has the same number of truffles in all its layouts doesn't depend on the total.
  // Leaving those out of the combining keeps its numbers narrow.
  var fixed = List<Counted>(), varying = List<Counted>()
  var joins = List<Join>(), sweep = Sweep.new(), scratch = Scratch.new()
  var rest = outside_parts(board, clues), cells_of = Rows.new()
  for region in regions.split(clues) {
    {
      simplified = simplify(region.part, edit budget)
      for group in simplified.empty { rest.empty.extend(region.cells_of.row(group)) }
      for group in simplified.full { rest.full.extend(region.cells_of.row(group)) }
      for piece in simplified.parts {
        var part = copy piece
        for edit group in part.groups {
          cells_of.push(region.cells_of.row(group))
          group = u32(cells_of.count() - 1)
        }

        var tally = Tally.new()
        if plan.suits_chain(part) {
          plan.chain(part.patch_count(), edit joins)
        } else {
          joins = plan.choose(part, edit budget)
        }

        sweep.run(part, joins, edit budget)
        tally.count(part, sweep, edit scratch, edit budget)
        counted = Counted {
          groups: part.groups,
          fewest: tally.fewest,
          layouts: tally.layouts().numbers(),
          tally,
        }

        if counted.layouts.size == 1 { fixed.push(counted) } else { varying.push(counted) }
      }
    } catch Impossible(_) {
      fail blame(clues, region, edit budget)
    }
  }

  unplaced = board.truffles - rest.full.size - fixed.sum(tally => tally.fewest)
  spare = unplaced - varying.sum(tally => tally.fewest)
  leeway = varying.sum(tally => tally.layouts.size - 1)
  fewest = board.truffles - spare
  report = Contradiction.total(board.truffles, fewest, fewest + rest.ground.size + leeway)
  ground = Ground.of(rest.ground.size, spare, leeway) else fail report
  combined = combine.weigh(varying.map(part => part.tally.layouts()), ground, edit budget)
  if combined.whole.is_zero() { fail report }

  // Scaling everything else by the ground's size keeps its share whole.
  scale = Nat.from_u64(u64(max(ground.size, 1)))
  var linked = Pool { truffles: unplaced, whole: combined.whole.mul(scale) }
  linked.add(rest.ground, combined.ground_truffles)
  for at, tally in varying {
    weights = combined.weights[at].numbers().map(weight => weight.mul(scale))
    add_patches(edit linked, cells_of, tally, weights, edit scratch, edit budget)
  }

  one = Nat.from_u64(1)
  var known = Pool { truffles: rest.full.size, whole: one }
  known.add(rest.empty, Nat.zero())
  known.add(rest.full, one)

  unweighted = [one]
  var pools: List<Pool> = [linked, known]
  for tally in fixed {
    var pool = Pool { truffles: tally.fewest, whole: tally.layouts[0] }
    add_patches(edit pool, cells_of, tally, unweighted, edit scratch, edit budget)
    pools.push(pool)
  }

  layouts =
    combined.whole.mul(ground.factor).mul(wide.product(fixed.map(tally => tally.layouts[0])))
  Odds.of(board, layouts, pools)
}

// A report has to name the board's own clues, so it comes from a sweep of those.
fn blame(clues: Clues, region: Region, edit budget: Budget) -> Contradiction {
  _ = layers.layers(region.part, edit budget) catch DeadEnd(end) {
    return clues.blame(end.clues.map(clue => region.board_clues[clue]))
  }

  panic("simplified clues allow the same layouts")
}

data Counted { groups: List<u32>, fewest: Int, layouts: List<Nat>, tally: Tally }

fn add_patches(
  edit pool: Pool,
  cells_of: Rows,
  part: Counted,
  weights: [Nat],
  edit scratch: Scratch,
  edit budget: Budget,
) {
  limbs = pool.whole.limbs.size
  given = Counts {
    limbs,
    words: weights.flat_map(weight => weight.low_bits(64 * limbs).low_limbs(limbs)),
  }

  for patch, share in part.tally.shares(given, edit scratch, edit budget).numbers() {
    pool.add(cells_of.row(part.groups[patch]), share)
  }
}

// The cells that are in no part are known to be empty or full, or else no clue smells them.
data OutsideParts { empty: List<Int> = [], full: List<Int> = [], ground: List<Int> = [] }

fn outside_parts(board: Board, clues: Clues) -> OutsideParts {
  var rest = OutsideParts {}
  for index, status in clues.statuses {
    if status is :open {
      if clues.clues_of.row(index).is_empty() { rest.ground.push(index) }
    } else if status is :settled(true, _) or board.squares[index] is :truffle(_) {
      rest.full.push(index)
    } else {
      rest.empty.push(index)
    }
  }

  rest
}
