// The engine's evidence that some clues clash.
import ../board { Cell }
import ../parts { Part }
import ../plan { Join }

// `part` is as it was gathered, and has its clues in the cells `noses`. If there's no `swept`, the
// clash came from simplifying it, which is proved never to call a possible part impossible.
pub data Clash { noses: List<Cell>, part: Part, swept: Swept? }

// The part, or one of the pieces that it was simplified into, with the plan that it was swept by.
pub data Swept { piece: Part, joins: List<Join> }

// Says whether the part has just the clues and patches of this other, in some order.
pub fn Clash.is_about(self, other: Part, noses: [Cell]) -> Bool {
  numbers = Map.of(List.filled_by(@noses.size, clue => clue), clue => (@noses[clue], clue))
  renumbered = noses.filter_map(nose => numbers.get(nose))
  if renumbered.size != noses.size or noses.size != @noses.size { return false }
  (every clue, need in other.needs { need == @part.needs[renumbered[clue]] })
    and cells_by_clues(other, clue => renumbered[clue]) == cells_by_clues(@part, clue => clue)
}

fn cells_by_clues(part: Part, number_of: fn(Int) -> Int) -> Map<List<Int>, Int> {
  var cells = Map<List<Int>, Int>()
  for patch, size in part.sizes {
    cells.get_or_insert(part.clues_of.row(patch).map(number_of).sorted(), 0) += size
  }

  cells
}
