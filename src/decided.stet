// The cells that the total makes safe or certain, though the clues leave them open.
//
// They stay open in the grid, and are only marked in the answers. So no part's count rests on the
// total.
import ./board { Cell, Square }
import ./chances { Chances, certain, ground, safe }
import ./demand { Demand }
import ./grid { Grid }

// A group that a weighing found to be full in every layout, or else empty in every one.
pub data Verdict { group: u32, is_full: Bool }

// A dig may break up a patch, so those are kept cell by cell.
data Mark { index: Int, is_full: Bool }

// `total` and `demand` are what the board was weighed for. The marks outlast any dig or new total,
// since `mark` only uses those that still hold. `answer` is the finished answer with them, which
// holds until the total changes, or a dig shows something that it didn't foresee.
pub type Decided {
  total: Size,
  demand: Demand,
  pub readonly is_ground_full: Bool? = none,
  in_parts: List<Mark> = [],
  from_ground: List<Mark> = [],  // Later clues have taken these out of the ground.
  pub readonly answer: Chances? = none,
}

pub fn Decided.of(verdicts: [Verdict], grid: Grid, total: Size, demand: Demand) -> Decided {
  var decided = Decided { total, demand }
  for Verdict { group, is_full } in verdicts {
    if group == ground {
      decided.is_ground_full = is_full
    } else {
      grid.each_in_patch(group, index => decided.in_parts.push(Mark { index, is_full }))
    }
  }

  decided
}

// This has to come before the grid gets the dig.
pub fn Decided.note_dig(edit self, cell: Cell, square: Square, grid: Grid) {
  if square.clue() is not none and @is_ground_full is some(is_full) {
    grid.each_in_ground_around(cell, index => @from_ground.push(Mark { index, is_full }))
  }

  if edit @answer is some(answer) and not grid.dig_foreseen(edit answer, cell, square) {
    @answer = none
  }
}

// Says whether the total decided the ground, and the demand has only changed as digs there that
// bear it out would change it. Those change no chance.
pub fn Decided.is_borne_out_by(self, demand: Demand) -> Bool {
  is_full = @is_ground_full else return false
  @demand.spare - demand.spare == if is_full { @demand.ground - demand.ground } else { 0 }
}

// `found` must have been weighed for this total.
pub fn Decided.mark_answer(edit self, found: Chances, total: Size) { @answer = @mark(found, total) }

pub fn Decided.take_answer(edit self) -> Chances? { @answer.take() }

// Settles those of the cells that are still open, and are known to be decided by this total too.
pub fn Decided.mark(self, take found: Chances, total: Size) -> Chances {
  claim result.has_board_of(old found)

  if @holds_in_parts_for(total) { settle(@in_parts, edit found) }
  if total == @total and @is_ground_full is some(is_full) {
    settle(@from_ground, edit found)
    found.settle_ground(if is_full { certain } else { safe })
  }

  found
}

fn Decided.holds_in_parts_for(self, total: Size) -> Bool {
  claim if total == @total { result }

  // The new total leaves no way to fill the parts that the old one ruled out.
  claim every taken in 0..=@demand.most {
    left = @demand.spare - taken
    if result and 0 <= left + (total - @total) <= @demand.ground { 0 <= left <= @demand.ground }
  }

  (total >= @total or @demand.spare <= @demand.ground)
    and (total <= @total or @demand.spare >= @demand.most)
}

fn settle(marks: [Mark], edit found: Chances) {
  claim found.has_board_of(old found)

  for Mark { index, is_full } in marks {
    if found.group_of[index] >= ground {
      found.move(index, if is_full { certain } else { safe })
    }
  }
}
