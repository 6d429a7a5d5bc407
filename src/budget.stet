// A limit on the stages whose cost can far outgrow the board.

pub data OverBudget {}

// A unit of work is a byte of a table that's built, or a pass of an inner loop. A table isn't
// refunded when it's freed, so one number limits both time and memory.
pub data Budget { work: Size }

pub fn Budget.spend(edit self, work: Size) {
  if work > @work { fail OverBudget {} }
  @work -= work
}

// A link says that a clue smells a cell or a patch, and is kept in about three lists. With a wide
// scent, a board has far more links than cells.
pub fn Budget.spend_on_links(edit self, links: Size) { @spend(24 * links) }

// It would take years to use this up.
pub fn Budget.unlimited() -> Budget { Budget { work: 1 << 56 } }
