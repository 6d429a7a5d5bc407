// A limit on the sweeps, which are the only stage whose cost can grow exponentially.

pub data OverBudget {}

// A table is never refunded when it's freed, so the budget limits time as well as memory.
pub data Budget { bytes: Size }

pub fn Budget.spend(edit self, bytes: Size) {
  if bytes > @bytes { fail OverBudget {} }
  @bytes -= bytes
}

// It would take years to use this up.
pub fn Budget.unlimited() -> Budget { Budget { bytes: 1 << 56 } }
