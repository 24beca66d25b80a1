// The work that an exact test may still do. It's counted in steps and not in time, so that the same
// records get the same answer on every machine.

pub data Budget { steps: Size }
pub data OverBudget {}

// Pays for work before it's done, so that no test uses time or memory that it can't afford.
pub fn Budget.spend(edit self, steps: i128) fails OverBudget {
  require steps >= 0
  claim if steps > old @steps { fails } else { succeeds and @steps == old @steps - steps }

  if steps > @steps { fail OverBudget {} }
  @steps -= Int(steps)
}
