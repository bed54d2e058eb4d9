// Limits a search by counting its steps and not by the clock, so that a file gets the same answer
// on every machine.

pub data OutOfSteps {}
pub data Budget { steps_left: Size }

// Call this before the work is done, so that the budget limits memory as well as time.
pub fn Budget.spend(edit self, steps: Int) fails OutOfSteps {
  require steps >= 0

  if steps > @steps_left { fail OutOfSteps {} }
  @steps_left -= steps
}

type Percent = Int where 0 <= it <= 100

// How a phrase's steps are handed out, in the order that the stages run. The numbers decide which
// plan a phrase gets, so changing one would move the breaths that singers have pencilled in.
pub table Stage    | percent: Percent {
  // A loan from the steps that the other obstacles leave.
  crowding         | 10

  // These two divide what's left.
  search           | 95
  smoothing        | 5

  // These three divide the search's share.
  short_exhaustive | 1
  negotiation      | 60
  last_resort      | 39

  // A loan from the last resort's share. The long exhaustive search gets what's left.
  reentry          | 50
}

// Returns a separate budget for a stage. Stages that divide a budget add up to all of it, so they
// needn't be paid for, and none of them gets what another leaves over.
pub fn Budget.share(self, stage: Stage) -> Budget {
  Budget { steps_left: @steps_left * stage.percent / 100 }
}

// Lends some of the steps to a check that needn't finish, and pays for just those that it uses.
// Returns what it finds, or none if it runs out.
pub fn Budget.lend<T>(edit self, loan: Budget, look: fn(edit Budget) -> T? fails OutOfSteps) -> T? {
  require loan.steps_left <= @steps_left

  var unused = copy loan
  found = look(edit unused) catch OutOfSteps(_) { none }
  @steps_left -= loan.steps_left - unused.steps_left
  found
}
