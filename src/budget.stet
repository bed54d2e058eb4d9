// Limits a search by counting its steps and not by the clock, so that a file gets the same answer
// on every machine.

pub data OutOfSteps {}
pub data Budget { steps_left: Size }

// Call this before the work is done, so that the budget limits memory as well as time.
pub fn Budget.spend(edit self, steps: Int) fails OutOfSteps {
  require steps >= 0

  if steps > @steps_left { fail OutOfSteps {} }
  @steps_left -= steps
}

// Pays for the steps that were used of an allowance, which had `given` at first.
pub fn Budget.pay_for(edit self, allowance: Budget, given: Size) {
  @steps_left -= given - allowance.steps_left
}

type Percent = Int where 0 <= it <= 100

// Returns a separate budget for one stage of the work.
pub fn Budget.share(self, percent: Percent) -> Budget {
  Budget { steps_left: @steps_left * percent / 100 }
}
