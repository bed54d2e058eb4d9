// Tries to show that a phrase is impossible from what comes after one of its rests.
//
// The exhaustive search would rule out such a passage again for every number of breaths that each
// singer could take before it. So this has the parts rest until then, which loses no plan.
import ./beats { Ticks }
import ./budget { Budget }
import ./exhaustive
import ./music { Choir, Phrase, Plan, Stretch }
import ./rules { has_relief, is_impossible, is_resting, keeps_the_rules }

// The steps that are charged for each window, rest or hold that's copied.
const steps_per_copy = 64

// Returns singers who have no plan, whatever the others do. It uses at most its stage's share
// of the budget, which it divides equally among the entries.
pub fn refute(choir: Choir, phrase: Phrase, edit budget: Budget) -> List<Size>? {
  claim result is none or is_impossible(choir, phrase)

  entries = Set.of(
    phrase.rests.filter(rest => rest.start > 0 and rest.end < phrase.length).map(rest => rest.end)
  ).keys()
  if entries.is_empty() { return none }
  loan = Budget { steps_left: budget.share(:reentry).steps_left / entries.size }
  for entry in entries {
    blamed = budget.lend(loan, (edit lent) => refute_from(choir, phrase, entry, edit lent))
    if blamed is not none { return blamed }
  }

  none
}

fn refute_from(choir: Choir, phrase: Phrase, entry: Ticks, edit budget: Budget) -> List<Size>? {
  claim if succeeds and result is not none { is_impossible(choir, phrase) }

  budget.spend(steps_per_copy * (phrase.windows.size + phrase.rests.size + phrase.holds.size))
  rests =
    phrase.rests.map(rest => if rest.end <= entry { Stretch { ..rest, start: 0 } } else { rest })
  easier = Phrase { ..phrase, rests }
  :no_plan(singers) = exhaustive.search(choir, easier, edit budget) else return none
  prove every plan: Plan { not keeps_the_rules(choir, phrase, plan) } by {
    longer_rests_lose_no_plan(choir, phrase, easier, plan)
  }

  singers
}

proof fn longer_rests_lose_no_plan(choir: Choir, phrase: Phrase, easier: Phrase, plan: Plan) {
  require easier.length == phrase.length,
    easier.windows == phrase.windows,
    easier.holds == phrase.holds
  require easier.rests.size == phrase.rests.size,
    every at, rest in phrase.rests {
      easier.rests[at].parts == rest.parts
        and easier.rests[at].start <= rest.start
        and easier.rests[at].end == rest.end
    }

  claim if keeps_the_rules(choir, phrase, plan) { keeps_the_rules(choir, easier, plan) }

  prove every part: Size, moment: Int {
    if is_resting(phrase, part, moment) { is_resting(easier, part, moment) }
  }
}
