// Plans the breaths of one phrase.
import ./budget { Budget, OutOfSteps }
import ./check
import ./exhaustive
import ./grid { Grid }
import ./lineup { Lineup }
import ./music { Choir, Phrase, Plan }
import ./negotiation
import ./obstacles { Obstacle }
import ./reentry
import ./rules
import ./smoothing

pub type Cause = impossible(Obstacle) | gave_up
pub data NoPlan { phrase: Text, cause: Cause }

pub Cause is Shown {
  fn text(self) -> Text {
    match self {
      :impossible(obstacle) => "impossible: {obstacle}"
      :gave_up => "the search gave up, so there may still be a plan"
    }
  }
}

pub NoPlan is Shown {
  fn text(self) -> Text { "{@phrase}: {@cause}" }
}

pub const default_steps = 2_000_000_000

// Plans a phrase that everyone starts on full lungs. The search gives up after `steps`.
pub fn plan(choir: Choir, phrase: Phrase, steps: Size = default_steps) -> Plan fails NoPlan {
  claim if succeeds { rules.keeps_the_rules(choir, phrase, result) }
  claim if fails NoPlan(failure) { failure.phrase == phrase.name }
  claim if fails NoPlan(failure) and failure.cause is :impossible(_) {
    rules.is_impossible(choir, phrase)
  }

  proposed = propose(choir, phrase, steps) catch e {
    cause: Cause = match e {
      Obstacle(obstacle) => :impossible(obstacle)
      OutOfSteps(_) => :gave_up
    }

    fail NoPlan { phrase: phrase.name, cause }
  }

  if not check.is_valid(choir, phrase, proposed) { panic("a search proposed a wrong plan") }
  proposed
}

// A plan for those who are there, and whether it replaces the one for the whole choir.
pub data Revision { plan: Plan, is_afresh: Bool }

// Plans a phrase for those who are there, and gives the absent no breaths. The others keep the
// breaths that they'd have with nobody absent, if those still keep the rules.
pub fn plan_for(lineup: Lineup, phrase: Phrase, steps: Size = default_steps) -> Revision
    fails NoPlan {
  claim if succeeds { rules.suits(lineup, phrase, result.plan) }
  claim if fails NoPlan(failure) { failure.phrase == phrase.name }
  claim if fails NoPlan(failure) and failure.cause is :impossible(_) {
    rules.is_impossible(lineup.present, phrase)
  }

  // Breaths change only when they have to, and never without saying so.
  claim if (plan(lineup.choir, phrase, steps) catch _ { none }) is some(usual)
      and rules.keeps_the_rules(lineup.present, phrase, lineup.for_present(usual)) {
    succeeds and rules.keeps_usual_breaths(lineup, usual, result.plan)
  }

  claim if succeeds {
    usual = plan(lineup.choir, phrase, steps) catch _ { none }
    result.is_afresh == not rules.keeps_usual_breaths(lineup, usual, result.plan)
  }

  if lineup.is_complete() {
    return Revision { plan: plan(lineup.choir, phrase, steps), is_afresh: false }
  }

  kept = keep_breaths(lineup, phrase, steps)
  is_afresh = kept is none
  Revision { plan: lineup.for_everyone(kept else plan(lineup.present, phrase, steps)), is_afresh }
}

fn keep_breaths(lineup: Lineup, phrase: Phrase, steps: Size) -> Plan? {
  // An absent singer may be the very one who left the whole choir without a plan.
  usual = plan(lineup.choir, phrase, steps) catch NoPlan(_) { return none }
  kept = lineup.for_present(usual)
  if check.is_valid(lineup.present, phrase, kept) { kept } else { none }
}

fn propose(choir: Choir, phrase: Phrase, steps: Size) -> Plan {
  var budget = Budget { steps_left: steps }
  if obstacles.find(choir, phrase, edit budget) is some(obstacle) { fail obstacle }
  grid = Grid.new(choir, phrase)
  found = search(grid.choir, grid.phrase, budget.share(:search))
  grid.to_ticks(smoothing.smooth(grid.choir, grid.phrase, found, budget.share(:smoothing)))
}

// A short exhaustive search settles small phrases either way. Negotiation is far better at finding
// a plan for a large or tight one, so if that fails too, the phrase is probably impossible. The
// last resort tries to show that, first from the parts' entries after their rests, and then by a
// long exhaustive search of the whole phrase, which may still find a plan.
fn search(choir: Choir, phrase: Phrase, budget: Budget) -> Plan {
  search_exhaustively(choir, phrase, budget.share(:short_exhaustive)) catch OutOfSteps(_) {
    negotiation.search(choir, phrase, budget.share(:negotiation)) catch OutOfSteps(_) {
      var last_share = budget.share(:last_resort)
      if reentry.refute(choir, phrase, edit last_share) is some(singers) {
        fail clash_of(choir, singers)
      }

      search_exhaustively(choir, phrase, last_share)
    }
  }
}

fn search_exhaustively(choir: Choir, phrase: Phrase, allowance: Budget) -> Plan {
  var budget = copy allowance
  match exhaustive.search(choir, phrase, edit budget) {
    :found(found) => found
    :no_plan(singers) => fail clash_of(choir, singers)
  }
}

fn clash_of(choir: Choir, singers: [Size]) -> Obstacle {
  :breaths_clash(singers.map(at => choir.singers[at].name))
}
