// Proves that a phrase with a plan has a lean one, in which no breath is needless. So a search only
// has to rule those out. Nothing here runs.
import ../beats { Ticks }
import ../course { lasts, may_start, needs_breath }
import ../music { Choir, Phrase, Plan, Singer }
import ../rules {
  breathes_in, is_in_order, is_impossible, keeps_holds, keeps_minimum, keeps_neighbors_apart,
  keeps_the_rules, never_outlasts, rests_through, voices,
}

// When the singer resumes after their first `count` breaths.
pub spec fn resumes_at(starts: [Ticks], breath: Int, count: Int) -> Int {
  if 0 < count <= starts.size { starts[count - 1] + breath } else { 0 }
}

// The rules for one singer, stated from each breath to the next.
pub spec fn gets_through(phrase: Phrase, singer: Singer, starts: [Ticks]) -> Bool {
  (every at, start in starts {
    resumes_at(starts, singer.breath, at) <= start
      and lasts(phrase, singer, resumes_at(starts, singer.breath, at), start)
      and may_start(phrase, singer, start)
  }) and lasts(phrase, singer, resumes_at(starts, singer.breath, starts.size), phrase.length)
}

// Without this breath, the singer couldn't reach the next one, or the phrase's end.
pub spec fn is_needed(phrase: Phrase, singer: Singer, starts: [Ticks], at: Int) -> Bool {
  next = starts.get(at + 1) else phrase.length
  not lasts(phrase, singer, resumes_at(starts, singer.breath, at), next)
}

pub spec fn is_lean(phrase: Phrase, singer: Singer, starts: [Ticks]) -> Bool {
  gets_through(phrase, singer, starts)
    and every at in 0..starts.size { is_needed(phrase, singer, starts, at) }
}

pub spec fn is_lean_plan(choir: Choir, phrase: Phrase, plan: Plan) -> Bool {
  keeps_the_rules(choir, phrase, plan)
    and every at, singer in choir.singers { is_lean(phrase, singer, plan.breaths[at]) }
}

pub proof fn lean_plans_are_enough(choir: Choir, phrase: Phrase) {
  require every plan: Plan { not is_lean_plan(choir, phrase, plan) }
  claim is_impossible(choir, phrase)

  prove every plan: Plan { not keeps_the_rules(choir, phrase, plan) } by {
    thinning_keeps_the_rules(choir, phrase, plan)
  }
}

proof fn rules_by_breath(phrase: Phrase, singer: Singer, starts: [Ticks]) {
  claim gets_through(phrase, singer, starts)
    == (is_in_order(singer, starts, phrase.length)
      and never_outlasts(phrase, singer, starts)
      and keeps_holds(phrase, singer, starts))
}

// A rest that had room for the whole breath would give the singer air without it.
pub proof fn each_breath_is_heard(phrase: Phrase, singer: Singer, starts: [Ticks], at: Size) {
  require is_lean(phrase, singer, starts), at < starts.size
  claim not rests_through(phrase, singer.part, starts[at], starts[at] + singer.breath)
}

// A span that needs a breath has one that starts where the singer may.
pub proof fn need_is_met(phrase: Phrase, singer: Singer, starts: [Ticks], from: Int) {
  require gets_through(phrase, singer, starts), needs_breath(phrase, singer, from)
  claim any start in from - singer.breath + 1..=from + singer.capacity {
    may_start(phrase, singer, start)
  }

  rules_by_breath(phrase, singer, starts)
}

// Leaves out needless breaths until there are none.
spec fn thinned(phrase: Phrase, singer: Singer, starts: [Ticks]) -> [Ticks] {
  decreases starts.size
  claim result.size <= starts.size and every start in result { starts.has(start) }
  claim if gets_through(phrase, singer, starts) { is_lean(phrase, singer, result) }

  for at in 0..starts.size {
    if not is_needed(phrase, singer, starts, at) {
      return thinned(phrase, singer, starts.without(at))
    }
  }

  starts
}

spec fn thinned_plan(choir: Choir, phrase: Phrase, plan: Plan) -> Plan {
  require plan.breaths.size == choir.singers.size

  Plan {
    breaths: range_list(0, choir.singers.size)
      .map(at => thinned(phrase, choir.singers[at], plan.breaths[at])),
  }
}

proof fn thinning_keeps_the_rules(choir: Choir, phrase: Phrase, plan: Plan) {
  require keeps_the_rules(choir, phrase, plan)
  claim is_lean_plan(choir, phrase, thinned_plan(choir, phrase, plan))

  thin = thinned_plan(choir, phrase, plan)
  prove every at, singer in choir.singers {
    is_lean(phrase, singer, thin.breaths[at])
      and is_in_order(singer, thin.breaths[at], phrase.length)
      and never_outlasts(phrase, singer, thin.breaths[at])
      and keeps_holds(phrase, singer, thin.breaths[at])
  } by {
    rules_by_breath(phrase, singer, plan.breaths[at])
  }

  prove every at, part in choir.parts { keeps_minimum(choir, phrase, thin, at, part.minimum) } by {
    prove every moment in 0..phrase.length {
      voices(choir, thin, at, moment, choir.singers.size)
        >= voices(choir, plan, at, moment, choir.singers.size)
    } by {
      fewer_breaths_leave_more_voices(choir, plan, thin, at, moment, choir.singers.size)
    }
  }
}

proof fn fewer_breaths_leave_more_voices(
  choir: Choir,
  plan: Plan,
  thin: Plan,
  part: Int,
  moment: Int,
  count: Int,
) {
  require thin.breaths.size == plan.breaths.size
  require every at, starts in thin.breaths {
    every start in starts { plan.breaths[at].has(start) }
  }

  claim voices(choir, thin, part, moment, count) >= voices(choir, plan, part, moment, count)
}
