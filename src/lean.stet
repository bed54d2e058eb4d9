// Proves that a phrase with a plan has a lean one, in which no breath is needless. So a search only
// has to rule those out. Nothing here runs.
import ./beats { Ticks }
import ./music { Choir, Phrase, Plan, Singer }
import ./rules {
  breathes_in, is_in_order, is_impossible, keeps_minimum, keeps_neighbors_apart, keeps_the_rules,
  never_outlasts, voices,
}

// When the singer resumes after their first `count` breaths.
pub spec fn resumes_at(starts: [Ticks], breath: Int, count: Int) -> Int {
  if 0 < count <= starts.size { starts[count - 1] + breath } else { 0 }
}

// The rules for one singer, stated from each breath to the next.
pub spec fn gets_through(starts: [Ticks], capacity: Int, breath: Int, length: Int) -> Bool {
  (every at, start in starts {
    0 <= start - resumes_at(starts, breath, at) <= capacity and start + breath <= length
  }) and length - resumes_at(starts, breath, starts.size) <= capacity
}

// No breath could be reached without the one before it.
pub spec fn needs_each(starts: [Ticks], capacity: Int, breath: Int) -> Bool {
  every at in 1..starts.size { starts[at] - resumes_at(starts, breath, at - 1) > capacity }
}

pub spec fn is_lean(singer: Singer, starts: [Ticks], length: Int) -> Bool {
  gets_through(starts, singer.capacity, singer.breath, length)
    and needs_each(starts, singer.capacity, singer.breath)
}

pub spec fn is_lean_plan(choir: Choir, phrase: Phrase, plan: Plan) -> Bool {
  keeps_the_rules(choir, phrase, plan)
    and every at, singer in choir.singers { is_lean(singer, plan.breaths[at], phrase.length) }
}

pub proof fn lean_plans_are_enough(choir: Choir, phrase: Phrase) {
  require every plan: Plan { not is_lean_plan(choir, phrase, plan) }
  claim is_impossible(choir, phrase)

  prove every plan: Plan { not keeps_the_rules(choir, phrase, plan) } by {
    thinning_keeps_the_rules(choir, phrase, plan)
  }
}

pub proof fn rules_by_breath(phrase: Phrase, singer: Singer, starts: [Ticks]) {
  claim gets_through(starts, singer.capacity, singer.breath, phrase.length)
    == (is_in_order(singer, starts, phrase.length) and never_outlasts(phrase, singer, starts))

  if is_in_order(singer, starts, phrase.length) and never_outlasts(phrase, singer, starts) {
    prove every at in 0..=starts.size {
      (starts.get(at) else phrase.length) - resumes_at(starts, singer.breath, at) <= singer.capacity
    } by {
      from = resumes_at(starts, singer.breath, at)
      prove not breathes_in(singer, starts, from, from + singer.capacity + 1)
    }
  }
}

// Leaves out needless breaths until there are none.
spec fn thinned(singer: Singer, starts: [Ticks]) -> [Ticks] {
  decreases starts.size
  claim needs_each(result, singer.capacity, singer.breath)
  claim result.size <= starts.size and every start in result { starts.has(start) }
  claim every length: Int {
    if gets_through(starts, singer.capacity, singer.breath, length) {
      gets_through(result, singer.capacity, singer.breath, length)
    }
  }

  for at in 1..starts.size {
    if starts[at] - resumes_at(starts, singer.breath, at - 1) <= singer.capacity {
      return thinned(singer, starts.without(at - 1))
    }
  }

  starts
}

spec fn thinned_plan(choir: Choir, plan: Plan) -> Plan {
  require plan.breaths.size == choir.singers.size

  Plan {
    breaths: range_list(0, choir.singers.size)
      .map(at => thinned(choir.singers[at], plan.breaths[at])),
  }
}

proof fn thinning_keeps_the_rules(choir: Choir, phrase: Phrase, plan: Plan) {
  require keeps_the_rules(choir, phrase, plan)
  claim is_lean_plan(choir, phrase, thinned_plan(choir, plan))

  thin = thinned_plan(choir, plan)
  prove every at, singer in choir.singers {
    is_lean(singer, thin.breaths[at], phrase.length)
      and is_in_order(singer, thin.breaths[at], phrase.length)
      and never_outlasts(phrase, singer, thin.breaths[at])
  } by {
    rules_by_breath(phrase, singer, plan.breaths[at])
  }

  prove every at, part in choir.parts { keeps_minimum(choir, phrase, thin, at, part.minimum) } by {
    prove every moment in 0..phrase.length {
      voices(choir, thin, at, moment, choir.singers.size)
        >= voices(choir, plan, at, moment, choir.singers.size)
    } by {
      fewer_breaths_leave_more_voices(choir, plan, thin, at, moment, choir.singers.size)
    }
  }
}

proof fn fewer_breaths_leave_more_voices(
  choir: Choir,
  plan: Plan,
  thin: Plan,
  part: Int,
  moment: Int,
  count: Int,
) {
  require thin.breaths.size == plan.breaths.size
  require every at, starts in thin.breaths {
    every start in starts { plan.breaths[at].has(start) }
  }

  claim voices(choir, thin, part, moment, count) >= voices(choir, plan, part, moment, count)
}
