// States the rules that a plan has to keep, for the claims in other modules. Nothing here runs.
//
// Start from `keeps_the_rules`, or from `suits` for a night with absences. proofs/harms.stet checks
// these rules against a second account of what must never happen.
import ./beats { Ticks }
import ./lineup { Lineup }
import ./music { Choir, Phrase, Plan, Singer, Stretch }

// Whether the singer is taking a breath at any moment from `from` up to `to`.
pub spec fn breathes_in(singer: Singer, starts: [Ticks], from: Int, to: Int) -> Bool {
  any start in starts { start < to and from < start + singer.breath }
}

// A singer's breaths come one after another, and are inside the phrase.
pub spec fn is_in_order(singer: Singer, starts: [Ticks], length: Int) -> Bool {
  (every start in starts { start + singer.breath <= length }) and every later in 0..starts.size {
    every earlier in 0..later { starts[earlier] + singer.breath <= starts[later] }
  }
}

pub spec fn is_for(stretch: Stretch, part: Int) -> Bool {
  stretch.parts.is_empty() or any named in stretch.parts { named == part }
}

// Whether one of the part's rests, or one of its holds, has a moment from `from` up to `to`.
pub spec fn is_marked(stretches: [Stretch], part: Int, from: Int, to: Int) -> Bool {
  any stretch in stretches {
    is_for(stretch, part) and stretch.start < to and from < stretch.end
  }
}

pub spec fn is_resting(phrase: Phrase, part: Int, moment: Int) -> Bool {
  is_marked(phrase.rests, part, moment, moment + 1)
}

// This goes by moments, so rests that touch or overlap are one rest.
pub spec fn rests_through(phrase: Phrase, part: Int, from: Int, to: Int) -> Bool {
  every moment in from..to { is_resting(phrase, part, moment) }
}

// Whether the time from `from` up to `to` meets a rest that opens the phrase, one that closes it,
// or one that's as long as the singer's breathing time.
pub spec fn has_relief(phrase: Phrase, singer: Singer, from: Int, to: Int) -> Bool {
  rests_through(phrase, singer.part, 0, from + 1)
    or rests_through(phrase, singer.part, to - 1, phrase.length)
    or any start in from - singer.breath + 1..to {
      rests_through(phrase, singer.part, start, start + singer.breath)
    }
}

// Every span of the phrase that's too long for the singer has a breath in it, or such a rest.
pub spec fn never_outlasts(phrase: Phrase, singer: Singer, starts: [Ticks]) -> Bool {
  every from in 0..phrase.length - singer.capacity {
    breathes_in(singer, starts, from, from + singer.capacity + 1)
      or has_relief(phrase, singer, from, from + singer.capacity + 1)
  }
}

pub spec fn keeps_holds(phrase: Phrase, singer: Singer, starts: [Ticks]) -> Bool {
  every start in starts {
    not is_marked(phrase.holds, singer.part, start, start + singer.breath)
  }
}

// How many of the choir's first `count` singers are singing the part at a moment.
pub spec fn voices(choir: Choir, plan: Plan, part: Int, moment: Int, count: Int) -> Int {
  if not 0 < count <= min(choir.singers.size, plan.breaths.size) { return 0 }
  singer = choir.singers[count - 1]
  sings =
    singer.part == part and not breathes_in(singer, plan.breaths[count - 1], moment, moment + 1)
  voices(choir, plan, part, moment, count - 1) + if sings { 1 } else { 0 }
}

pub spec fn keeps_minimum(
  choir: Choir,
  phrase: Phrase,
  plan: Plan,
  part: Int,
  minimum: Int,
) -> Bool {
  every moment in 0..phrase.length {
    is_resting(phrase, part, moment)
      or voices(choir, plan, part, moment, choir.singers.size) >= minimum
  }
}

pub spec fn fits(choir: Choir, phrase: Phrase, plan: Plan) -> Bool {
  plan.breaths.size == choir.singers.size
    and every at, singer in choir.singers { is_in_order(singer, plan.breaths[at], phrase.length) }
}

pub spec fn keeps_neighbors_apart(choir: Choir, phrase: Phrase, plan: Plan) -> Bool {
  plan.breaths.size == choir.singers.size and every window in phrase.windows {
    every pair in choir.neighbors {
      not breathes_in(choir.singers[pair.left], plan.breaths[pair.left], window.start, window.end)
        or not breathes_in(
          choir.singers[pair.right],
          plan.breaths[pair.right],
          window.start,
          window.end,
        )
    }
  }
}

pub spec fn keeps_the_rules(choir: Choir, phrase: Phrase, plan: Plan) -> Bool {
  fits(choir, phrase, plan)
    and (every at, singer in choir.singers {
      never_outlasts(phrase, singer, plan.breaths[at])
        and keeps_holds(phrase, singer, plan.breaths[at])
    })
    and (every at, part in choir.parts { keeps_minimum(choir, phrase, plan, at, part.minimum) })
    and keeps_neighbors_apart(choir, phrase, plan)
}

// No plan at all keeps the rules.
pub spec fn is_impossible(choir: Choir, phrase: Phrase) -> Bool {
  every plan: Plan { not keeps_the_rules(choir, phrase, plan) }
}

// The plan has a list for each of the choir's singers. Those of the absent are empty, and the rest
// keep the rules for the choir that's there.
pub spec fn suits(lineup: Lineup, phrase: Phrase, plan: Plan) -> Bool {
  plan.breaths.size == lineup.choir.singers.size
    and (every at, starts in plan.breaths { starts.is_empty() or not lineup.is_absent(at) })
    and keeps_the_rules(lineup.present, phrase, lineup.for_present(plan))
}

// There's a usual plan, and everyone who is there has the same breaths as in it.
pub spec fn keeps_usual_breaths(lineup: Lineup, usual: Plan?, plan: Plan) -> Bool {
  usual is some(before)
    and before.breaths.size == lineup.choir.singers.size
    and plan.breaths.size == lineup.choir.singers.size
    and every at, starts in plan.breaths { lineup.is_absent(at) or starts == before.breaths[at] }
}
