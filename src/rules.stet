// States the rules that a plan has to keep, for the claims in other modules. Nothing here runs.
import ./beats { Ticks }
import ./music { Choir, Phrase, Plan, Singer }

// Whether the singer is taking a breath at any moment from `from` up to `to`.
pub spec fn breathes_in(singer: Singer, starts: [Ticks], from: Int, to: Int) -> Bool {
  any start in starts { start < to and from < start + singer.breath }
}

// A singer's breaths come one after another, and are inside the phrase.
pub spec fn is_in_order(singer: Singer, starts: [Ticks], length: Int) -> Bool {
  (every start in starts { start + singer.breath <= length }) and every later in 0..starts.size {
    every earlier in 0..later { starts[earlier] + singer.breath <= starts[later] }
  }
}

// Every stretch of the phrase that's too long for the singer has a breath in it.
pub spec fn never_outlasts(singer: Singer, starts: [Ticks], length: Int) -> Bool {
  every from in 0..length - singer.capacity {
    breathes_in(singer, starts, from, from + singer.capacity + 1)
  }
}

// How many of the choir's first `count` singers are singing the part at a moment.
pub spec fn voices(choir: Choir, plan: Plan, part: Int, moment: Int, count: Int) -> Int {
  if not 0 < count <= min(choir.singers.size, plan.breaths.size) { return 0 }
  singer = choir.singers[count - 1]
  sings =
    singer.part == part and not breathes_in(singer, plan.breaths[count - 1], moment, moment + 1)
  voices(choir, plan, part, moment, count - 1) + if sings { 1 } else { 0 }
}

pub spec fn keeps_minimum(choir: Choir, plan: Plan, part: Int, minimum: Int, length: Int) -> Bool {
  every moment in 0..length {
    voices(choir, plan, part, moment, choir.singers.size) >= minimum
  }
}

pub spec fn fits(choir: Choir, phrase: Phrase, plan: Plan) -> Bool {
  plan.breaths.size == choir.singers.size
    and every at, singer in choir.singers { is_in_order(singer, plan.breaths[at], phrase.length) }
}

pub spec fn keeps_neighbors_apart(choir: Choir, phrase: Phrase, plan: Plan) -> Bool {
  plan.breaths.size == choir.singers.size and every window in phrase.windows {
    every pair in choir.neighbors {
      not breathes_in(choir.singers[pair.left], plan.breaths[pair.left], window.start, window.end)
        or not breathes_in(
          choir.singers[pair.right],
          plan.breaths[pair.right],
          window.start,
          window.end,
        )
    }
  }
}

pub spec fn keeps_the_rules(choir: Choir, phrase: Phrase, plan: Plan) -> Bool {
  fits(choir, phrase, plan)
    and (every at, singer in choir.singers {
      never_outlasts(singer, plan.breaths[at], phrase.length)
    })
    and (every at, part in choir.parts {
      keeps_minimum(choir, plan, at, part.minimum, phrase.length)
    })
    and keeps_neighbors_apart(choir, phrase, plan)
}

// No plan at all keeps the rules.
pub spec fn is_impossible(choir: Choir, phrase: Phrase) -> Bool {
  every plan: Plan { not keeps_the_rules(choir, phrase, plan) }
}
