// States the rules that a plan has to keep, and checks a plan against them. The searches aren't
// proved, so no plan leaves the library without passing this check.
import ./beats { Ticks }
import ./music { Choir, Phrase, Plan, Singer }

// Whether the singer is taking a breath at any moment from `from` up to `to`.
spec fn breathes_in(singer: Singer, starts: [Ticks], from: Int, to: Int) -> Bool {
  any start in starts { start < to and from < start + singer.breath }
}

// A singer's breaths come one after another, and are inside the phrase.
spec fn is_in_order(singer: Singer, starts: [Ticks], length: Int) -> Bool {
  (every start in starts { start + singer.breath <= length }) and every later in 0..starts.size {
    every earlier in 0..later { starts[earlier] + singer.breath <= starts[later] }
  }
}

// Every stretch of the phrase that's too long for the singer has a breath in it.
spec fn never_outlasts(singer: Singer, starts: [Ticks], length: Int) -> Bool {
  every from in 0..length - singer.capacity {
    breathes_in(singer, starts, from, from + singer.capacity + 1)
  }
}

// How many of the choir's first `count` singers are singing the part at a moment.
spec fn voices(choir: Choir, plan: Plan, part: Int, moment: Int, count: Int) -> Int {
  if not 0 < count <= min(choir.singers.size, plan.breaths.size) { return 0 }
  singer = choir.singers[count - 1]
  sings =
    singer.part == part and not breathes_in(singer, plan.breaths[count - 1], moment, moment + 1)
  voices(choir, plan, part, moment, count - 1) + if sings { 1 } else { 0 }
}

spec fn keeps_minimum(choir: Choir, plan: Plan, part: Int, minimum: Int, length: Int) -> Bool {
  every moment in 0..length {
    voices(choir, plan, part, moment, choir.singers.size) >= minimum
  }
}

spec fn fits(choir: Choir, phrase: Phrase, plan: Plan) -> Bool {
  plan.breaths.size == choir.singers.size
    and every at, singer in choir.singers { is_in_order(singer, plan.breaths[at], phrase.length) }
}

spec fn keeps_neighbors_apart(choir: Choir, phrase: Phrase, plan: Plan) -> Bool {
  plan.breaths.size == choir.singers.size and every window in phrase.windows {
    every pair in choir.neighbors {
      not breathes_in(choir.singers[pair.left], plan.breaths[pair.left], window.start, window.end)
        or not breathes_in(
          choir.singers[pair.right],
          plan.breaths[pair.right],
          window.start,
          window.end,
        )
    }
  }
}

pub spec fn keeps_the_rules(choir: Choir, phrase: Phrase, plan: Plan) -> Bool {
  fits(choir, phrase, plan)
    and (every at, singer in choir.singers {
      never_outlasts(singer, plan.breaths[at], phrase.length)
    })
    and (every at, part in choir.parts {
      keeps_minimum(choir, plan, at, part.minimum, phrase.length)
    })
    and keeps_neighbors_apart(choir, phrase, plan)
}

pub fn is_valid(choir: Choir, phrase: Phrase, plan: Plan) -> Bool {
  claim if result { keeps_the_rules(choir, phrase, plan) }

  if plan.breaths.size != choir.singers.size { return false }
  for at, singer in choir.singers {
    if not is_singable(singer, plan.breaths[at], phrase.length) { return false }
  }

  for part in 0..choir.parts.size {
    if not has_enough_voices(choir, phrase, plan, part) { return false }
  }

  are_neighbors_apart(choir, phrase, plan)
}

fn is_singable(singer: Singer, starts: [Ticks], length: Ticks) -> Bool {
  claim if result {
    is_in_order(singer, starts, length) and never_outlasts(singer, starts, length)
  }

  var resumed = 0
  for at, start in starts {
    invariant 0 <= resumed <= length and is_in_order(singer, starts[..at], resumed)
    invariant every from in 0..resumed {
      breathes_in(singer, starts, from, from + singer.capacity + 1)
    }

    if not resumed <= start <= resumed + singer.capacity { return false }
    resumed = start + singer.breath
    if resumed > length { return false }
  }

  length - resumed <= singer.capacity
}

// Returns the first moment, from `from` on, at which the singer is breathing, or else the phrase's
// end.
fn next_silence(singer: Singer, starts: [Ticks], from: Int, length: Ticks) -> Int {
  proved require 0 <= from < length and is_in_order(singer, starts, length)
  claim from <= result <= length
  claim result == from or not breathes_in(singer, starts, from, result)

  next = starts.partition_point(start => start + singer.breath <= from)
  if next < starts.size { max(starts[next], from) } else { length }
}

fn has_enough_voices(choir: Choir, phrase: Phrase, plan: Plan, part: Size) -> Bool {
  proved require part < choir.parts.size and fits(choir, phrase, plan)
  claim if result {
    keeps_minimum(choir, plan, part, choir.parts[part].minimum, phrase.length)
  }

  // The voices that are heard at `from` all last until `to`, so the moments between need no look.
  var from = 0
  while from < phrase.length {
    var heard = 0, to: Int = phrase.length
    for at, singer in choir.singers {
      invariant every moment in from..to { voices(choir, plan, part, moment, at) >= heard }

      if singer.part != part { continue }
      silence = next_silence(singer, plan.breaths[at], from, phrase.length)
      if silence == from { continue }
      heard += 1
      to = min(to, silence)
    }

    if heard < choir.parts[part].minimum { return false }
    from = to
  }

  true
}

fn are_neighbors_apart(choir: Choir, phrase: Phrase, plan: Plan) -> Bool {
  proved require fits(choir, phrase, plan)
  claim if result { keeps_neighbors_apart(choir, phrase, plan) }

  phrase.windows.all(window => choir.neighbors.all(pair => {
    left =
      next_silence(choir.singers[pair.left], plan.breaths[pair.left], window.start, phrase.length)
    right =
      next_silence(choir.singers[pair.right], plan.breaths[pair.right], window.start, phrase.length)
    left >= window.end or right >= window.end
  }))
}
