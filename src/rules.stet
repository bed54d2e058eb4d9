// States the rules that a plan has to keep, for the claims in other modules. Nothing here runs.
import ./beats { Ticks }
import ./lineup { Lineup, gap_is_closed, is_named, ring_is_closed }
import ./music { Choir, Phrase, Plan, Row, Singer, Stretch }

// Whether the singer is taking a breath at any moment from `from` up to `to`.
pub spec fn breathes_in(singer: Singer, starts: [Ticks], from: Int, to: Int) -> Bool {
  any start in starts { start < to and from < start + singer.breath }
}

// A singer's breaths come one after another, and are inside the phrase.
pub spec fn is_in_order(singer: Singer, starts: [Ticks], length: Int) -> Bool {
  (every start in starts { start + singer.breath <= length }) and every later in 0..starts.size {
    every earlier in 0..later { starts[earlier] + singer.breath <= starts[later] }
  }
}

pub spec fn is_for(stretch: Stretch, part: Int) -> Bool {
  stretch.parts.is_empty() or any named in stretch.parts { named == part }
}

// Whether one of the part's rests, or one of its holds, has a moment from `from` up to `to`.
pub spec fn is_marked(stretches: [Stretch], part: Int, from: Int, to: Int) -> Bool {
  any stretch in stretches {
    is_for(stretch, part) and stretch.start < to and from < stretch.end
  }
}

pub spec fn is_resting(phrase: Phrase, part: Int, moment: Int) -> Bool {
  is_marked(phrase.rests, part, moment, moment + 1)
}

// This goes by moments, so rests that touch or overlap are one rest.
pub spec fn rests_through(phrase: Phrase, part: Int, from: Int, to: Int) -> Bool {
  every moment in from..to { is_resting(phrase, part, moment) }
}

// Whether the time from `from` up to `to` meets a rest that opens the phrase, one that closes it,
// or one that's as long as the singer's breathing time.
pub spec fn has_relief(phrase: Phrase, singer: Singer, from: Int, to: Int) -> Bool {
  rests_through(phrase, singer.part, 0, from + 1)
    or rests_through(phrase, singer.part, to - 1, phrase.length)
    or any start in from - singer.breath + 1..to {
      rests_through(phrase, singer.part, start, start + singer.breath)
    }
}

// Every span of the phrase that's too long for the singer has a breath in it, or such a rest.
pub spec fn never_outlasts(phrase: Phrase, singer: Singer, starts: [Ticks]) -> Bool {
  every from in 0..phrase.length - singer.capacity {
    breathes_in(singer, starts, from, from + singer.capacity + 1)
      or has_relief(phrase, singer, from, from + singer.capacity + 1)
  }
}

pub spec fn keeps_holds(phrase: Phrase, singer: Singer, starts: [Ticks]) -> Bool {
  every start in starts {
    not is_marked(phrase.holds, singer.part, start, start + singer.breath)
  }
}

// How many of the choir's first `count` singers are singing the part at a moment.
pub spec fn voices(choir: Choir, plan: Plan, part: Int, moment: Int, count: Int) -> Int {
  if not 0 < count <= min(choir.singers.size, plan.breaths.size) { return 0 }
  singer = choir.singers[count - 1]
  sings =
    singer.part == part and not breathes_in(singer, plan.breaths[count - 1], moment, moment + 1)
  voices(choir, plan, part, moment, count - 1) + if sings { 1 } else { 0 }
}

pub spec fn keeps_minimum(
  choir: Choir,
  phrase: Phrase,
  plan: Plan,
  part: Int,
  minimum: Int,
) -> Bool {
  every moment in 0..phrase.length {
    is_resting(phrase, part, moment)
      or voices(choir, plan, part, moment, choir.singers.size) >= minimum
  }
}

pub spec fn fits(choir: Choir, phrase: Phrase, plan: Plan) -> Bool {
  plan.breaths.size == choir.singers.size
    and every at, singer in choir.singers { is_in_order(singer, plan.breaths[at], phrase.length) }
}

pub spec fn keeps_neighbors_apart(choir: Choir, phrase: Phrase, plan: Plan) -> Bool {
  plan.breaths.size == choir.singers.size and every window in phrase.windows {
    every pair in choir.neighbors {
      not breathes_in(choir.singers[pair.left], plan.breaths[pair.left], window.start, window.end)
        or not breathes_in(
          choir.singers[pair.right],
          plan.breaths[pair.right],
          window.start,
          window.end,
        )
    }
  }
}

pub spec fn keeps_the_rules(choir: Choir, phrase: Phrase, plan: Plan) -> Bool {
  fits(choir, phrase, plan)
    and (every at, singer in choir.singers {
      never_outlasts(phrase, singer, plan.breaths[at])
        and keeps_holds(phrase, singer, plan.breaths[at])
    })
    and (every at, part in choir.parts { keeps_minimum(choir, phrase, plan, at, part.minimum) })
    and keeps_neighbors_apart(choir, phrase, plan)
}

// No plan at all keeps the rules.
pub spec fn is_impossible(choir: Choir, phrase: Phrase) -> Bool {
  every plan: Plan { not keeps_the_rules(choir, phrase, plan) }
}

// The plan has a list for each of the choir's singers. Those of the absent are empty, and the rest
// keep the rules for the choir that's there.
pub spec fn suits(lineup: Lineup, phrase: Phrase, plan: Plan) -> Bool {
  plan.breaths.size == lineup.choir.singers.size
    and (every at, starts in plan.breaths { starts.is_empty() or not lineup.is_absent(at) })
    and keeps_the_rules(lineup.present, phrase, lineup.for_present(plan))
}

// There's a usual plan, and everyone who is there has the same breaths as in it.
pub spec fn keeps_usual_breaths(lineup: Lineup, usual: Plan?, plan: Plan) -> Bool {
  usual is some(before)
    and before.breaths.size == lineup.choir.singers.size
    and plan.breaths.size == lineup.choir.singers.size
    and every at, starts in plan.breaths { lineup.is_absent(at) or starts == before.breaths[at] }
}

// The rest of this file says what must never happen, without using the rules' own terms.

pub spec fn spoils_no_hold(choir: Choir, phrase: Phrase, plan: Plan) -> Bool {
  plan.breaths.size == choir.singers.size and every at, singer in choir.singers {
    every start in plan.breaths[at] {
      every hold in phrase.holds {
        start + singer.breath <= hold.start
          or hold.end <= start
          or (hold.parts.size > 0 and not hold.parts.has(singer.part))
      }
    }
  }
}

spec fn sings_at(phrase: Phrase, singer: Singer, moment: Int) -> Bool {
  0 <= moment < phrase.length and every rest in phrase.rests {
    not rest.start <= moment < rest.end or (rest.parts.size > 0 and not rest.parts.has(singer.part))
  }
}

// From one sung moment to another, the singer is never silent for long enough to breathe.
spec fn has_no_time_to_breathe(phrase: Phrase, singer: Singer, first: Int, last: Int) -> Bool {
  sings_at(phrase, singer, first) and sings_at(phrase, singer, last) and every from in first..last {
    any moment in from..from + singer.breath { sings_at(phrase, singer, moment) }
  }
}

// Whoever would run out between two such moments is given a breath between them.
pub spec fn strands_nobody(choir: Choir, phrase: Phrase, plan: Plan) -> Bool {
  plan.breaths.size == choir.singers.size and every at, singer in choir.singers {
    every first in 0..phrase.length {
      every last in first + singer.capacity..phrase.length {
        if has_no_time_to_breathe(phrase, singer, first, last) {
          any start in plan.breaths[at] { first - singer.breath < start <= last }
        }
      }
    }
  }
}

pub proof fn short_rests_give_no_air(choir: Choir, phrase: Phrase, plan: Plan) {
  require keeps_the_rules(choir, phrase, plan)
  claim strands_nobody(choir, phrase, plan)

  prove every singer in choir.singers {
    every first in 0..phrase.length {
      every last in first + singer.capacity..phrase.length {
        if has_no_time_to_breathe(phrase, singer, first, last) {
          not has_relief(phrase, singer, first, first + singer.capacity + 1)
        }
      }
    }
  }
}

// With just the named singers away, none of them has a breath, and each of the others can sing
// their own.
pub spec fn asks_only_those_there(
  choir: Choir,
  absent: [Text],
  phrase: Phrase,
  plan: Plan,
) -> Bool {
  plan.breaths.size == choir.singers.size and every at, singer in choir.singers {
    if is_named(singer, absent) {
      plan.breaths[at].is_empty()
    } else {
      never_outlasts(phrase, singer, plan.breaths[at])
        and keeps_holds(phrase, singer, plan.breaths[at])
    }
  }
}

// If two singers of a row breathe in one window, someone who is there stands between them.
pub spec fn leaves_no_hole(
  choir: Choir,
  row: [Size],
  absent: [Text],
  phrase: Phrase,
  plan: Plan,
) -> Bool {
  plan.breaths.size == choir.singers.size
    and (every at in row { at < choir.singers.size })
    and every window in phrase.windows {
      every last, right in row {
        every first, left in row[..last] {
          if left != right
              and breathes_in(choir.singers[left], plan.breaths[left], window.start, window.end)
              and breathes_in(choir.singers[right], plan.breaths[right], window.start, window.end) {
            any between in first + 1..last { not is_named(choir.singers[row[between]], absent) }
          }
        }
      }
    }
}

// If two singers of a ring breathe in one window, someone who is there also stands between them
// the other way round, past the place where the ring joins.
pub spec fn leaves_no_ring_open(
  choir: Choir,
  row: [Size],
  absent: [Text],
  phrase: Phrase,
  plan: Plan,
) -> Bool {
  plan.breaths.size == choir.singers.size
    and (every at in row { at < choir.singers.size })
    and every window in phrase.windows {
      every last, right in row {
        every first, left in row[..last] {
          if row[0] == row[row.size - 1]
              and left != right
              and breathes_in(choir.singers[left], plan.breaths[left], window.start, window.end)
              and breathes_in(choir.singers[right], plan.breaths[right], window.start, window.end) {
            any at in 0..row.size {
              not first <= at <= last and not is_named(choir.singers[row[at]], absent)
            }
          }
        }
      }
    }
}

pub proof fn absences_do_no_harm(
  lineup: Lineup,
  rows: [Row],
  absent: [Text],
  phrase: Phrase,
  plan: Plan,
) {
  require lineup.is_for(lineup.choir, rows, absent), suits(lineup, phrase, plan)
  require every row in rows {
    every at in row { at < lineup.choir.singers.size }
  }

  claim asks_only_those_there(lineup.choir, absent, phrase, plan)
  claim absent.is_empty()
    or every row in rows { leaves_no_hole(lineup.choir, row, absent, phrase, plan) }
  claim absent.is_empty()
    or every row in rows { leaves_no_ring_open(lineup.choir, row, absent, phrase, plan) }

  if absent.is_empty() { return }
  prove every row in rows {
    every last in 0..row.size {
      every first in 0..last {
        if row[first] != row[last]
            and not lineup.is_absent(row[first])
            and not lineup.is_absent(row[last])
            and every between in first + 1..last { lineup.is_absent(row[between]) } {
          any pair in lineup.present.neighbors {
            lineup.places[row[first]] == pair.left and lineup.places[row[last]] == pair.right
          }
        }
      }
    }
  } by {
    gap_is_closed(lineup, rows, absent, row, first, last)
  }

  prove every row in rows {
    every last in 0..row.size {
      every first in 0..last {
        if row[0] == row[row.size - 1]
            and row[first] != row[last]
            and not lineup.is_absent(row[first])
            and not lineup.is_absent(row[last])
            and every at in 0..row.size { first <= at <= last or lineup.is_absent(row[at]) } {
          any pair in lineup.present.neighbors {
            lineup.places[row[last]] == pair.left and lineup.places[row[first]] == pair.right
          }
        }
      }
    }
  } by {
    ring_is_closed(lineup, rows, absent, row, first, last)
  }
}
