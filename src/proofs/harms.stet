// Says what must never happen to a choir, in other terms than rules.stet uses, and proves that a
// plan that keeps the rules does none of it. Every other proof takes the rules as given, so this is
// where a slip in them would show. Nothing here runs.
import ../lineup { Lineup, gap_is_closed, is_named, ring_is_closed }
import ../music { Choir, Phrase, Plan, Row, Singer }
import ../rules { breathes_in, has_relief, keeps_holds, keeps_the_rules, never_outlasts, suits }

pub spec fn spoils_no_hold(choir: Choir, phrase: Phrase, plan: Plan) -> Bool {
  plan.breaths.size == choir.singers.size and every at, singer in choir.singers {
    every start in plan.breaths[at] {
      every hold in phrase.holds {
        start + singer.breath <= hold.start
          or hold.end <= start
          or (hold.parts.size > 0 and not hold.parts.has(singer.part))
      }
    }
  }
}

spec fn sings_at(phrase: Phrase, singer: Singer, moment: Int) -> Bool {
  0 <= moment < phrase.length and every rest in phrase.rests {
    not rest.start <= moment < rest.end or (rest.parts.size > 0 and not rest.parts.has(singer.part))
  }
}

// From one sung moment to another, the singer is never silent for long enough to breathe.
spec fn has_no_time_to_breathe(phrase: Phrase, singer: Singer, first: Int, last: Int) -> Bool {
  sings_at(phrase, singer, first) and sings_at(phrase, singer, last) and every from in first..last {
    any moment in from..from + singer.breath { sings_at(phrase, singer, moment) }
  }
}

// Whoever would run out between two such moments is given a breath between them.
pub spec fn strands_nobody(choir: Choir, phrase: Phrase, plan: Plan) -> Bool {
  plan.breaths.size == choir.singers.size and every at, singer in choir.singers {
    every first in 0..phrase.length {
      every last in first + singer.capacity..phrase.length {
        if has_no_time_to_breathe(phrase, singer, first, last) {
          any start in plan.breaths[at] { first - singer.breath < start <= last }
        }
      }
    }
  }
}

pub proof fn short_rests_give_no_air(choir: Choir, phrase: Phrase, plan: Plan) {
  require keeps_the_rules(choir, phrase, plan)
  claim strands_nobody(choir, phrase, plan)

  prove every singer in choir.singers {
    every first in 0..phrase.length {
      every last in first + singer.capacity..phrase.length {
        if has_no_time_to_breathe(phrase, singer, first, last) {
          not has_relief(phrase, singer, first, first + singer.capacity + 1)
        }
      }
    }
  }
}

// With just the named singers away, none of them has a breath, and each of the others can sing
// their own.
pub spec fn asks_only_those_there(
  choir: Choir,
  absent: [Text],
  phrase: Phrase,
  plan: Plan,
) -> Bool {
  plan.breaths.size == choir.singers.size and every at, singer in choir.singers {
    if is_named(singer, absent) {
      plan.breaths[at].is_empty()
    } else {
      never_outlasts(phrase, singer, plan.breaths[at])
        and keeps_holds(phrase, singer, plan.breaths[at])
    }
  }
}

// If two singers of a row breathe in one window, someone who is there stands between them.
pub spec fn leaves_no_hole(
  choir: Choir,
  row: [Size],
  absent: [Text],
  phrase: Phrase,
  plan: Plan,
) -> Bool {
  plan.breaths.size == choir.singers.size
    and (every at in row { at < choir.singers.size })
    and every window in phrase.windows {
      every last, right in row {
        every first, left in row[..last] {
          if left != right
              and breathes_in(choir.singers[left], plan.breaths[left], window.start, window.end)
              and breathes_in(choir.singers[right], plan.breaths[right], window.start, window.end) {
            any between in first + 1..last { not is_named(choir.singers[row[between]], absent) }
          }
        }
      }
    }
}

// If two singers of a ring breathe in one window, someone who is there also stands between them
// the other way round, past the place where the ring joins.
pub spec fn leaves_no_ring_open(
  choir: Choir,
  row: [Size],
  absent: [Text],
  phrase: Phrase,
  plan: Plan,
) -> Bool {
  plan.breaths.size == choir.singers.size
    and (every at in row { at < choir.singers.size })
    and every window in phrase.windows {
      every last, right in row {
        every first, left in row[..last] {
          if row[0] == row[row.size - 1]
              and left != right
              and breathes_in(choir.singers[left], plan.breaths[left], window.start, window.end)
              and breathes_in(choir.singers[right], plan.breaths[right], window.start, window.end) {
            any at in 0..row.size {
              not first <= at <= last and not is_named(choir.singers[row[at]], absent)
            }
          }
        }
      }
    }
}

// Nothing calls this, since its claims are the goal and not a step. `breaths.line_up` claims the
// first thing that it requires, and `breaths.plan_for` the second. Only here are the two put
// together, to show that the singers as they really stand come to no harm.
pub proof fn absences_do_no_harm(
  lineup: Lineup,
  rows: [Row],
  absent: [Text],
  phrase: Phrase,
  plan: Plan,
) {
  require lineup.is_for(lineup.choir, rows, absent), suits(lineup, phrase, plan)
  require every row in rows {
    every at in row { at < lineup.choir.singers.size }
  }

  claim asks_only_those_there(lineup.choir, absent, phrase, plan)
  claim absent.is_empty()
    or every row in rows { leaves_no_hole(lineup.choir, row, absent, phrase, plan) }
  claim absent.is_empty()
    or every row in rows { leaves_no_ring_open(lineup.choir, row, absent, phrase, plan) }

  if absent.is_empty() { return }
  prove every row in rows {
    every last in 0..row.size {
      every first in 0..last {
        if row[first] != row[last]
            and not lineup.is_absent(row[first])
            and not lineup.is_absent(row[last])
            and every between in first + 1..last { lineup.is_absent(row[between]) } {
          any pair in lineup.present.neighbors {
            lineup.places[row[first]] == pair.left and lineup.places[row[last]] == pair.right
          }
        }
      }
    }
  } by {
    gap_is_closed(lineup, rows, absent, row, first, last)
  }

  prove every row in rows {
    every last in 0..row.size {
      every first in 0..last {
        if row[0] == row[row.size - 1]
            and row[first] != row[last]
            and not lineup.is_absent(row[first])
            and not lineup.is_absent(row[last])
            and every at in 0..row.size { first <= at <= last or lineup.is_absent(row[at]) } {
          any pair in lineup.present.neighbors {
            lineup.places[row[last]] == pair.left and lineup.places[row[first]] == pair.right
          }
        }
      }
    }
  } by {
    ring_is_closed(lineup, rows, absent, row, first, last)
  }
}
