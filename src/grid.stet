// Lets the searches count in whole or half beats when all of the director's numbers do. They then
// have fewer moments to try, and singers aren't given finer beats than the director wrote.
//
// No phrase becomes impossible. Every rule compares two moments, or their distance with a length
// that's on the grid, so a plan stays valid if each breath is moved back to the grid.
part proofs/grid

import ./beats { Length, Ticks }
import ./music { Choir, Phrase, Plan, Singer, Stretch, Window }
import ./rules {
  breathes_in, has_relief, is_impossible, is_in_order, is_resting, keeps_holds, rests_through,
  keeps_minimum, keeps_the_rules, never_outlasts, voices,
}

// A choir and a phrase whose times are counted in units of `step` ticks.
pub data Grid { step: Length, choir: Choir, phrase: Phrase }

pub fn Grid.new(choir: Choir, phrase: Phrase) -> Grid {
  claim if is_impossible(result.choir, result.phrase) { is_impossible(choir, phrase) } by {
    prove every plan: Plan { not keeps_the_rules(choir, phrase, plan) } by {
      nearest_keeps_the_rules(result, choir, phrase, plan)
    }
  }

  step = largest_step(choir, phrase)
  singers = choir.singers.map(singer => {
    Singer { ..singer, capacity: singer.capacity / step, breath: singer.breath / step }
  })

  windows = phrase.windows.map(window => {
    Window { start: window.start / step, end: window.end / step }
  })

  Grid {
    step,
    choir: Choir { ..choir, singers },
    phrase: Phrase {
      name: phrase.name,
      length: phrase.length / step,
      windows,
      rests: in_units(phrase.rests, step),
      holds: in_units(phrase.holds, step),
    },
  }
}

fn in_units(stretches: [Stretch], step: Length) -> List<Stretch> {
  stretches.map(stretch => Stretch {
    ..stretch,
    start: stretch.start / step,
    end: stretch.end / step,
  })
}

fn largest_step(choir: Choir, phrase: Phrase) -> Length {
  claim result is 1 | 2 | 4 and phrase.length % result == 0
  claim every singer in choir.singers {
    singer.capacity % result == 0 and singer.breath % result == 0
  }

  claim every window in phrase.windows { window.start % result == 0 and window.end % result == 0 }
  claim every rest in phrase.rests { rest.start % result == 0 and rest.end % result == 0 }
  claim every hold in phrase.holds { hold.start % result == 0 and hold.end % result == 0 }

  var step = phrase.length.gcd(beats.ticks_per_beat)
  for singer in choir.singers { step = step.gcd(singer.capacity).gcd(singer.breath) }
  for window in phrase.windows { step = step.gcd(window.start).gcd(window.end) }
  for rest in phrase.rests { step = step.gcd(rest.start).gcd(rest.end) }
  for hold in phrase.holds { step = step.gcd(hold.start).gcd(hold.end) }
  step
}

pub fn Grid.to_ticks(self, plan: Plan) -> Plan {
  Plan { breaths: plan.breaths.map(starts => starts.map(start => start * @step)) }
}

test "the step is the largest that fits every number, up to a beat" {
  (capacity, breath, end, step) =
    each((32, 8, 16, 4), (30, 8, 16, 2), (32, 3, 16, 1), (32, 8, 18, 2))
  choir = Choir {
    parts: [music.Part { name: "alto", minimum: 0 }],
    singers: [Singer { name: "Ann", part: 0, capacity, breath }],
    neighbors: [],
  }

  grid = Grid.new(choir, Phrase { name: "Amen", length: 64, windows: [Window { start: 8, end }] })
  expect grid.step == step and grid.phrase.length * step == 64
  expect grid.to_ticks(Plan { breaths: [[3]] }) == Plan { breaths: [[3 * step]] }
}
