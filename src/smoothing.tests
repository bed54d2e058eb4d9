import random
import ./altos
import ./beats { Ticks }
import ./model
import ./music { Window }
import ./negotiation

// Four altos who need only one voice, and would all run out of breath at 12.
fn smoothed_altos(length: Ticks, take windows: List<Window>) -> List<Ticks> {
  choir = altos.choir([12, 12, 12, 12], breath: 1, minimum: 1)
  phrase = Phrase { name: "Amen", length, windows }
  crowded = Plan { breaths: [[12], [12], [12], [0, 11]] }
  smooth(choir, phrase, crowded, Budget { steps_left: 1_000_000 }).breaths.flat_map(each => each)
}

test "singers breathe one at a time, once each, and away from the phrase's ends" {
  starts = smoothed_altos(13, [])
  expect starts.size == 4 and Set.of(starts).size == 4 and starts.all(start => 4 <= start <= 8)
}

test "singers keep out of a window when they can" {
  expect smoothed_altos(13, [Window { start: 4, end: 9 }]).sorted() == [2, 3, 9, 10]
}

test "a plan is still valid wherever smoothing runs out of steps" {
  var rng = random.new(1)
  (choir, phrase) = model.planted_case(edit rng, 4, 32, is_marked: each(false, true))
  found = negotiation.search(choir, phrase, Budget { steps_left: 100_000_000 })
  for steps_left in 0..50_000 by 500 {
    expect model.accepts(choir, phrase, smooth(choir, phrase, found, Budget { steps_left }))
  }
}
