import random
import ./model
import ./music { Neighbors, Part, Singer, Window }

fn duet(minimum: Size) -> Choir {
  Choir {
    parts: [Part { name: "alto", minimum }],
    singers: ["Ann", "Bea"].map(name => Singer { name, part: 0, capacity: 24, breath: 4 }),
    neighbors: [Neighbors { left: 0, right: 1 }],
  }
}

fn failure(choir: Choir, phrase: Phrase, steps: Size = default_steps) -> Text {
  _ = plan(choir, phrase, steps) catch e { return e.text() }
  "planned"
}

test "a phrase that everyone can last needs no breaths" {
  expect plan(duet(2), Phrase { name: "Amen", length: 24 }) == Plan { breaths: [[], []] }
}

test "a choir with nobody in it has an empty plan" {
  nobody = Choir { parts: [], singers: [], neighbors: [] }
  expect plan(nobody, Phrase { name: "Amen", length: 8 }) == Plan { breaths: [] }
}

test "a part that's too small is impossible, even if nobody has to breathe" {
  expect failure(duet(3), Phrase { name: "Amen", length: 4 })
    == "Amen: impossible: the alto part has fewer singers than its minimum"
}

test "singers whose breaths can't be fitted in are named" {
  // Either could last the window, but there's no room for a breath outside it.
  phrase = Phrase { name: "Amen", length: 28, windows: [Window { start: 2, end: 26 }] }
  expect failure(duet(1), phrase)
    == "Amen: impossible: there is no way to fit in the breaths of Ann and Bea"
}

test "a search that runs out of steps says that it gave up" {
  expect failure(duet(1), Phrase { name: "Gloria", length: 48 }, steps: 10)
    == "Gloria: the search gave up, so there may still be a plan"
}

test "a small phrase is planned if it can be, and is otherwise called impossible" (seed: u64) {
  var rng = random.new(seed)
  for _ in 0..10 {
    (choir, phrase) = model.small_case(edit rng)
    if model.has_plan(choir, phrase) {
      planned = plan(choir, phrase)
      expect model.accepts(choir, phrase, planned)
      for at, singer in choir.singers {
        expect not model.has_needless_breath(singer, planned.breaths[at], phrase.length)
      }
    } else {
      expect plan(choir, phrase) fails NoPlan { phrase: "Amen", cause: :impossible(_) }
    }
  }
}

test "a shortage of steps never makes a phrase impossible" (seed: u64) {
  var rng = random.new(seed)
  (choir, phrase) = model.small_case(edit rng)
  if not model.has_plan(choir, phrase) { return }
  for steps in 0..20_000 by 250 {
    _ = plan(choir, phrase, steps) catch e { expect e.cause == :gave_up }
  }
}

test "a phrase in whole beats is planned in whole beats, unless no quarter beats would do" (
  seed: u64,
) {
  var rng = random.new(seed)
  (choir, phrase) = model.small_case(edit rng)
  singers = choir.singers.map(singer => {
    Singer { ..singer, capacity: singer.capacity * 4, breath: singer.breath * 4 }
  })

  windows = phrase.windows.map(window => Window { start: window.start * 4, end: window.end * 4 })
  slow_choir = Choir { ..choir, singers }
  slow_phrase = Phrase { name: "Amen", length: phrase.length * 4, windows }
  planned = plan(slow_choir, slow_phrase) catch e {
    expect e.cause is :impossible(_)
    var budget = Budget { steps_left: default_steps }
    expect obstacles.find(slow_choir, slow_phrase, edit budget) is not none
      or exhaustive.search(slow_choir, slow_phrase, edit budget) is :no_plan(_)
    return
  }

  expect model.accepts(slow_choir, slow_phrase, planned)
  expect planned.breaths.all(starts => starts.all(start => start % 4 == 0))
}
