import random
import ./altos
import ./beats { Length, Ticks }
import ./model
import ./music { Neighbors, Singer, Stretch, Window }

fn duet(minimum: Size) -> Choir {
  altos.choir([24, 24], breath: 4, minimum: minimum, neighbors: [(0, 1)])
}

fn failure(choir: Choir, phrase: Phrase, steps: Size = default_steps) -> Text {
  _ = plan(choir, phrase, steps) catch e { return e.text() }
  "planned"
}

test "a phrase that everyone can last needs no breaths" {
  expect plan(duet(2), Phrase { name: "Amen", length: 24 }) == Plan { breaths: [[], []] }
}

test "a choir with nobody in it has an empty plan" {
  nobody = Choir { parts: [], singers: [], neighbors: [] }
  expect plan(nobody, Phrase { name: "Amen", length: 8 }) == Plan { breaths: [] }
}

test "a part that's too small is impossible, even if nobody has to breathe" {
  expect failure(duet(3), Phrase { name: "Amen", length: 4 })
    == "Amen: impossible: the alto part has fewer singers than its minimum"
}

test "singers whose breaths can't be fitted in are named" {
  // Either could last the window, but there's no room for a breath outside it.
  phrase = Phrase { name: "Amen", length: 28, windows: [Window { start: 2, end: 26 }] }
  expect failure(duet(1), phrase)
    == "Amen: impossible: there is no way to fit in the breaths of Ann and Bea"
}

test "a search that runs out of steps says that it gave up" {
  expect failure(duet(1), Phrase { name: "Gloria", length: 48 }, steps: 10)
    == "Gloria: the search gave up, so there may still be a plan"
}

test "a small phrase is planned if it can be, and is otherwise called impossible" (seed: u64) {
  var rng = random.new(seed)
  is_marked = each(false, true)
  for _ in 0..10 {
    (choir, phrase) = model.small_case(edit rng, is_marked)
    if model.has_plan(choir, phrase) {
      planned = plan(choir, phrase)
      expect model.accepts(choir, phrase, planned)
      for at, singer in choir.singers {
        expect not model.has_needless_breath(phrase, singer, planned.breaths[at])
      }
    } else {
      expect plan(choir, phrase) fails NoPlan { phrase: "Amen", cause: :impossible(_) }
    }
  }
}

test "a shortage of steps never makes a phrase impossible" (seed: u64) {
  var rng = random.new(seed)
  is_marked = each(false, true)
  (choir, phrase) = model.small_case(edit rng, is_marked)
  if not model.has_plan(choir, phrase) { return }
  for steps in 0..20_000 by 250 {
    _ = plan(choir, phrase, steps) catch e { expect e.cause == :gave_up }
  }
}

fn longer(stretches: [Stretch], factor: Int) -> List<Stretch> {
  stretches.map(each => Stretch { ..each, start: each.start * factor, end: each.end * factor })
}

fn slowed(choir: Choir, phrase: Phrase, factor: Int) -> (Choir, Phrase) {
  singers = choir.singers.map(singer => {
    Singer { ..singer, capacity: singer.capacity * factor, breath: singer.breath * factor }
  })

  windows =
    phrase.windows.map(window => Window { start: window.start * factor, end: window.end * factor })
  (
    Choir { ..choir, singers },
    Phrase {
      name: phrase.name,
      length: phrase.length * factor,
      windows,
      rests: longer(phrase.rests, factor),
      holds: longer(phrase.holds, factor),
    },
  )
}

test "a phrase in whole beats is planned in whole beats, unless no quarter beats would do" (
  seed: u64,
) {
  var rng = random.new(seed)
  is_marked = each(false, true)
  (choir, phrase) = model.small_case(edit rng, is_marked)
  (slow_choir, slow_phrase) = slowed(choir, phrase, 4)
  planned = plan(slow_choir, slow_phrase) catch e {
    expect e.cause is :impossible(_)
    var budget = Budget { steps_left: default_steps }
    expect obstacles.find(slow_choir, slow_phrase, edit budget) is not none
      or exhaustive.search(slow_choir, slow_phrase, edit budget) is :no_plan(_)
    return
  }

  expect model.accepts(slow_choir, slow_phrase, planned)
  expect planned.breaths.all(starts => starts.all(start => start % 4 == 0))
}

fn positions_of(choir: Choir, names: [Text]) -> List<Size> {
  names.map(
    name => Size(
      choir.singers.find_where(singer => singer.name == name) else panic("nobody is {name}")
    )
  )
}

fn singers_of(choir: Choir, part: Str) -> List<Size> {
  positions_of(
    choir,
    choir.singers
      .filter(singer => choir.parts[singer.part].name == part)
      .map(singer => singer.name),
  )
}

test "the part or the singers that a refusal names are really in the way" (seed: u64) {
  var rng = random.new(seed)
  is_marked = each(false, true)
  for factor in [1, 2, 4, 1, 2, 4] {
    (choir, phrase) = model.small_case(edit rng, is_marked)
    (slow_choir, slow_phrase) = slowed(choir, phrase, factor)
    _ = plan(slow_choir, slow_phrase) catch e {
      :impossible(obstacle) = e.cause else panic("a small phrase is always decided")
      match obstacle {
        :too_few_singers(name) => expect choir.parts.any(
          part => part.name == name and singers_of(choir, name).size < part.minimum
        )
        :too_few_spare_voices(name, by) => {
          expect not model.has_plan_for(
            choir,
            Phrase { ..phrase, windows: [] },
            singers_of(choir, name),
          )
          expect by <= slow_phrase.length
        }
        :window_too_long(names, window) => {
          [left, right] = positions_of(choir, names) else panic("neighbors are a pair")
          expect choir.neighbors.has(Neighbors { left, right }) and slow_phrase.windows.has(window)
          expect [left, right].all(
            at => slow_choir.singers[at].capacity < window.end - window.start
          )
          expect not model.has_plan_for(choir, phrase, [left, right])
        }
        :breaths_clash(names) =>
          expect not model.has_plan_for(choir, phrase, positions_of(choir, names))
      }

      continue
    }
  }
}

// The claims would all hold of a planner that gave up on these.
test "a large choir that's known to have a plan gets one, with no needless breath" {
  var rng = random.new(each(1, 2))
  (planted_choir, planted_phrase) =
    model.planted_case(edit rng, each(3, 12), 40, is_marked: each(false, true))
  (choir, phrase) = slowed(planted_choir, planted_phrase, each(1, 2, 3, 4))
  planned = plan(choir, phrase, steps: 200_000_000)
  expect model.accepts(choir, phrase, planned)
  for at, singer in choir.singers {
    expect not model.has_needless_breath(phrase, singer, planned.breaths[at])
  }
}

// Plans for altos who last 32 ticks and breathe for 4, of whom one at a time may be missed.
fn starts_with_rests(count: Size, length: Ticks, rests: [(Ticks, Ticks)]) -> List<Ticks> {
  choir = altos.choir(List.filled(count, 32), breath: 4, minimum: count - 1)
  phrase = Phrase {
    name: "Amen",
    length,
    rests: rests.map(((start, end)) => Stretch { start, end }),
  }

  plan(choir, phrase).breaths.flat_map(each => each).sorted()
}

test "a singer leaves early to use a short rest, and the next comes in late" {
  start = each(6, 16, 30)
  expect starts_with_rests(1, 40, [(start, start + 2)]) == [start - 2]
  expect starts_with_rests(2, 40, [(start, start + 2)]) == [start - 2, start]
}

test "a singer uses the short rest that hides the most, unless it would take another breath" {
  expect starts_with_rests(1, 40, [(9, 12), (20, 21)]) == [8]
  expect starts_with_rests(1, 60, [(9, 12)]) == [32]
}

test "breaths keep away from a part's entries and endings, however short an opening rest is" {
  expect starts_with_rests(1, 60, [(0, 20)]) == [40]
  expect starts_with_rests(1, 60, [(36, 60)]) == [16]
  expect starts_with_rests(1, 38, [(0, 1), (37, 38)]) == [17]
  expect starts_with_rests(1, 80, [(36, 44)]) == [16, 60]
}

test "a passage that's impossible is still shown to be when easy ones come before it" {
  choir = altos.choir([24, 24, 32, 32, 32], breath: 8, minimum: 4)
  rests = [Stretch { start: 48, end: 64 }, Stretch { start: 112, end: 128 }]
  expect plan(choir, Phrase { name: "Amen", length: 192, rests }, steps: 20_000_000) fails NoPlan {
    cause: :impossible(:breaths_clash(_)),
    ..,
  }
}

// Bea is absent, from between Ann and Cleo.
fn trio(minimum: Size, bea_lasts: Length, others_last: Length = 32) -> Lineup {
  capacities = [others_last, bea_lasts, others_last]
  choir = altos.choir(capacities, breath: 4, minimum: minimum, neighbors: [(0, 1), (1, 2)])
  Lineup(choir, [[0, 1, 2]], ["Bea"])
}

test "the others keep their breaths, though they'd get different ones if planned afresh" {
  lineup = trio(1, 28)
  phrase = Phrase { name: "Amen", length: 48 }
  [ann, _, cleo] = plan(lineup.choir, phrase).breaths else panic("there are three singers")
  expect plan(lineup.present, phrase).breaths != [ann, cleo]
  expect plan_for(lineup, phrase).plan.breaths == [ann, [], cleo]
}

test "breaths aren't kept if they would leave a part short" {
  lineup = trio(1, 64)
  phrase = Phrase { name: "Amen", length: 64, holds: [Stretch { start: 0, end: 32 }] }
  expect plan(lineup.choir, phrase).breaths == [[32], [], [32]]
  expect plan_for(lineup, phrase) fails NoPlan { phrase: "Amen", cause: :impossible(_) }
}

test "two who close a gap don't breathe in the same window" {
  lineup = trio(0, 64)
  phrase = Phrase { name: "Amen", length: 48, windows: [Window { start: 12, end: 48 }] }
  expect plan(lineup.choir, phrase).breaths.map(starts => starts.size) == [1, 0, 1]
  expect plan_for(lineup, phrase) fails NoPlan {
    cause: :impossible(:window_too_long(["Ann", "Cleo"], _)),
    ..,
  }
}

test "a phrase has a plan once the singer who was in the way is absent" {
  lineup = trio(1, 8)
  phrase = Phrase { name: "Chord", length: 24, holds: [Stretch { start: 0, end: 24 }] }
  expect plan(lineup.choir, phrase) fails NoPlan { cause: :impossible(_), .. }
  expect plan_for(lineup, phrase).plan.breaths == [[], [], []]
}

test "a phrase has a plan once the singer who made the search give up is absent" {
  lineup = trio(1, 32, others_last: 4_000_000)
  phrase = Phrase { name: "Drone", length: 4_000_000 }
  expect plan(lineup.choir, phrase, steps: 100_000) fails NoPlan { cause: :gave_up, .. }
  expect plan_for(lineup, phrase, steps: 100_000).plan.breaths == [[], [], []]
}

fn answer(choir: Choir, phrase: Phrase) -> Plan? {
  plan(choir, phrase) catch _ { return none }
}

test "breaths are kept if the model accepts them, and else are as if the absent were deleted" (
  seed: u64,
) {
  var rng = random.new(seed)
  is_marked = each(false, true)
  for _ in 0..10 {
    (seated, phrase) = model.small_case(edit rng, is_marked)
    (choir, rows) = model.in_rows(seated, edit rng)
    absent = List.filled_by(rng.below(3), _ => choir.singers[rng.below(choir.singers.size)].name)
    present = model.without(choir, rows, absent)
    lineup = Lineup(choir, rows, absent)
    revision = plan_for(lineup, phrase) catch e {
      expect not model.has_plan(present, phrase) and e.text() == failure(present, phrase)
      continue
    }

    sung = model.others(choir, revision.plan, absent)
    expect model.accepts(present, phrase, sung)
    for at, singer in choir.singers {
      expect not absent.has(singer.name) or revision.plan.breaths[at].is_empty()
    }

    kept = answer(choir, phrase).map(usual => model.others(choir, usual, absent))
    can_keep = kept is some(breaths) and model.accepts(present, phrase, breaths)
    expect sung == if can_keep { kept } else { answer(present, phrase) }
    expect revision.is_afresh == not can_keep
  }
}
