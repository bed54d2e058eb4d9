import random
import ./altos
import ./budget { Budget }
import ./model
import ./music { Neighbors, Part, Stretch, Window }
import ./negotiation

// Ann and Bea share a part that needs one of them. Cal has a part of his own, and is beside Bea.
fn is_valid_for_trio(take breaths: List<List<Ticks>>) -> Bool {
  choir = Choir {
    parts: [Part { name: "alto", minimum: 1 }, Part { name: "bass", minimum: 0 }],
    singers: [
      Singer { name: "Ann", part: 0, capacity: 12, breath: 2 },
      Singer { name: "Bea", part: 0, capacity: 12, breath: 2 },
      Singer { name: "Cal", part: 1, capacity: 16, breath: 2 },
    ],
    neighbors: [Neighbors { left: 1, right: 2 }],
  }

  phrase = Phrase { name: "Amen", length: 20, windows: [Window { start: 8, end: 14 }] }
  is_valid(choir, phrase, Plan { breaths })
}

test "a singer may use all of a breath, and not a tick more" {
  expect is_valid_for_trio([[12], [6], [16]])
  expect not is_valid_for_trio([[13], [6], [16]])
  expect not is_valid_for_trio([[12], [5], [16]])
  expect not is_valid_for_trio([[0, 15], [6], [16]])
  expect not is_valid_for_trio([[], [6], [16]])
}

test "one voice may leave as another returns, and not a tick sooner" {
  expect is_valid_for_trio([[8], [6], [16]])
  expect not is_valid_for_trio([[7], [6], [16]])
}

test "neighbors in different parts can't share a window, even at different moments" {
  expect not is_valid_for_trio([[6], [8], [each(7, 12, 13)]])
  expect is_valid_for_trio([[6], [8], [each(6, 14)]])
}

test "breaths have to be in order and inside the phrase, for every singer" {
  expect not is_valid_for_trio([[12], [6]])
  expect not is_valid_for_trio([[12], [6], [16, 2]])
  expect not is_valid_for_trio([[12], [6], [15, 16]])
  expect not is_valid_for_trio([[12], [6], [16, 19]])
}

fn stretches(times: [(Ticks, Ticks)]) -> List<Stretch> {
  times.map(((start, end)) => Stretch { start, end })
}

// Ann is alone in her part. She lasts 8 of the phrase's 18 ticks, and breathes for 2.
fn is_valid_for_solo(
  take starts: List<Ticks>,
  rests: [(Ticks, Ticks)] = [],
  holds: [(Ticks, Ticks)] = [],
  minimum: Size = 0,
) -> Bool {
  choir = altos.choir([8], breath: 2, minimum: minimum)
  phrase = Phrase { name: "Amen", length: 18, rests: stretches(rests), holds: stretches(holds) }
  is_valid(choir, phrase, Plan { breaths: [starts] })
}

test "a rest refills a singer only if it's as long as their breath" {
  expect is_valid_for_solo([], rests: [(8, 10)], holds: [(0, 18)])
  expect is_valid_for_solo([], rests: [(9, 10), (8, 9)])
  expect not is_valid_for_solo([], rests: [(5, 6), (7, 8), (9, 10), (11, 12)])
  expect not is_valid_for_solo([9], rests: [(8, 9)])
}

test "any rest at either end of the phrase will do" {
  expect is_valid_for_solo([9], rests: [(0, 1)]) and not is_valid_for_solo([9], rests: [(1, 2)])
  expect is_valid_for_solo([7], rests: [(17, 18)]) and not is_valid_for_solo([7], rests: [(16, 17)])
}

test "a minimum applies only outside the part's rests" {
  expect is_valid_for_solo([8], rests: [(8, 10)], minimum: 1)
  expect not is_valid_for_solo([8], rests: [(8, 9)], minimum: 1)
  expect is_valid_for_solo([], rests: [(0, 18)], minimum: 2)
  expect not is_valid_for_solo([], rests: [(0, 17)], minimum: 2)
}

test "a breath may touch a hold, and not overlap it" {
  expect is_valid_for_solo([8], holds: [(0, 8), (10, 18)])
  expect not is_valid_for_solo([8], holds: [each((0, 9), (9, 18))])
}

test "the check agrees with the model" (seed: u64) {
  var rng = random.new(seed)
  (choir, plain) = model.small_case(edit rng)
  for phrase in [plain, model.marked(choir, plain, edit rng)] {
    compare_plans(choir, phrase, edit rng)
  }
}

fn compare_plans(choir: Choir, phrase: Phrase, edit rng: random.Rng) {
  ways = choir.singers.map(singer => model.ways_to_sing(phrase, singer))
  for _ in 0..20 {
    var plan = Plan { breaths: ways.map(choices => rng.choice(choices) else []) }
    if rng.chance(0.3) {
      plan.breaths[0] = List.filled_by(rng.below(3), _ => rng.below(11))
    }

    expect is_valid(choir, phrase, plan) == model.accepts(choir, phrase, plan)
  }
}

// The check is proved to match rules.stet, so this also tests the rules that every claim relies on.
test "the check agrees with the model when one breath of a large, tight plan is moved" {
  var rng = random.new(each(1, 2, 3))
  (choir, phrase) = model.planted_case(edit rng, 5, 48, is_marked: each(false, true))
  found = negotiation.search(choir, phrase, Budget { steps_left: 100_000_000 })
  var verdicts = Set<Bool>()
  for singer, starts in found.breaths {
    for number, start in starts {
      for moved in max(0, start - 2)..=start + 2 {
        var plan = copy found
        plan.breaths[singer][number] = moved
        verdict = is_valid(choir, phrase, plan)
        expect verdict == model.accepts(choir, phrase, plan)
        if moved != start { _ = verdicts.add(verdict) }
      }
    }
  }

  expect verdicts.size == 2
}
