import random
import ./budget { Budget }
import ./model
import ./music { Neighbors, Part, Window }
import ./negotiation

// Ann and Bea share a part that needs one of them. Cal has a part of his own, and is beside Bea.
fn is_valid_for_trio(take breaths: List<List<Ticks>>) -> Bool {
  choir = Choir {
    parts: [Part { name: "alto", minimum: 1 }, Part { name: "bass", minimum: 0 }],
    singers: [
      Singer { name: "Ann", part: 0, capacity: 12, breath: 2 },
      Singer { name: "Bea", part: 0, capacity: 12, breath: 2 },
      Singer { name: "Cal", part: 1, capacity: 16, breath: 2 },
    ],
    neighbors: [Neighbors { left: 1, right: 2 }],
  }

  phrase = Phrase { name: "Amen", length: 20, windows: [Window { start: 8, end: 14 }] }
  is_valid(choir, phrase, Plan { breaths })
}

test "a singer may use all of a breath, and not a tick more" {
  expect is_valid_for_trio([[12], [6], [16]])
  expect not is_valid_for_trio([[13], [6], [16]])
  expect not is_valid_for_trio([[12], [5], [16]])
  expect not is_valid_for_trio([[0, 15], [6], [16]])
  expect not is_valid_for_trio([[], [6], [16]])
}

test "one voice may leave as another returns, and not a tick sooner" {
  expect is_valid_for_trio([[8], [6], [16]])
  expect not is_valid_for_trio([[7], [6], [16]])
}

test "neighbors in different parts can't share a window, even at different moments" {
  expect not is_valid_for_trio([[6], [8], [each(7, 12, 13)]])
  expect is_valid_for_trio([[6], [8], [each(6, 14)]])
}

test "breaths have to be in order and inside the phrase, for every singer" {
  expect not is_valid_for_trio([[12], [6]])
  expect not is_valid_for_trio([[12], [6], [16, 2]])
  expect not is_valid_for_trio([[12], [6], [15, 16]])
  expect not is_valid_for_trio([[12], [6], [16, 19]])
}

test "the check agrees with the model" (seed: u64) {
  var rng = random.new(seed)
  (choir, phrase) = model.small_case(edit rng)
  ways = choir.singers.map(singer => model.ways_to_sing(singer, phrase.length))
  for _ in 0..20 {
    var plan = Plan { breaths: ways.map(choices => rng.choice(choices) else []) }
    if rng.chance(0.3) {
      plan.breaths[0] = List.filled_by(rng.below(3), _ => rng.below(11))
    }

    expect is_valid(choir, phrase, plan) == model.accepts(choir, phrase, plan)
  }
}

// The check is proved to match rules.stet, so this also tests the rules that every claim relies on.
test "the check agrees with the model when one breath of a large, tight plan is moved" {
  var rng = random.new(each(1, 2, 3))
  (choir, phrase) = model.planted_case(edit rng, 5, 48)
  found = negotiation.search(choir, phrase, Budget { steps_left: 100_000_000 })
  var verdicts = Set<Bool>()
  for singer, starts in found.breaths {
    for number, start in starts {
      for moved in max(0, start - 2)..=start + 2 {
        var plan = copy found
        plan.breaths[singer][number] = moved
        verdict = is_valid(choir, phrase, plan)
        expect verdict == model.accepts(choir, phrase, plan)
        if moved != start { _ = verdicts.add(verdict) }
      }
    }
  }

  expect verdicts.size == 2
}
