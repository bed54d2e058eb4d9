import ./budget { OutOfSteps }
import ./model

test "a small phrase is planned if it can be, and otherwise the steps run out" (seed: u64) {
  var rng = random.new(seed)
  (choir, phrase) = model.small_case(edit rng, is_marked: each(false, true))
  if choir.singers.any(singer => model.ways_to_sing(phrase, singer).is_empty()) { return }
  if model.has_plan(choir, phrase) {
    expect model.accepts(choir, phrase, search(choir, phrase, Budget { steps_left: 10_000_000 }))
  } else {
    expect search(choir, phrase, Budget { steps_left: 100_000 }) fails OutOfSteps {}
  }
}

test "a large choir that's known to have a plan gets one" {
  var rng = random.new(each(1, 2, 3, 4, 5))
  (choir, phrase) = model.planted_case(edit rng, each(4, 15, 50), 48, is_marked: each(false, true))
  expect model.accepts(choir, phrase, search(choir, phrase, Budget { steps_left: 100_000_000 }))
}
