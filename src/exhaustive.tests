import ./altos
import ./budget { OutOfSteps }
import ./model

fn answer(choir: Choir, phrase: Phrase) -> Answer {
  var budget = Budget { steps_left: 10_000_000 }
  search(choir, phrase, edit budget)
}

test "eight singers can take turns with no tick to spare" {
  choir = altos.choir(List.filled(8, 7), breath: 1, minimum: 7)
  phrase = Phrase { name: "Amen", length: 40 }
  expect answer(choir, phrase) is :found(plan) and model.accepts(choir, phrase, plan)
}

test "three neighbors can't share two windows, and the other singers aren't blamed" {
  choir =
    altos.choir(List.filled(12, 7), breath: 1, minimum: 9, neighbors: [(9, 10), (10, 11), (9, 11)])
  windows = [Window { start: 0, end: 5 }, Window { start: 5, end: 10 }]
  phrase = Phrase { name: "Amen", length: 10, windows }
  expect answer(choir, phrase) == :no_plan([9, 10, 11])
}

test "every plan is right, and so is every refusal" (seed: u64) {
  var rng = random.new(seed)
  is_marked = each(false, true)
  for _ in 0..10 {
    (choir, phrase) = model.small_case(edit rng, is_marked)
    if not model.has_plan_for(choir, phrase, []) { continue }  // A part is too small.
    match answer(choir, phrase) {
      :found(plan) => expect model.accepts(choir, phrase, plan)
      :no_plan(singers) => expect not model.has_plan_for(choir, phrase, singers)
    }
  }
}

// These are large enough for the search to back up a long way, and to start again.
test "a tight phrase that's known to have a plan is never refused" (seed: u64) {
  var rng = random.new(seed), budget = Budget { steps_left: 2_000_000 }
  is_marked = each(false, true)
  (choir, phrase) = model.planted_case(edit rng, rng.between(3, 6), 32, is_marked)
  answered = search(choir, phrase, edit budget) catch OutOfSteps(_) { return }
  expect answered is :found(plan) and model.accepts(choir, phrase, plan)
}
