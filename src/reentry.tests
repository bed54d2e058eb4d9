import random
import ./model

test "the singers who are blamed have no plan" (seed: u64) {
  var rng = random.new(seed)
  for _ in 0..10 {
    (choir, phrase) = model.small_case(edit rng, is_marked: true)
    if not model.has_plan_for(choir, phrase, []) { continue }  // A part is too small.
    var budget = Budget { steps_left: 10_000_000 }
    if refute(choir, phrase, edit budget) is some(singers) {
      expect not model.has_plan_for(choir, phrase, singers)
    }

    expect budget.steps_left >= 5_000_000
  }
}
