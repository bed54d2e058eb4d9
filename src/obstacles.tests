import random
import ./altos
import ./model

// The first two of these altos stand together. Each lasts 7 beats, and breathes for 2.
fn explain(count: Size, minimum: Size, length: Ticks, take windows: List<Window> = []) -> Text? {
  choir = altos.choir(List.filled(count, 28), breath: 8, minimum: minimum, neighbors: [(0, 1)])
  var budget = Budget { steps_left: 1_000_000 }
  find(choir, Phrase { name: "Amen", length, windows }, edit budget).map(found => found.text())
}

test "a part with no spare voice can only sing what everyone can last" {
  expect explain(3, 3, 28) is none
  expect explain(3, 3, 29)
    == "the alto part has too few spare voices for the breaths it needs by beat 7.25"
}

test "each spare voice covers four whole breaths in nine beats, and not four and a half" {
  expect explain(40, 30, 100) is none
  expect explain(41, 31, 100)
    == "the alto part has too few spare voices for the breaths it needs by beat 9"
}

test "neighbors who can't last a window are named" {
  expect explain(2, 0, 100, [Window { start: 10, end: 38 }]) is none
  expect explain(2, 0, 100, [Window { start: 10, end: 39 }])
    == "Ann and Bea stand together, and neither can last the window from 2.5 to 9.75"
}

test "a phrase with an obstacle has no plan" (seed: u64) {
  var rng = random.new(seed), budget = Budget { steps_left: 10_000_000 }
  is_marked = each(false, true)
  for _ in 0..10 {
    (choir, phrase) = model.small_case(edit rng, is_marked)
    if find(choir, phrase, edit budget) is not none { expect not model.has_plan(choir, phrase) }
  }
}
