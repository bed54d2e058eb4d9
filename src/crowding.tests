import random
import ./altos
import ./course
import ./marks
import ./model
import ./music { Phrase, Stretch }
import ./negotiation

fn is_crowded(choir: Choir, phrase: Phrase) -> Bool {
  var budget = Budget { steps_left: 100_000_000 }
  by_part = marks.for_each_part(choir, phrase, edit budget)
  courses = course.for_each_singer(choir, phrase, by_part, edit budget)
  by_part.any(own => find(choir, own, courses, edit budget) is not none)
}

// Checks that the part has room for just `most` altos, who last 8 and breathe for 2 with 5 to
// spare.
fn expect_room_for(most: Size, phrase: Phrase) {
  full = altos.choir(List.filled(most, 8), breath: 2, minimum: most - 5)
  crowded = altos.choir(List.filled(most + 1, 8), breath: 2, minimum: most + 1 - 5)
  expect not is_crowded(full, phrase) and is_crowded(crowded, phrase)
  planned = negotiation.search(full, phrase, Budget { steps_left: 100_000_000 })
  expect model.accepts(full, phrase, planned)
}

test "everyone has to fit in a whole breath before a last chord, or after a held entry" {
  hold = each(
    Stretch { start: 35, end: 40 },
    Stretch { start: 0, end: 5 },
    Stretch { start: 20, end: 26 },
  )
  expect_room_for(10, Phrase { name: "Amen", length: 40, holds: [hold] })
}

test "a part that enters late, or rests for long, is counted from its entry" {
  rest = each(Stretch { start: 0, end: 10 }, Stretch { start: 4, end: 10 })
  expect_room_for(25, Phrase { name: "Amen", length: 40, rests: [rest] })
}

test "a short rest makes room for a breath on each side of it" {
  rests = [Stretch { start: 7, end: 8 }]
  holds = [Stretch { start: 0, end: 6 }, Stretch { start: 9, end: 16 }]
  expect_room_for(10, Phrase { name: "Amen", length: 16, rests, holds })
}

test "a tight phrase that's known to have a plan is never crowded" (seed: u64) {
  var rng = random.new(seed)
  (choir, phrase) = model.planted_case(edit rng, rng.between(2, 8), 32, is_marked: true)
  expect not is_crowded(choir, phrase)
}
