import ./model

type Small = Int where 1 <= it <= 5

test "moving a breath earlier pulls the later ones along, and adds one if it's needed" {
  var budget = Budget { steps_left: 10_000 }
  singer = Singer { name: "Ann", part: 0, capacity: 8, breath: 2 }
  var bounds = Bounds.new(singer, 25, edit budget) else panic("Ann can sing it")
  expect bounds.latest == [8, 18]
  expect bounds.start_by(0, 3, edit budget) and bounds.latest == [3, 13, 23]
  expect not bounds.start_by(1, 8, edit budget)
}

test "the bounds cover every way to sing, and the latest starts are one" (
  capacity: Small,
  breath: Small,
) {
  var budget = Budget { steps_left: 1_000_000 }
  singer = Singer { name: "Ann", part: 0, capacity, breath }
  for length in 1..=10 {
    phrase = music.Phrase { name: "Amen", length }
    ways = model.ways_to_sing(phrase, singer)
      .filter(starts => { not model.has_needless_breath(phrase, singer, starts) })

    bounds = Bounds.new(singer, length, edit budget) else {
      expect ways.is_empty()
      continue
    }

    expect ways.has(bounds.latest.map(start => Ticks(start)))
    for starts in ways {
      for at, latest in bounds.latest { expect bounds.earliest[at] <= starts[at] <= latest }
    }
  }
}
