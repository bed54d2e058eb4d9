import random
import ./altos
import ./marks { Marks }
import ./model
import ./music { Phrase }

type Small = Int where 1 <= it <= 5

test "moving a breath earlier pulls the later ones along, and adds one if it's needed" {
  var budget = Budget { steps_left: 10_000 }
  singer = altos.choir([8], breath: 2).singers[0]
  phrase = Phrase { name: "Amen", length: 25 }
  own = Marks.new(phrase, 0)
  course = Course.new(own, singer)
  var bounds = Bounds.new(course, edit budget) else panic("Ann can sing it")
  expect bounds.latest == [8, 18]
  expect bounds.start_by(0, 3, edit budget) and bounds.latest == [3, 13, 23]
  expect not bounds.start_by(1, 8, edit budget)
}

test "the bounds cover every way to sing, and the latest starts are one" (
  capacity: Small,
  breath: Small,
  seed: u64,
) {
  var budget = Budget { steps_left: 1_000_000 }
  choir = altos.choir([capacity], breath)
  singer = choir.singers[0]
  var rng = random.new(seed)
  plain = List.filled_by(10, at => Phrase { name: "Amen", length: at + 1 })
  for phrase in plain + plain.map(each => model.marked(choir, each, edit rng)) {
    ways = model.ways_to_sing(phrase, singer)
      .filter(starts => { not model.has_needless_breath(phrase, singer, starts) })

    own = Marks.new(phrase, 0)
    course = Course.new(own, singer)
    bounds = Bounds.new(course, edit budget) else {
      expect ways.is_empty()
      continue
    }

    expect ways.has(bounds.latest.map(start => Ticks(start)))
    for starts in ways {
      for at, latest in bounds.latest { expect bounds.earliest[at] <= starts[at] <= latest }
    }
  }
}
