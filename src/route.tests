import random
import ./altos
import ./marks { Marks }
import ./model
import ./music { Phrase }
import ./smoothing { Cost }

fn total(starts: [Ticks], costs: [Cost]) -> (Int, Int, Int, Int) {
  (
    starts.sum(at => costs[at].clashes),
    starts.size,
    starts.sum(at => costs[at].exposed),
    starts.sum(at => costs[at].blemishes),
  )
}

test "an extra breath is taken to avoid a clash, but not to avoid a blemish" {
  singer = altos.choir([4], breath: 1).singers[0]
  phrase = Phrase { name: "Amen", length: 9 }
  own = Marks.new(phrase, 0)
  course = Course.new(own, singer)
  expect cheapest(course, at => Cost { breaths: 1, blemishes: if at == 4 { 99 } else { 0 } }) == [4]
  expect cheapest(course, at => Cost { breaths: 1, clashes: if at == 4 { 1 } else { 0 } }) == [3, 8]
}

test "no way to sing is cheaper" (seed: u64) {
  var rng = random.new(seed)
  choir = altos.choir([rng.between(1, 5)], breath: rng.between(1, 5))
  singer = choir.singers[0]
  length = rng.between(1, 10)
  costs = List.filled_by(length, _ => Cost {
    clashes: rng.below(2),
    breaths: 1,
    exposed: rng.below(2),
    blemishes: rng.below(9),
  })

  plain = Phrase { name: "Amen", length }
  phrase = each(plain, model.marked(choir, plain, edit rng))
  ways = model.ways_to_sing(phrase, singer)
  starts = cheapest(Course.new(Marks.new(phrase, 0), singer), at => costs[at]) else {
    expect ways.is_empty()
    return
  }

  expect ways.has(starts) and ways.all(way => total(way, costs) >= total(starts, costs))
}
