import random

test "spans that touch or overlap leave no room between them" {
  spans = [(6, 9), (2, 4), (4, 5), (7, 8)].map(((start, end)) => Span { start, end })
  expect Moments.clear_of(spans, 1, 0, 12).spans.map(span => (span.start, span.end))
    == [(0, 2), (5, 6), (9, 12)]
  expect Moments.clear_of(spans, 3, 0, 12).spans == [Span { start: 9, end: 10 }]
}

test "the moments are those that a look at each one finds" (seed: u64) {
  var rng = random.new(seed)
  spans = List.filled_by(rng.below(5), _ => {
    start = rng.below(20)
    Span { start, end: start + rng.between(1, 5) }
  })

  length = rng.between(1, 4)
  from = rng.below(6)
  to = rng.below(24)
  found = Moments.clear_of(spans, length, from, to)
  clear = List.filled_by(24, at => Ticks(at)).filter(start => {
    from <= start <= to - length
      and spans.all(span => span.end <= start or start + length <= span.start)
  })

  for moment in -2..26 {
    expect found.includes(moment) == clear.any(each => each == moment)
    expect found.first_from(moment) == clear.first_where(each => each >= moment)
    expect found.last_before(moment) == clear.last_where(each => each < moment)
  }
}
