// Why the spans that a course is worked out from say what the rules do, moment by moment.
part of course

spec fn meets_long_rest(phrase: Phrase, part: Int, breath: Int, from: Int, to: Int) -> Bool {
  any start in from - breath + 1..to { rests_through(phrase, part, start, start + breath) }
}

proof fn meets_a_hold(marks: Marks, from: Ticks, to: Int) {
  require from < to
  claim meets(marks.held.spans, from, to) == is_marked(marks.phrase.holds, marks.part, from, to)

  moments.meets_a_moment(marks.held, from, to)
  prove every hold in marks.phrase.holds {
    if rules.is_for(hold, marks.part) and hold.start < to and from < hold.end {
      marks.held.has(max(from, hold.start))
    }
  }
}

proof fn meets_no_passage(marks: Marks, from: Int, to: Int) {
  require from < to
  claim rests_through(marks.phrase, marks.part, from, to)
    == (0 <= from and to <= marks.phrase.length and not meets(marks.sung.spans, from, to))

  moments.meets_a_moment(marks.sung, from, to)
}

proof fn meets_lengthened(
  marks: Marks,
  breath: Length,
  unheard: Moments,
  rests: [Span],
  from: Ticks,
  to: Ticks,
) {
  require from < to, rests.size == unheard.spans.size
  require every at, rest in rests {
    rest.start == unheard.spans[at].start and rest.end == unheard.spans[at].end - 1 + breath
  }

  require every start: Int {
    unheard.has(start) == rests_through(marks.phrase, marks.part, start, start + breath)
  }

  claim meets(rests, from, to) == meets_long_rest(marks.phrase, marks.part, breath, from, to)

  moments.meets_a_moment(unheard, from - breath + 1, to)
}
