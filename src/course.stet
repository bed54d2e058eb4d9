// Works out what a phrase's rests and holds mean for one singer: where they may breathe, and how
// far each breath takes them.
part proofs/course

import ./beats { Length, Span, Ticks }
import ./budget { Budget }
import ./marks { Marks, are_for_each_part }
import ./moments { Moments, meets }
import ./music { Choir, Phrase, Singer }
import ./rules { has_relief, is_marked, is_resting, rests_through }

// The span that starts at `from`, and is one tick too long for the singer, needs a breath in it.
pub spec fn needs_breath(phrase: Phrase, singer: Singer, from: Int) -> Bool {
  0 <= from < phrase.length - singer.capacity
    and not has_relief(phrase, singer, from, from + singer.capacity + 1)
}

// On lungs that are full at `from`, the singer needs no breath before `to`.
pub spec fn lasts(phrase: Phrase, singer: Singer, from: Int, to: Int) -> Bool {
  every first in from..to - singer.capacity { not needs_breath(phrase, singer, first) }
}

pub spec fn may_start(phrase: Phrase, singer: Singer, start: Int) -> Bool {
  0 <= start <= phrase.length - singer.breath
    and not is_marked(phrase.holds, singer.part, start, start + singer.breath)
}

pub type Course {
  pub readonly phrase: read Phrase,
  pub readonly singer: read Singer,
  pub readonly starts: Moments,  // Where a breath may start.
  needs: Moments,                // Where a span that needs a breath starts.
}
  claim every start: Int { @starts.has(start) == may_start(@phrase, @singer, start) }
  claim every from: Int { @needs.has(from) == needs_breath(@phrase, @singer, from) }

pub fn Course.new(marks: Marks, singer: Singer) -> Course {
  require singer.part == marks.part
  claim result.phrase == marks.phrase and result.singer == singer

  Course {
    phrase: marks.phrase,
    singer,
    starts: starts_of(marks, singer),
    needs: needs_of(marks, singer),
  }
}

fn starts_of(marks: Marks, singer: Singer) -> Moments {
  proved require singer.part == marks.part
  claim every start: Int { result.has(start) == may_start(marks.phrase, singer, start) } by {
    if 0 <= start < marks.phrase.length { meets_a_hold(marks, start, start + singer.breath) }
  }

  Moments.clear_of(marks.held.spans, singer.breath, 0, marks.phrase.length)
}

fn needs_of(marks: Marks, singer: Singer) -> Moments {
  proved require singer.part == marks.part
  claim every from: Int { result.has(from) == needs_breath(marks.phrase, singer, from) }

  phrase = marks.phrase
  entry = marks.sung.first_from(0) else phrase.length
  ending = if marks.sung.last_before(phrase.length) is some(last) { last + 1 } else { 0 }
  Moments.clear_of(long_rests(marks, singer.breath), singer.capacity + 1, entry, ending)
}

// Returns the rests that have room for a whole breath.
fn long_rests(marks: Marks, breath: Length) -> List<Span> {
  claim every from: Ticks, to: Ticks {
    if from < to {
      meets(result, from, to) == meets_long_rest(marks.phrase, marks.part, breath, from, to)
    }
  }

  unheard = Moments.clear_of(marks.sung.spans, breath, 0, marks.phrase.length)
  prove every start: Int {
    unheard.has(start) == rests_through(marks.phrase, marks.part, start, start + breath)
  } by {
    meets_no_passage(marks, start, start + breath)
  }

  prove every span in unheard.spans { unheard.has(span.end - 1) }
  rests = unheard.spans.map(starts => Span { start: starts.start, end: starts.end - 1 + breath })
  prove every from: Ticks, to: Ticks {
    if from < to {
      meets(rests, from, to) == meets_long_rest(marks.phrase, marks.part, breath, from, to)
    }
  } by {
    meets_lengthened(marks, breath, unheard, rests, from, to)
  }

  rests
}

// Returns how far the singer can go on lungs that are full at `resumed`, up to the phrase's end.
pub fn Course.runs_out(self, resumed: Int) -> Ticks {
  claim result <= @phrase.length
    and every to in 0..=@phrase.length { lasts(@phrase, @singer, resumed, to) == (to <= result) }

  claim result == @phrase.length
    or (resumed + @singer.capacity <= result
      and needs_breath(@phrase, @singer, result - @singer.capacity))

  if @needs.first_from(resumed) is some(from) { from + @singer.capacity } else { @phrase.length }
}

// Whether full lungs at `from` last until `to`, which is in the phrase.
pub fn Course.reaches(self, from: Int, to: Int) -> Bool {
  to - from <= @singer.capacity or to <= @runs_out(from)
}

// Returns the first moment from which full lungs would last until `to`.
pub fn Course.lasts_from(self, to: Int) -> Ticks {
  claim every from: Size { lasts(@phrase, @singer, from, to) == (from >= result) }

  if @needs.last_before(to - @singer.capacity) is some(from) { from + 1 } else { 0 }
}

// A breath that starts before this takes the singer no further than full lungs at `resumed` do.
pub fn Course.first_useful_start(self, resumed: Int) -> Int {
  claim every from: Int {
    if resumed <= from < result + @singer.breath - 1 { not needs_breath(@phrase, @singer, from) }
  }

  (@needs.first_from(resumed) else @phrase.length) + 1 - @singer.breath
}

pub spec fn are_for_each_singer(courses: [Course], choir: Choir, phrase: Phrase) -> Bool {
  courses.size == choir.singers.size
    and every at, own in courses { own.phrase == phrase and own.singer == choir.singers[at] }
}

pub fn for_each_singer(
  choir: Choir,
  phrase: Phrase,
  by_part: [Marks],
  edit budget: Budget,
) -> List<Course> {
  proved require are_for_each_part(by_part, choir, phrase)
  claim if succeeds { are_for_each_singer(result, choir, phrase) }

  for singer in choir.singers { budget.spend(by_part[singer.part].steps()) }
  List.filled_by(
    choir.singers.size,
    at => Course.new(by_part[choir.singers[at].part], choir.singers[at]),
  )
}
