// Works out what a phrase's rests and holds mean for one singer: where they may breathe, and how
// far each breath takes them.
import ./beats { Ticks }
import ./budget { Budget }
import ./moments { Moments, meets }
import ./music { Phrase, Singer, Stretch, Window }
import ./rules { has_relief, is_marked, is_resting, rests_through }

// The stretch that starts at `from`, and is one tick too long for the singer, needs a breath in it.
pub spec fn needs_breath(phrase: Phrase, singer: Singer, from: Int) -> Bool {
  0 <= from < phrase.length - singer.capacity
    and not has_relief(phrase, singer, from, from + singer.capacity + 1)
}

// On lungs that are full at `from`, the singer needs no breath before `to`.
pub spec fn lasts(phrase: Phrase, singer: Singer, from: Int, to: Int) -> Bool {
  every first in from..to - singer.capacity { not needs_breath(phrase, singer, first) }
}

pub spec fn may_start(phrase: Phrase, singer: Singer, start: Int) -> Bool {
  0 <= start <= phrase.length - singer.breath
    and not is_marked(phrase.holds, singer.part, start, start + singer.breath)
}

pub type Course {
  pub readonly phrase: read Phrase,
  pub readonly singer: read Singer,
  pub readonly starts: Moments,  // Where a breath may start.
  needs: Moments,                // Where a stretch that needs a breath starts.
}
  claim every start: Int { @starts.has(start) == may_start(@phrase, @singer, start) }
  claim every from: Int { @needs.has(from) == needs_breath(@phrase, @singer, from) }

pub fn Course.new(phrase: Phrase, singer: Singer) -> Course {
  claim result.phrase == phrase and result.singer == singer

  starts = Moments.clear_of(spans_for(phrase.holds, singer.part), singer.breath, 0, phrase.length)
  Course { phrase, singer, starts, needs: needs_of(phrase, singer) }
}

// The steps that are charged for each rest or hold that a singer looks at, and for its memory.
const steps_per_stretch = 32

// Call this before working out a course.
pub fn charge_for_course(phrase: Phrase, edit budget: Budget) {
  budget.spend(steps_per_stretch * (phrase.rests.size + phrase.holds.size))
}

fn needs_of(phrase: Phrase, singer: Singer) -> Moments {
  claim every from: Int { result.has(from) == needs_breath(phrase, singer, from) }

  sung = sung_moments(phrase, singer.part)
  entry = sung.first_from(0) else phrase.length
  ending = if sung.last_before(phrase.length) is some(last) { last + 1 } else { 0 }
  Moments.clear_of(long_rests(phrase, singer, sung), singer.capacity + 1, entry, ending)
}

// Returns the rests that have room for a whole breath.
fn long_rests(phrase: Phrase, singer: Singer, sung: Moments) -> List<Window> {
  Moments.clear_of(sung.spans, singer.breath, 0, phrase.length).spans
    .map(starts => Window { start: starts.start, end: starts.end - 1 + singer.breath })
}

// Returns the moments that are outside the part's rests.
pub fn sung_moments(phrase: Phrase, part: Size) -> Moments {
  claim every moment: Int {
    result.has(moment) == (0 <= moment < phrase.length and not is_resting(phrase, part, moment))
  }

  Moments.clear_of(spans_for(phrase.rests, part), 1, 0, phrase.length)
}

fn spans_for(stretches: [Stretch], part: Size) -> List<Window> {
  stretches
    .filter(stretch => stretch.parts.is_empty() or stretch.parts.has(part))
    .map(stretch => Window { start: stretch.start, end: stretch.end })
}

// Returns how far the singer can go on lungs that are full at `resumed`, up to the phrase's end.
pub fn Course.runs_out(self, resumed: Int) -> Ticks {
  claim result <= @phrase.length
    and every to in 0..=@phrase.length { lasts(@phrase, @singer, resumed, to) == (to <= result) }

  if @needs.first_from(resumed) is some(from) { from + @singer.capacity } else { @phrase.length }
}
