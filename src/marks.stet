// Gathers the rests and holds of one part, so that its singers needn't each go through them all.
import ./beats { Span }
import ./budget { Budget }
import ./moments { Moments }
import ./music { Choir, Phrase, Stretch }
import ./rules { is_marked, is_resting }

pub type Marks {
  pub readonly phrase: read Phrase,
  pub readonly part: Size,
  pub readonly sung: Moments,  // The moments that are outside the part's rests.
  pub readonly held: Moments,
}
  claim every moment: Int {
    @sung.has(moment) == (0 <= moment < @phrase.length and not is_resting(@phrase, @part, moment))
  }

  claim every moment: Int {
    @held.has(moment) == is_marked(@phrase.holds, @part, moment, moment + 1)
  }

pub fn Marks.new(phrase: Phrase, part: Size) -> Marks {
  claim result.phrase == phrase and result.part == part

  sung = outside(phrase.rests, part, phrase)
  held = Moments.clear_of(outside(phrase.holds, part, phrase).spans, 1, 0, phrase.length)
  Marks { phrase, part, sung, held }
}

fn outside(stretches: [Stretch], part: Size, phrase: Phrase) -> Moments {
  claim every moment: Int {
    result.has(moment)
      == (0 <= moment < phrase.length and not is_marked(stretches, part, moment, moment + 1))
  }

  spans = stretches
    .filter(stretch => stretch.parts.is_empty() or stretch.parts.has(part))
    .map(stretch => Span { start: stretch.start, end: stretch.end })
  Moments.clear_of(spans, 1, 0, phrase.length)
}

// Whether the part has no rests and no holds.
pub fn Marks.is_empty(self) -> Bool {
  @held.spans.is_empty() and @sung.spans == [Span { start: 0, end: @phrase.length }]
}

pub fn Marks.rests_throughout(self) -> Bool {
  claim result == rules.rests_through(@phrase, @part, 0, @phrase.length)

  @sung.first_from(0) is none
}

// The steps that are charged for each rest or hold that's looked at, and for its memory.
const steps_per_stretch = 64

// The steps that it costs a singer to go through these.
pub fn Marks.steps(self) -> Size {
  steps_per_stretch * (max(0, @sung.spans.size - 1) + @held.spans.size)
}

pub spec fn are_for_each_part(marks: [Marks], choir: Choir, phrase: Phrase) -> Bool {
  marks.size == choir.parts.size
    and every at, own in marks { own.phrase == phrase and own.part == at }
}

pub fn for_each_part(choir: Choir, phrase: Phrase, edit budget: Budget) -> List<Marks> {
  claim if succeeds { are_for_each_part(result, choir, phrase) }

  for _ in choir.parts {
    budget.spend(steps_per_stretch * (phrase.rests.size + phrase.holds.size))
  }

  List.filled_by(choir.parts.size, part => Marks.new(phrase, part))
}
