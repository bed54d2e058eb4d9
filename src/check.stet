// Checks a plan against the rules. Nothing proves that the searches find valid plans, so no plan
// leaves the library without passing this check.
import ./beats { Ticks }
import ./course { Course, needs_breath }
import ./lineup { Lineup }
import ./marks { Marks }
import ./music { Choir, Phrase, Plan, Singer }
import ./rules {
  breathes_in, fits, is_in_order, is_resting, keeps_holds, keeps_minimum, keeps_neighbors_apart,
  keeps_the_rules, never_outlasts, suits, voices,
}

pub fn is_valid(choir: Choir, phrase: Phrase, plan: Plan) -> Bool {
  claim result == keeps_the_rules(choir, phrase, plan)
  claim terminates
  claim never panics

  if plan.breaths.size != choir.singers.size { return false }
  by_part = List.filled_by(choir.parts.size, part => Marks.new(phrase, part))
  for at, singer in choir.singers {
    if not is_singable(by_part[singer.part], singer, plan.breaths[at]) { return false }
  }

  for own in by_part {
    if not has_enough_voices(choir, phrase, plan, own) { return false }
  }

  are_neighbors_apart(choir, phrase, plan)
}

pub fn is_valid_for(lineup: Lineup, phrase: Phrase, plan: Plan) -> Bool {
  claim result == suits(lineup, phrase, plan)

  if plan.breaths.size != lineup.choir.singers.size { return false }
  for at, starts in plan.breaths {
    if lineup.is_absent(at) and not starts.is_empty() { return false }
  }

  is_valid(lineup.present, phrase, lineup.for_present(plan))
}

fn is_singable(own: Marks, singer: Singer, starts: [Ticks]) -> Bool {
  proved require singer.part == own.part
  claim result
    == (is_in_order(singer, starts, own.phrase.length)
      and never_outlasts(own.phrase, singer, starts)
      and keeps_holds(own.phrase, singer, starts))

  phrase = own.phrase
  course = Course.new(own, singer)
  var resumed = 0
  for at, start in starts {
    invariant 0 <= resumed <= phrase.length and is_in_order(singer, starts[..at], resumed)
    invariant keeps_holds(phrase, singer, starts[..at])
    invariant every from in 0..resumed {
      breathes_in(singer, starts, from, from + singer.capacity + 1)
        or not needs_breath(phrase, singer, from)
    }

    invariant resumed == if at == 0 { 0 } else { starts[at - 1] + singer.breath }

    if not course.starts.includes(start) { return false }
    if not resumed <= start <= course.runs_out(resumed) { return false }
    resumed = start + singer.breath
  }

  course.runs_out(resumed) == phrase.length
}

// Returns the first moment, from `from` on, at which the singer is breathing, or else the phrase's
// end.
fn next_silence(singer: Singer, starts: [Ticks], from: Int, length: Ticks) -> Int {
  proved require 0 <= from < length and is_in_order(singer, starts, length)
  claim from <= result <= length
  claim result == from or not breathes_in(singer, starts, from, result)
  claim result == length or breathes_in(singer, starts, result, result + 1)

  next = starts.partition_point(start => start + singer.breath <= from)
  if next < starts.size { max(starts[next], from) } else { length }
}

fn has_enough_voices(choir: Choir, phrase: Phrase, plan: Plan, own: Marks) -> Bool {
  proved require own.part < choir.parts.size and own.phrase == phrase and fits(choir, phrase, plan)
  claim result == keeps_minimum(choir, phrase, plan, own.part, choir.parts[own.part].minimum)

  // The voices that are heard at `from` all last until `to`, so the moments between need no look.
  part = own.part
  var checked = 0
  while own.sung.first_from(checked) is some(from) {
    decreases phrase.length - checked
    invariant 0 <= checked <= phrase.length and every moment in 0..checked {
      is_resting(phrase, part, moment)
        or voices(choir, plan, part, moment, choir.singers.size) >= choir.parts[part].minimum
    }

    var heard = 0, to: Int = phrase.length
    for at, singer in choir.singers {
      invariant every moment in from..to { voices(choir, plan, part, moment, at) >= heard }
      invariant voices(choir, plan, part, from, at) == heard

      if singer.part != part { continue }
      silence = next_silence(singer, plan.breaths[at], from, phrase.length)
      if silence == from { continue }
      heard += 1
      to = min(to, silence)
    }

    if heard < choir.parts[part].minimum { return false }
    checked = to
  }

  true
}

fn are_neighbors_apart(choir: Choir, phrase: Phrase, plan: Plan) -> Bool {
  proved require fits(choir, phrase, plan)
  claim result == keeps_neighbors_apart(choir, phrase, plan)

  phrase.windows.all(window => choir.neighbors.all(pair => {
    left =
      next_silence(choir.singers[pair.left], plan.breaths[pair.left], window.start, phrase.length)
    right =
      next_silence(choir.singers[pair.right], plan.breaths[pair.right], window.start, phrase.length)
    left >= window.end or right >= window.end
  }))
}
