// The reasons why a phrase can be impossible, in terms that a director can act on.
part proofs/obstacles

import ./beats { Length, Ticks }
import ./bounds { Bounds }
import ./budget { Budget }
import ./course { Course, are_for_each_singer }
import ./crowding
import ./marks { Marks, are_for_each_part }
import ./music { Choir, Phrase, Plan, Window }
import ./proofs/lean { is_lean_plan }
import ./proofs/limits { is_silent, spare_voices }
import ./roster { Roster }
import ./rules { is_impossible, keeps_the_rules }

pub type Obstacle =
  | too_few_singers(part: Text)
  | too_few_spare_voices(part: Text, by: Ticks)  // The breaths that are due by then don't fit.
  | window_too_long(neighbors: List<Text>, Window)
  | breaths_clash(singers: List<Text>)  // These singers have no plan, whatever the others do.

pub Obstacle is Shown {
  fn text(self) -> Text {
    match self {
      :too_few_singers(part) => "the {part} part has fewer singers than its minimum"
      :too_few_spare_voices(part, by) => "the {part} part has too few spare voices for the breaths it needs by beat {beats.format(by)}"
      :window_too_long(neighbors, window) => "{listed(neighbors)} stand together, and neither can "
        + "last the window from {beats.format(window.start)} to {beats.format(window.end)}"
      :breaths_clash(singers) => "there is no way to fit in the breaths of {listed(singers)}"
    }
  }
}

fn listed(names: [Text]) -> Text {
  if names.size < 2 { return names.join("") }
  "{names[..names.size - 1].join(", ")} and {names[names.size - 1]}"
}

// Looks for an obstacle that can be seen without a search. These explain more than a search can,
// and a search would take far too long to rule out every order for a large part's breaths.
pub fn find(choir: Choir, phrase: Phrase, edit budget: Budget) -> Obstacle? {
  claim if succeeds { result is none or is_impossible(choir, phrase) }

  by_part = marks.for_each_part(choir, phrase, edit budget)
  if find_small_part(choir, phrase, by_part) is some(obstacle) { return obstacle }
  courses = course.for_each_singer(choir, phrase, by_part, edit budget)
  if find_long_window(choir, phrase, courses) is some(obstacle) { return obstacle }
  for own in by_part {
    if count_breaths(choir, phrase, own, courses, edit budget) is some(obstacle) { return obstacle }
  }

  // The searches may well settle a phrase that's too long for this, so it gets only some of the
  // steps.
  loan = budget.share(:crowding)
  budget.lend(loan, (edit lent) => find_crowded_part(choir, phrase, by_part, courses, edit lent))
}

fn find_small_part(choir: Choir, phrase: Phrase, by_part: [Marks]) -> Obstacle? {
  proved require are_for_each_part(by_part, choir, phrase)
  claim result is none or is_impossible(choir, phrase)

  for position, part in choir.parts {
    if Roster.new(choir, position).spare >= 0 { continue }
    _entry = by_part[position].sung.first_from(0) else continue
    prove every plan: Plan { not keeps_the_rules(choir, phrase, plan) } by {
      limits.only_spare_voices_are_silent(choir, phrase, plan, position, _entry)
    }

    return :too_few_singers(part.name)
  }

  none
}

fn find_long_window(choir: Choir, phrase: Phrase, courses: [Course]) -> Obstacle? {
  proved require are_for_each_singer(courses, choir, phrase)
  claim result is none or is_impossible(choir, phrase)

  for window in phrase.windows {
    for pair in choir.neighbors {
      left = courses[pair.left]
      right = courses[pair.right]
      if left.runs_out(window.start) >= window.end or right.runs_out(window.start) >= window.end {
        continue
      }

      return :window_too_long([left.singer.name, right.singer.name], window)
    }
  }

  none
}

fn find_crowded_part(
  choir: Choir,
  phrase: Phrase,
  by_part: [Marks],
  courses: [Course],
  edit budget: Budget,
) -> Obstacle? {
  proved require are_for_each_part(by_part, choir, phrase)
    and are_for_each_singer(courses, choir, phrase)
  claim if succeeds { result is none or is_impossible(choir, phrase) }

  for own in by_part {
    if own.is_empty() { continue }
    by = crowding.find(choir, own, courses, edit budget) else continue
    return :too_few_spare_voices(choir.parts[own.part].name, by)
  }

  none
}

// A breath that has to be over by some moment. The proof also knows which of whose breaths it is.
data Due { by: Ticks, length: Length, singer: ProofOnly<Size>, number: ProofOnly<Size> }

// Each spare voice makes room for one breath at a time. This tests that the breaths that are due by
// each moment fit in that room, as far as the part's first rest.
fn count_breaths(
  choir: Choir,
  phrase: Phrase,
  own: Marks,
  courses: [Course],
  edit budget: Budget,
) -> Obstacle? {
  proved require own.part < choir.parts.size
    and own.phrase == phrase
    and are_for_each_singer(courses, choir, phrase)
  claim if succeeds and result is not none { is_impossible(choir, phrase) } by {
    lean.lean_plans_are_enough(choir, phrase)
  }

  part = own.part
  Roster { members, spare } = Roster.new(choir, part)
  var breaths = List<Due>()
  for done, member in members {
    invariant every plan: Plan {
      if is_lean_plan(choir, phrase, plan) {
        are_on_time(breaths, plan) and every moment: Ticks {
          under_way(breaths, plan, moment)
            <= members[..done].count(other => is_silent(choir, plan, other, moment))
        }
      }
    }

    singer = choir.singers[member]
    bounds = Bounds.new(courses[member], edit budget) else return :breaths_clash([singer.name])
    add_due_breaths(choir, member, bounds, edit breaths)
  }

  spec due = breaths
  by = try first_overflow(breaths, spare)
  opening = try own.sung.span_from(0)
  if opening.start > 0 or opening.end < by { return none }
  prove every plan: Plan {
    if is_lean_plan(choir, phrase, plan) { are_taken(due, plan, spare, by) }
  } by {
    prove every moment in 0..by { under_way(due, plan, moment) <= spare } by {
      prove own.sung.has(moment)
      limits.only_spare_voices_are_silent(choir, phrase, plan, part, moment)
    }
  }

  :too_few_spare_voices(choir.parts[part].name, by)
}

fn add_due_breaths(choir: Choir, member: Size, bounds: Bounds, edit breaths: List<Due>) {
  proved require member < choir.singers.size
  claim every plan: Plan {
    if keeps_to(choir, plan, member, bounds) and are_on_time(old breaths, plan) {
      are_on_time(breaths, plan) and every moment: Ticks {
        under_way(breaths, plan, moment)
          <= under_way(old breaths, plan, moment) + Int(is_silent(choir, plan, member, moment))
      }
    }
  }

  length = choir.singers[member].breath
  for number, start in bounds.latest {
    invariant every plan: Plan {
      if keeps_to(choir, plan, member, bounds) and are_on_time(old breaths, plan) {
        are_on_time(breaths, plan) and every moment: Ticks {
          under_way(breaths, plan, moment)
            <= under_way(old breaths, plan, moment) + Int(
              is_silent(choir, plan, member, moment)
                and moment < lean.resumes_at(plan.breaths[member], length, number)
            )
        }
      }
    }

    breaths.push(Due {
      by: start + length,
      length,
      singer: proof_only(member),
      number: proof_only(number),
    })
  }
}

// Returns the first moment by which more breaths are due than the spare voices have room for.
fn first_overflow(take breaths: List<Due>, spare: Int) -> Ticks? {
  claim if result is some(by) {
    every plan: Plan { not are_taken(breaths, plan, spare, by) }
  }

  spec unsorted = breaths
  breaths.sort_by_int(due => due.by)
  var needed = 0, unit = 0
  for at, due in breaths {
    // This is the total that `breaths_fit_in_whole_units` limits.
    invariant needed == breaths[..at].sum(earlier => earlier.length)
    invariant unit >= 0
      and every earlier in breaths[..at] { unit > 0 and earlier.length % unit == 0 }

    needed += due.length

    // Breaths that are all multiples of a unit can't fill what's left after the last whole unit.
    unit = unit.gcd(due.length)
    if needed > spare * (due.by - due.by % unit) {
      prove every plan: Plan { not are_taken(unsorted, plan, spare, due.by) } by {
        first_breaths_are_taken(unsorted, breaths, at + 1, plan, spare, due.by)
        breaths_fit_in_whole_units(breaths[..at + 1], plan, spare, unit, due.by)
      }

      return due.by
    }
  }

  none
}
