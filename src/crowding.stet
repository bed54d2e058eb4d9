// Looks for a time in which a part's singers have to breathe for longer than its spare voices
// allow.
//
// Without rests or holds, the tightest time starts with the phrase, and obstacles.stet counts that.
// With them it can be anywhere, as when everyone has to breathe just before a long last chord.
part proofs/crowding

import ./beats { Ticks }
import ./budget { Budget }
import ./course { Course, are_for_each_singer }
import ./marks { Marks }
import ./music { Choir, Plan, Singer }
import ./proofs/lean { gets_through, is_lean_plan, resumes_at }
import ./proofs/limits { is_silent, spare_voices }
import ./roster { Roster }
import ./rules { breathes_in, is_impossible, is_in_order, is_resting }

// One part's singers. Each of their breathing times is a multiple of `unit`.
type Section { choir: read Choir, marks: read Marks, courses: [Course], roster: Roster, unit: Int }
  claim @marks.part < @choir.parts.size and are_for_each_singer(@courses, @choir, @marks.phrase)
  claim @roster.is_for(@choir, @marks.part)
  claim @unit > 0 and every member in @roster.members { @choir.singers[member].breath % @unit == 0 }

type Direction = forward | back

// The steps that are charged for each singer or breath that's looked at.
const steps_per_look = 16

// Returns the end of such a time.
pub fn find(choir: Choir, marks: Marks, courses: [Course], edit budget: Budget) -> Ticks? {
  proved require marks.part < choir.parts.size and are_for_each_singer(courses, choir, marks.phrase)
  claim if succeeds and result is not none { is_impossible(choir, marks.phrase) }

  roster = Roster.new(choir, marks.part)
  var unit = 0
  for at, member in roster.members {
    invariant unit >= 0 and every earlier in roster.members[..at] {
      unit > 0 and choir.singers[earlier].breath % unit == 0
    }

    unit = unit.gcd(choir.singers[member].breath)
  }

  if unit == 0 { return none }

  // A time is tightest when it starts or ends where the singers' freedom to breathe does.
  section = Section { choir, marks, courses, roster, unit }
  for passage in marks.sung.spans {
    if section.widen(passage.start, :forward, edit budget) is some(end) { return end }
    if section.widen(passage.end, :back, edit budget) is some(end) { return end }
  }

  for hold in marks.held.spans {
    if section.widen(hold.end, :forward, edit budget) is some(end) { return end }
    if section.widen(hold.start, :back, edit budget) is some(end) { return end }
  }

  none
}

// Tries longer and longer times that start or end at `edge`. It looks at one moment in each unit,
// since a breath of n units is under way at n of those, wherever it starts.
fn Section.widen(self, edge: Ticks, direction: Direction, edit budget: Budget) -> Ticks? {
  claim if succeeds and result is not none { is_impossible(@choir, @marks.phrase) } by {
    lean.lean_plans_are_enough(@choir, @marks.phrase)
  }

  one_breath_each = @roster.members.sum(member => @choir.singers[member].breath / @unit)
  var first = if direction is :forward { edge + @unit - 1 } else { edge }
  var count = 0, room = 0
  loop {
    invariant count >= 0 and every plan: Plan {
      if @is_lean(plan) { @silences(plan, first + count * @unit, count) <= room }
    }

    if direction is :back { first -= @unit }
    moment = if direction is :back { first } else { first + count * @unit }
    if not 0 <= moment < @marks.phrase.length { return none }
    count += 1
    room += @room_at(moment)

    to = first + count * @unit
    prove every plan: Plan {
      if @is_lean(plan) { @silences(plan, to, count) <= room }
    } by {
      one_more_unit(self, plan, to, count)
    }

    needed = @units_needed(to, count, edit budget)
    if needed > room { return min(to, @marks.phrase.length) }

    // With this much to spare, a longer time would be tighter without the part that's been tried.
    if room - needed >= 2 * one_breath_each { return none }
  }
}

// Returns how many of the singers can be taking a breath at a moment.
fn Section.room_at(self, moment: Int) -> Int {
  proved require 0 <= moment < @marks.phrase.length
  claim every plan: Plan {
    if @is_lean(plan) { @silent_at(plan, moment) <= result }
  }

  if @marks.held.includes(moment) { return 0 }

  prove every plan: Plan {
    if @is_lean(plan) { @keeps_minimum(plan) }
  } by {
    minimum_is_kept(self, plan)
  }

  spare = @roster.spare
  if @marks.sung.includes(moment) { return spare }

  // A breath that's needed in a rest is heard just before the rest or just after it.
  before = @marks.sung.last_before(moment)
  after = @marks.sung.first_from(moment)
  prove every plan: Plan {
    if @is_lean(plan) {
      @silent_at(plan, moment)
        <= @silent_at(plan, before else -1) + @silent_at(plan, after else @marks.phrase.length)
    }
  } by {
    breaths_leave_the_rest(self, plan, before else -1, moment, after else @marks.phrase.length)
  }

  (if before is none { 0 } else { spare }) + if after is none { 0 } else { spare }
}

// Returns how often the singers have to be breathing, at `count` moments that are a unit apart and
// end a unit before `to`.
fn Section.units_needed(self, to: Int, count: Int, edit budget: Budget) -> Int {
  proved require count >= 0
  claim if succeeds {
    every plan: Plan {
      if @is_lean(plan) { result <= @silences(plan, to, count) }
    }
  }

  from = to - (count + 1) * @unit + 1
  var needed = 0
  for done, member in @roster.members {
    invariant every plan: Plan {
      if @is_lean(plan) {
        needed
          <= @roster.members[..done].sum(other => units_met(@choir, plan, other, @unit, to, count))
      }
    }

    course = @courses[member]
    breaths = fewest_breaths(course, from, to, edit budget)
    units = course.singer.breath / @unit
    prove every plan: Plan {
      if @is_lean(plan) {
        breaths * units <= units_met(@choir, plan, member, @unit, to, count)
      }
    } by {
      breaths_meet_units(@choir, plan, member, @unit, units, to, count, breaths)
    }

    needed += breaths * units
  }

  needed
}

// Returns how many breaths the singer has to take wholly between `from` and `to`. They do best to
// start one as late as they may before that time, and one as early as they may to end after it.
fn fewest_breaths(course: Course, from: Int, to: Int, edit budget: Budget) -> Int {
  claim if succeeds {
    result >= 0 and every starts: List<Ticks> {
      if gets_through(course.phrase, course.singer, starts) {
        takes(course.singer, starts, from, to, result)
      }
    }
  }

  breath = course.singer.breath
  next = course.starts.first_from(to - breath + 1) else course.phrase.length
  var resumed = if course.starts.last_before(from) is some(start) { start + breath } else { 0 }
  var count = 0
  loop {
    invariant count >= 0 and every starts: List<Ticks> {
      if gets_through(course.phrase, course.singer, starts) {
        takes(course.singer, starts, from, to, count)
          and resumes_at(starts, breath, first_from(starts, from) + count) <= resumed
      }
    }

    budget.spend(steps_per_look)
    runs_out = course.runs_out(resumed)
    if runs_out >= next { return count }
    count += 1
    resumed = runs_out + breath
  }
}
