// Why a crowded time leaves no plan. The silences at its sampled moments are counted twice: moment
// by moment for the room, and singer by singer for the need.
part of crowding

spec fn Section.is_lean(self, plan: Plan) -> Bool { is_lean_plan(@choir, @marks.phrase, plan) }

spec fn Section.silent_at(self, plan: Plan, moment: Int) -> Int {
  @roster.members.count(member => is_silent(@choir, plan, member, moment))
}

// At how many of `count` moments the singer is breathing. The last is a unit before `to`.
spec fn units_met(choir: Choir, plan: Plan, singer: Int, unit: Int, to: Int, count: Int) -> Int {
  decreases count
  claim result >= 0

  if count <= 0 { return 0 }
  Int(is_silent(choir, plan, singer, to - unit))
    + units_met(choir, plan, singer, unit, to - unit, count - 1)
}

spec fn Section.silences(self, plan: Plan, to: Int, count: Int) -> Int {
  @roster.members.sum(member => units_met(@choir, plan, member, @unit, to, count))
}

proof fn earliest_unit(choir: Choir, plan: Plan, singer: Int, unit: Int, to: Int, count: Int) {
  require count > 0
  decreases count
  claim units_met(choir, plan, singer, unit, to, count)
    == units_met(choir, plan, singer, unit, to, count - 1)
      + Int(is_silent(choir, plan, singer, to - count * unit))

  if count > 1 {
    earliest_unit(choir, plan, singer, unit, to - unit, count - 1)
  }
}

proof fn one_more_unit(section: Section, plan: Plan, to: Int, count: Int) {
  require count > 0
  claim section.silences(plan, to, count)
    == section.silences(plan, to - section.unit, count - 1)
      + section.silent_at(plan, to - section.unit)
  claim section.silences(plan, to, count)
    == section.silences(plan, to, count - 1) + section.silent_at(plan, to - count * section.unit)

  prove every member in section.roster.members {
    units_met(section.choir, plan, member, section.unit, to, count)
      == units_met(section.choir, plan, member, section.unit, to, count - 1)
        + Int(is_silent(section.choir, plan, member, to - count * section.unit))
  } by {
    earliest_unit(section.choir, plan, member, section.unit, to, count)
  }
}

spec fn Section.keeps_minimum(self, plan: Plan) -> Bool {
  @silent_at(plan, -1) == 0
    and @silent_at(plan, @marks.phrase.length) == 0
    and every moment in 0..@marks.phrase.length {
      is_resting(@marks.phrase, @marks.part, moment)
        or @silent_at(plan, moment) <= spare_voices(@choir, @marks.part)
    }
}

proof fn minimum_is_kept(section: Section, plan: Plan) {
  require section.is_lean(plan)
  claim section.keeps_minimum(plan)

  phrase = section.marks.phrase
  prove every member in section.roster.members {
    not is_silent(section.choir, plan, member, -1)
      and not is_silent(section.choir, plan, member, phrase.length)
  }

  prove every moment in 0..phrase.length {
    if not is_resting(phrase, section.marks.part, moment) {
      section.silent_at(plan, moment) <= spare_voices(section.choir, section.marks.part)
    }
  } by {
    limits.only_spare_voices_are_silent(section.choir, phrase, plan, section.marks.part, moment)
  }
}

proof fn breaths_leave_the_rest(
  section: Section,
  plan: Plan,
  before: Int,
  moment: Int,
  after: Int,
) {
  require section.is_lean(plan), before < moment < after
  require rules.rests_through(section.marks.phrase, section.marks.part, before + 1, after)
  claim section.silent_at(plan, moment)
    <= section.silent_at(plan, before) + section.silent_at(plan, after)

  choir = section.choir
  prove every member in section.roster.members {
    Int(is_silent(choir, plan, member, moment))
      <= Int(is_silent(choir, plan, member, before)) + Int(is_silent(choir, plan, member, after))
  } by {
    singer = choir.singers[member]
    prove every at, start in plan.breaths[member] {
      start <= before or after < start + singer.breath
    } by {
      lean.each_breath_is_heard(section.marks.phrase, singer, plan.breaths[member], at)
    }
  }
}

// The position of the first breath that starts at `from` or later.
spec fn first_from(starts: [Ticks], from: Int) -> Int {
  starts.find_where(start => start >= from) else starts.size
}

// The singer takes at least `count` whole breaths between `from` and `to`.
spec fn takes(singer: Singer, starts: [Ticks], from: Int, to: Int, count: Int) -> Bool {
  first = first_from(starts, from)
  count <= 0
    or (first + count <= starts.size
      and from <= starts[first + count - 1]
      and starts[first + count - 1] + singer.breath <= to)
}

proof fn silence_meets_units(
  choir: Choir,
  plan: Plan,
  singer: Int,
  unit: Int,
  to: Int,
  count: Int,
  units: Int,
) {
  require unit > 0, 0 <= units <= count
  require every moment in to - units * unit..to - unit + 1 {
    is_silent(choir, plan, singer, moment)
  }

  decreases units
  claim units_met(choir, plan, singer, unit, to, count)
    == units + units_met(choir, plan, singer, unit, to - units * unit, count - units)

  if units > 0 {
    silence_meets_units(choir, plan, singer, unit, to - unit, count - 1, units - 1)
  }
}

proof fn breaths_meet_units(
  choir: Choir,
  plan: Plan,
  singer: Size,
  unit: Int,
  units: Int,
  to: Int,
  count: Int,
  breaths: Int,
) {
  require singer < min(choir.singers.size, plan.breaths.size), unit > 0, count >= 0, breaths >= 0
  require choir.singers[singer].breath == units * unit, units > 0
  require every at in 1..plan.breaths[singer].size {
    plan.breaths[singer][at - 1] + choir.singers[singer].breath <= plan.breaths[singer][at]
  }

  require takes(
    choir.singers[singer],
    plan.breaths[singer],
    to - (count + 1) * unit + 1,
    to,
    breaths,
  )
  decreases count
  claim breaths * units <= units_met(choir, plan, singer, unit, to, count)

  if breaths > 0 {
    starts = plan.breaths[singer]
    from = to - (count + 1) * unit + 1
    first = first_from(starts, from)
    last = starts[first + breaths - 1]
    if last + units * unit <= to - unit {
      breaths_meet_units(choir, plan, singer, unit, units, to - unit, count - 1, breaths)
    } else {
      silence_meets_units(choir, plan, singer, unit, to, count, units)
      breaths_meet_units(
        choir,
        plan,
        singer,
        unit,
        units,
        to - units * unit,
        count - units,
        breaths - 1,
      )
    }
  }
}
