// Why a clash leaves no way out but its moves.
part of exhaustive

spec fn is_within(bounds: [Bounds], plan: Plan, singer: Size) -> Bool {
  singer >= bounds.size
    or (singer < plan.breaths.size and bounds[singer].allows(plan.breaths[singer]))
}

// When one of a singer's breaths starts.
spec fn start_of(plan: Plan, singer: Size, number: Size) -> Int {
  starts = plan.breaths.get(singer) else return 0
  starts.get(number) else 0
}

spec fn makes(plan: Plan, move: Move) -> Bool {
  start_of(plan, move.singer, move.breath) <= move.limit
}

spec fn has_breath(bounds: [Bounds], singer: Size, number: Size) -> Bool {
  singer < bounds.size and number < bounds[singer].latest.size
}

// A valid plan that keeps the clash's singers within their bounds makes at least one of its moves.
spec fn is_clash(choir: Choir, phrase: Phrase, bounds: [Bounds], clash: [Move]) -> Bool {
  every plan: Plan {
    if is_lean_plan(choir, phrase, plan)
        and every move in clash { is_within(bounds, plan, move.singer) } {
      any move in clash { makes(plan, move) }
    }
  }
}

spec fn Search.are_clashes(self, clashes: [Clash]) -> Bool {
  every clash in clashes { is_clash(@choir, @phrase, @bounds, clash) }
}

// This is a breath by one of the part's singers, at its latest start.
spec fn is_latest(
  choir: Choir,
  phrase: Phrase,
  bounds: [Bounds],
  part: Size,
  breath: Breath,
) -> Bool {
  breath.singer < choir.singers.size
    and choir.singers[breath.singer].part == part
    and has_breath(bounds, breath.singer, breath.number)
    and breath.length == choir.singers[breath.singer].breath
    and breath.end == bounds[breath.singer].latest[breath.number] + breath.length
    and max(0, breath.end - breath.length) <= breath.heard < phrase.length
    and not is_resting(phrase, part, breath.heard)
}

// These are different breaths of one part, in the order that they are first heard.
spec fn are_latest(
  choir: Choir,
  phrase: Phrase,
  bounds: [Bounds],
  part: Size,
  breaths: [Breath],
) -> Bool {
  (every breath in breaths { is_latest(choir, phrase, bounds, part, breath) })
    and breaths.all_distinct(breath => (breath.singer, breath.number))
    and breaths.sorted((a, b) => a.heard < b.heard)
}

// The moves are those of `clash_of`. If one isn't made, its breath ends after each other one is
// first heard.
spec fn separates(clash: [Move], breaths: [Breath]) -> Bool {
  clash.size == breaths.size and every at, move in clash {
    move.singer == breaths[at].singer
      and move.breath == breaths[at].number
      and every other, rival in breaths {
        other == at or rival.heard <= move.limit + breaths[at].length
      }
  }
}

proof fn crowd_is_a_clash(
  choir: Choir,
  phrase: Phrase,
  bounds: [Bounds],
  part: Size,
  breaths: [Breath],
  clash: [Move],
  sung: Int,
) {
  require part < choir.parts.size, breaths.size > spare_voices(choir, part)
  require 0 <= sung < phrase.length, not is_resting(phrase, part, sung)
  require are_latest(choir, phrase, bounds, part, breaths), separates(clash, breaths)
  claim is_clash(choir, phrase, bounds, clash)

  prove every plan: Plan {
    if is_lean_plan(choir, phrase, plan)
        and every move in clash { is_within(bounds, plan, move.singer) } {
      any move in clash { makes(plan, move) }
    }
  } by {
    limits.only_spare_voices_are_silent(choir, phrase, plan, part, sung)
    crowd_makes_a_move(choir, phrase, bounds, part, breaths, clash, plan)
  }
}

// If no move were made, all of the breaths would be under way as the last one was first heard.
proof fn crowd_makes_a_move(
  choir: Choir,
  phrase: Phrase,
  bounds: [Bounds],
  part: Size,
  breaths: [Breath],
  clash: [Move],
  plan: Plan,
) {
  require part < choir.parts.size, breaths.size > max(0, spare_voices(choir, part))
  require are_latest(choir, phrase, bounds, part, breaths), separates(clash, breaths)
  require is_lean_plan(choir, phrase, plan),
    every move in clash { is_within(bounds, plan, move.singer) }
  claim any move in clash { makes(plan, move) }

  if every move in clash { not makes(plan, move) } {
    last = last_to_start(breaths, plan)
    start = start_of(plan, breaths[last].singer, breaths[last].number)
    moment = first_sung(phrase, part, start, breaths[last].heard)
    prove every at, breath in breaths {
      is_within(bounds, plan, breath.singer)
        and not makes(plan, clash[at])
        and breath.number < plan.breaths[breath.singer].size
        and start_of(plan, breath.singer, breath.number) <= breath.heard
    }

    singer = breaths[last].singer
    lean.each_breath_is_heard(
      phrase,
      choir.singers[singer],
      plan.breaths[singer],
      breaths[last].number,
    )
    prove start <= moment < start + breaths[last].length
    prove 0 <= moment <= breaths[last].heard and not is_resting(phrase, part, moment)
    prove every at, breath in breaths {
      0 <= moment - plan.breaths[breath.singer][breath.number] < choir.singers[breath.singer].breath
    }

    prove every breath in breaths {
      rules.is_in_order(choir.singers[breath.singer], plan.breaths[breath.singer], phrase.length)
    }

    prove breaths.all_distinct(breath => breath.singer)
    silent = choir.members_among(part, choir.singers.size)
      .filter(member => is_silent(choir, plan, member, moment))
    prove every breath in breaths {
      is_silent(choir, plan, breath.singer, moment) and silent.has(breath.singer)
    }

    pigeonhole(breaths, breath => breath.singer, silent)
    limits.only_spare_voices_are_silent(choir, phrase, plan, part, moment)
  }
}

// The first moment from `from` on that's outside the part's rests, or else `to`.
spec fn first_sung(phrase: Phrase, part: Int, from: Int, to: Int) -> Int {
  decreases to - from
  claim from <= result <= max(from, to) and rests_through(phrase, part, from, result)
  claim result >= to or not is_resting(phrase, part, result)

  if from < to and is_resting(phrase, part, from) {
    first_sung(phrase, part, from + 1, to)
  } else {
    from
  }
}

spec fn last_to_start(breaths: [Breath], plan: Plan) -> Int {
  require breaths.size > 0
  claim 0 <= result < breaths.size and every breath in breaths {
    start_of(plan, breath.singer, breath.number)
      <= start_of(plan, breaths[result].singer, breaths[result].number)
  }

  last = breaths.size - 1
  if last == 0 { return 0 }
  other = last_to_start(breaths[..last], plan)
  is_later = start_of(plan, breaths[last].singer, breaths[last].number)
    > start_of(plan, breaths[other].singer, breaths[other].number)
  if is_later { last } else { other }
}
