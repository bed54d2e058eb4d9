// Why a phrase that has a plan has one on the grid.
part of grid

// The grid has the same choir and phrase, with each time divided exactly by its step.
spec fn Grid.scales(self, choir: Choir, phrase: Phrase) -> Bool {
  @step is 1 | 2 | 4
    and @choir.parts == choir.parts
    and @choir.neighbors == choir.neighbors
    and @choir.singers.size == choir.singers.size
    and (every at, singer in choir.singers { is_scaled(@choir.singers[at], singer, @step) })
    and @phrase.length * @step == phrase.length
    and are_scaled(@phrase.rests, phrase.rests, @step)
    and are_scaled(@phrase.holds, phrase.holds, @step)
    and @phrase.windows.size == phrase.windows.size
    and every at, window in @phrase.windows {
      window.start * @step == phrase.windows[at].start
        and window.end * @step == phrase.windows[at].end
    }
}

spec fn is_scaled(coarse: Singer, singer: Singer, step: Int) -> Bool {
  coarse.part == singer.part
    and coarse.capacity * step == singer.capacity
    and coarse.breath * step == singer.breath
}

spec fn are_scaled(coarse: [Stretch], stretches: [Stretch], step: Int) -> Bool {
  coarse.size == stretches.size and every at, stretch in stretches {
    coarse[at].parts == stretch.parts
      and coarse[at].start * step == stretch.start
      and coarse[at].end * step == stretch.end
  }
}

spec fn moved_back(starts: [Ticks], step: Length) -> [Ticks] {
  starts.map(start => Ticks(start / step))
}

spec fn Grid.nearest(self, plan: Plan) -> Plan {
  Plan { breaths: plan.breaths.map(starts => moved_back(starts, @step)) }
}

// If one tick of a unit is in a rest, so is the unit.
proof fn unit_rests(grid: Grid, choir: Choir, phrase: Phrase, part: Int, unit: Int) {
  require grid.scales(choir, phrase)
  claim if is_resting(phrase, part, unit * grid.step + grid.step - 1) {
    is_resting(grid.phrase, part, unit)
  }
}

proof fn units_rest(grid: Grid, choir: Choir, phrase: Phrase, part: Int, from: Int, to: Int) {
  require grid.scales(choir, phrase)
  claim if rests_through(phrase, part, from * grid.step + grid.step - 1, to * grid.step) {
    rests_through(grid.phrase, part, from, to)
  } by {
    prove every unit in from..to { is_resting(grid.phrase, part, unit) } by {
      unit_rests(grid, choir, phrase, part, unit)
    }
  }
}

proof fn relief_is_kept(grid: Grid, choir: Choir, phrase: Phrase, at: Size, from: Int, to: Int) {
  require grid.scales(choir, phrase), at < choir.singers.size
  claim if has_relief(phrase, choir.singers[at], from * grid.step + grid.step - 1, to * grid.step) {
    has_relief(grid.phrase, grid.choir.singers[at], from, to)
  }

  singer = choir.singers[at]
  coarse = grid.choir.singers[at]
  prove every start in from * grid.step + grid.step - singer.breath..to * grid.step {
    if rests_through(phrase, singer.part, start, start + singer.breath) {
      has_relief(grid.phrase, coarse, from, to)
    }
  } by {
    unit = start.floor_div(grid.step)
    units_rest(grid, choir, phrase, singer.part, unit, unit + coarse.breath)
  }
}

proof fn singer_gets_through(grid: Grid, choir: Choir, phrase: Phrase, at: Size, starts: [Ticks]) {
  require grid.scales(choir, phrase), at < choir.singers.size
  require never_outlasts(phrase, choir.singers[at], starts)
  claim never_outlasts(grid.phrase, grid.choir.singers[at], moved_back(starts, grid.step))

  singer = choir.singers[at]
  coarse = grid.choir.singers[at]
  prove every from in 0..grid.phrase.length - coarse.capacity {
    breathes_in(coarse, moved_back(starts, grid.step), from, from + coarse.capacity + 1)
      or has_relief(grid.phrase, coarse, from, from + coarse.capacity + 1)
  } by {
    tick = from * grid.step + grid.step - 1
    prove 0 <= tick < phrase.length - singer.capacity
      and (from + coarse.capacity + 1) * grid.step == tick + singer.capacity + 1
    relief_is_kept(grid, choir, phrase, at, from, from + coarse.capacity + 1)
  }
}

// A breath that's moved back to the grid is only in a unit if it was under way at its last tick.
proof fn no_voice_is_lost(
  grid: Grid,
  choir: Choir,
  phrase: Phrase,
  plan: Plan,
  part: Int,
  unit: Int,
  count: Int,
) {
  require grid.scales(choir, phrase), plan.breaths.size == choir.singers.size
  decreases count
  claim voices(grid.choir, grid.nearest(plan), part, unit, count)
    >= voices(choir, plan, part, unit * grid.step + grid.step - 1, count)

  if 0 < count <= choir.singers.size {
    no_voice_is_lost(grid, choir, phrase, plan, part, unit, count - 1)
  }
}

proof fn nearest_keeps_the_rules(grid: Grid, choir: Choir, phrase: Phrase, plan: Plan) {
  require grid.scales(choir, phrase), keeps_the_rules(choir, phrase, plan)
  claim keeps_the_rules(grid.choir, grid.phrase, grid.nearest(plan))

  nearest = grid.nearest(plan)
  prove every at, coarse in grid.choir.singers {
    is_in_order(coarse, nearest.breaths[at], grid.phrase.length)
      and never_outlasts(grid.phrase, coarse, nearest.breaths[at])
      and keeps_holds(grid.phrase, coarse, nearest.breaths[at])
  } by {
    singer_gets_through(grid, choir, phrase, at, plan.breaths[at])
  }

  prove every at, part in choir.parts {
    keeps_minimum(grid.choir, grid.phrase, nearest, at, part.minimum)
  } by {
    prove every unit in 0..grid.phrase.length {
      is_resting(grid.phrase, at, unit)
        or voices(grid.choir, nearest, at, unit, choir.singers.size) >= part.minimum
    } by {
      no_voice_is_lost(grid, choir, phrase, plan, at, unit, choir.singers.size)
    }
  }
}
