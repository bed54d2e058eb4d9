// Why a phrase that has a plan has one on the grid.
part of grid

// The grid has the same choir and phrase, with each time divided exactly by its step.
spec fn Grid.scales(self, choir: Choir, phrase: Phrase) -> Bool {
  @step is 1 | 2 | 4
    and @choir.parts == choir.parts
    and @choir.neighbors == choir.neighbors
    and @choir.singers.size == choir.singers.size
    and (every at, singer in choir.singers { is_scaled(@choir.singers[at], singer, @step) })
    and @phrase.length * @step == phrase.length
    and @phrase.windows.size == phrase.windows.size
    and every at, window in @phrase.windows {
      window.start * @step == phrase.windows[at].start
        and window.end * @step == phrase.windows[at].end
    }
}

spec fn is_scaled(coarse: Singer, singer: Singer, step: Int) -> Bool {
  coarse.part == singer.part
    and coarse.capacity * step == singer.capacity
    and coarse.breath * step == singer.breath
}

spec fn moved_back(starts: [Ticks], step: Length) -> [Ticks] {
  starts.map(start => Ticks(start / step))
}

spec fn Grid.nearest(self, plan: Plan) -> Plan {
  Plan { breaths: plan.breaths.map(starts => moved_back(starts, @step)) }
}

proof fn singer_gets_through(
  coarse: Singer,
  singer: Singer,
  step: Length,
  starts: [Ticks],
  units: Int,
) {
  require step is 1 | 2 | 4, is_scaled(coarse, singer, step)
  require is_in_order(singer, starts, units * step), never_outlasts(singer, starts, units * step)
  claim is_in_order(coarse, moved_back(starts, step), units)
    and never_outlasts(coarse, moved_back(starts, step), units)

  lean.rules_by_breath(singer, starts, units * step)
  prove lean.gets_through(moved_back(starts, step), coarse.capacity, coarse.breath, units)
}

// A breath that's moved back to the grid is only in a unit if it was under way at its last tick.
proof fn no_voice_is_lost(
  grid: Grid,
  choir: Choir,
  phrase: Phrase,
  plan: Plan,
  part: Int,
  unit: Int,
  count: Int,
) {
  require grid.scales(choir, phrase), plan.breaths.size == choir.singers.size
  decreases count
  claim voices(grid.choir, grid.nearest(plan), part, unit, count)
    >= voices(choir, plan, part, unit * grid.step + grid.step - 1, count)

  if 0 < count <= choir.singers.size {
    no_voice_is_lost(grid, choir, phrase, plan, part, unit, count - 1)
  }
}

proof fn nearest_keeps_the_rules(grid: Grid, choir: Choir, phrase: Phrase, plan: Plan) {
  require grid.scales(choir, phrase), keeps_the_rules(choir, phrase, plan)
  claim keeps_the_rules(grid.choir, grid.phrase, grid.nearest(plan))

  nearest = grid.nearest(plan)
  prove every at, coarse in grid.choir.singers {
    is_in_order(coarse, nearest.breaths[at], grid.phrase.length)
      and never_outlasts(coarse, nearest.breaths[at], grid.phrase.length)
  } by {
    singer_gets_through(coarse, choir.singers[at], grid.step, plan.breaths[at], grid.phrase.length)
  }

  prove every at, part in choir.parts {
    keeps_minimum(grid.choir, nearest, at, part.minimum, grid.phrase.length)
  } by {
    prove every unit in 0..grid.phrase.length {
      voices(grid.choir, nearest, at, unit, choir.singers.size) >= part.minimum
    } by {
      no_voice_is_lost(grid, choir, phrase, plan, at, unit, choir.singers.size)
    }
  }
}
