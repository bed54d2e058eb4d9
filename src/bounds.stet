// Tracks how early and how late each of one singer's breaths could start.
//
// Only plans with no needless breath are considered. That loses nothing, since leaving such a
// breath out of a plan breaks no rule.
import ./beats { Ticks }
import ./budget { Budget }
import ./lean { gets_through, is_lean, needs_each }
import ./music { Singer }

// The lists have an item for each breath that the singer is sure to need. Breathing at the latest
// moments always gets them through the phrase. Moving a breath earlier may make another necessary.
pub type Bounds {
  capacity: Int,
  breath: Int,
  length: Int,
  pub readonly earliest: List<Int> = [],
  pub readonly latest: List<Int> = [],
}
  claim @earliest.size == @latest.size

// Whether this is a way to sing, with no needless breath, that's within the bounds.
pub spec fn Bounds.allows(self, starts: [Ticks]) -> Bool {
  gets_through(starts, @capacity, @breath, @length)
    and needs_each(starts, @capacity, @breath)
    and @latest.size <= starts.size
    and every at in 0..@latest.size { @earliest[at] <= starts[at] <= @latest[at] }
}

// The steps that are charged for each breath in a pass over the lists.
const steps_per_breath = 16

// A new breath is charged more, for its memory, so that an absurdly long phrase can't use it all.
const steps_per_new_breath = 256

// Returns none if the singer couldn't get through the phrase even alone.
pub fn Bounds.new(singer: Singer, length: Ticks, edit budget: Budget) -> Bounds? {
  claim if succeeds {
    every starts: List<Ticks> {
      if is_lean(singer, starts, length) { result is some(bounds) and bounds.allows(starts) }
    }
  }

  var bounds = Bounds { capacity: singer.capacity, breath: singer.breath, length }
  if bounds.settle(edit budget) { bounds } else { none }
}

// Has a breath start no later than `limit`. Returns false, and spoils the bounds, if it can't.
pub fn Bounds.start_by(edit self, at: Size, limit: Int, edit budget: Budget) -> Bool {
  claim if succeeds {
    every starts: List<Ticks> {
      if (old self).allows(starts) and starts[at] <= limit { @allows(starts) }
    }
  }

  claim if succeeds and not result {
    every starts: List<Ticks> { not @allows(starts) }
  }

  @latest[at] = min(@latest[at], limit)
  @settle(edit budget)
}

// Has a breath start later than `limit`, which is always possible if its latest start is.
pub fn Bounds.start_after(edit self, at: Size, limit: Int, edit budget: Budget) {
  require limit < @latest[at]
  claim every starts: List<Ticks> {
    if (old self).allows(starts) and starts[at] > limit { @allows(starts) }
  }

  @earliest[at] = max(@earliest[at], limit + 1)
  if not @settle(edit budget) { panic("the latest starts are still allowed") }
}

// Narrows the bounds until they agree with each other. Returns false if some breath has no room.
fn Bounds.settle(edit self, edit budget: Budget) -> Bool {
  claim every starts: List<Ticks> {
    if (old self).allows(starts) { @allows(starts) }
  }

  claim if succeeds and not result {
    every starts: List<Ticks> { not @allows(starts) }
  }

  loop {
    before = copy self
    budget.spend(steps_per_breath * (@latest.size + 1))
    @add_needed_breaths(edit budget)
    for at in 1..@latest.size { @fit_to_earlier_breaths(at) }
    for at in reverse 1..@latest.size { @fit_to_earlier_breaths(at) }

    for at, latest in @latest {
      if latest < @earliest[at] { return false }
    }

    if self == before { return true }
  }
}

fn Bounds.add_needed_breaths(edit self, edit budget: Budget) {
  claim every starts: List<Ticks> {
    if (old self).allows(starts) { @allows(starts) }
  }

  loop {
    resumes = if @latest.last() is some(start) { start + @breath } else { 0 }
    if resumes + @capacity >= @length { return }
    budget.spend(steps_per_new_breath)
    @earliest.push(0)
    @latest.push(min(resumes + @capacity, @length - @breath))
  }
}

fn Bounds.fit_to_earlier_breaths(edit self, at: Size) {
  claim every starts: List<Ticks> {
    if (old self).allows(starts) { @allows(starts) }
  }

  @keep_gap(at - 1, at, @breath)
  @keep_gap(at, at - 1, -(@breath + @capacity))

  // If this breath could be reached without the one before it, that one would be needless.
  if at == 1 { @earliest[at] = max(@earliest[at], @capacity + 1) }
  if at >= 2 { @keep_gap(at - 2, at, @breath + @capacity + 1) }
}

// Has the second breath start at least `gap` after the first. The gap may be negative.
fn Bounds.keep_gap(edit self, first: Size, second: Size, gap: Int) {
  @latest[first] = min(@latest[first], @latest[second] - gap)
  @earliest[second] = max(@earliest[second], @earliest[first] + gap)
}
