// Tracks how early and how late each of one singer's breaths could start.
//
// Only plans with no needless breath are considered. That loses nothing, since leaving such a
// breath out of a plan breaks no rule.
import ./beats { Ticks }
import ./budget { Budget }
import ./course { Course }
import ./proofs/lean { is_lean }

// The lists have an item for each breath that the singer is sure to need. Breathing at the latest
// moments always gets them through the phrase. Moving a breath earlier may make another necessary.
// Breaths are numbered through the whole phrase, so one may move to the other side of a rest.
pub type Bounds {
  course: read Course,
  pub readonly earliest: List<Int> = [],
  pub readonly latest: List<Int> = [],
}
  claim @earliest.size == @latest.size

// Whether this is a way to sing, with no needless breath, that's within the bounds.
pub spec fn Bounds.allows(self, starts: [Ticks]) -> Bool {
  is_lean(@course.phrase, @course.singer, starts)
    and @latest.size <= starts.size
    and every at in 0..@latest.size { @earliest[at] <= starts[at] <= @latest[at] }
}

// The steps that are charged for each breath in a pass over the lists.
const steps_per_breath = 16

// A new breath is charged more, for its memory, so that an absurdly long phrase can't use it all.
const steps_per_new_breath = 256

// Returns none if the singer couldn't get through the phrase even alone.
pub fn Bounds.new(course: Course, edit budget: Budget) -> Bounds? {
  claim if succeeds {
    every starts: List<Ticks> {
      if is_lean(course.phrase, course.singer, starts) {
        result is some(bounds) and bounds.allows(starts)
      }
    }
  }

  var bounds = Bounds { course }
  if bounds.settle(edit budget) { bounds } else { none }
}

// Has a breath start no later than `limit`. Returns false, and spoils the bounds, if it can't.
pub fn Bounds.start_by(edit self, at: Size, limit: Int, edit budget: Budget) -> Bool {
  claim if succeeds {
    every starts: List<Ticks> {
      if (old self).allows(starts) and starts[at] <= limit { @allows(starts) }
    }
  }

  claim if succeeds and not result {
    every starts: List<Ticks> { not @allows(starts) }
  }

  @lower_latest(at, limit)
  @settle(edit budget)
}

// Has a breath start later than `limit`, which is always possible if its latest start is.
pub fn Bounds.start_after(edit self, at: Size, limit: Int, edit budget: Budget) {
  require limit < @latest[at]
  claim every starts: List<Ticks> {
    if (old self).allows(starts) and starts[at] > limit { @allows(starts) }
  }

  @raise_earliest(at, limit + 1)
  if not @settle(edit budget) { panic("the latest starts are still allowed") }
}

// Narrows the bounds until they agree with each other. Returns false if some breath has no room.
fn Bounds.settle(edit self, edit budget: Budget) -> Bool {
  claim every starts: List<Ticks> {
    if (old self).allows(starts) { @allows(starts) }
  }

  claim if succeeds and not result {
    every starts: List<Ticks> { not @allows(starts) }
  }

  loop {
    earliest = copy @earliest
    latest = copy @latest
    budget.spend(steps_per_breath * (@latest.size + 1))
    if not @add_needed_breaths(edit budget) { return false }
    for at in 1..@latest.size { @fit_to_earlier_breaths(at) }
    for at in reverse 1..@latest.size { @fit_to_earlier_breaths(at) }

    for at, start in @latest {
      if start < @earliest[at] { return false }
    }

    if @earliest == earliest and @latest == latest { return true }
  }
}

// Returns false if the singer needs a breath where they may not take one.
fn Bounds.add_needed_breaths(edit self, edit budget: Budget) -> Bool {
  claim every starts: List<Ticks> {
    if (old self).allows(starts) { @allows(starts) }
  }

  claim if succeeds and not result {
    every starts: List<Ticks> { not @allows(starts) }
  }

  loop {
    resumes = if @latest.last() is some(start) { start + @course.singer.breath } else { 0 }
    runs_out = @course.runs_out(resumes)
    if runs_out == @course.phrase.length { return true }
    budget.spend(steps_per_new_breath)
    prove every starts: List<Ticks> {
      if @allows(starts) {
        starts.size > @latest.size
          and @course.starts.has(starts[@latest.size])
          and starts[@latest.size] <= runs_out
      }
    }

    latest = @course.starts.last_before(runs_out + 1) else return false
    if latest < @course.first_useful_start(resumes) {
      prove every starts: List<Ticks> { not @allows(starts) } by {
        lean.need_is_met(@course.phrase, @course.singer, starts, runs_out - @course.singer.capacity)
      }

      return false
    }

    @earliest.push(@course.starts.first_from(@course.first_useful_start(0)) else return false)
    @latest.push(latest)
  }
}

fn Bounds.fit_to_earlier_breaths(edit self, at: Size) {
  claim every starts: List<Ticks> {
    if (old self).allows(starts) { @allows(starts) }
  }

  // This breath comes after the one before it, and before the singer runs out.
  breath = @course.singer.breath
  @lower_latest(at - 1, @latest[at] - breath)
  @raise_earliest(at, @earliest[at - 1] + breath)
  @lower_latest(at, @course.runs_out(@latest[at - 1] + breath))
  @raise_earliest(at - 1, @course.lasts_from(@earliest[at]) - breath)

  // If this breath could be reached without the one before it, that one would be needless.
  resumes = if at >= 2 { @earliest[at - 2] + breath } else { 0 }
  @raise_earliest(at, @course.runs_out(resumes) + 1)
  if at >= 2 {
    @lower_latest(at - 2, @course.lasts_from(@latest[at]) - breath - 1)
  }

  @raise_earliest(at, @course.first_useful_start(@earliest[at - 1] + breath))
}

// These two move a bound on past any holds, and out of the phrase if no start is left.
fn Bounds.lower_latest(edit self, at: Size, limit: Int) {
  if limit < @latest[at] { @latest[at] = @course.starts.last_before(limit + 1) else -1 }
}

fn Bounds.raise_earliest(edit self, at: Size, limit: Int) {
  if limit > @earliest[at] {
    @earliest[at] = @course.starts.first_from(limit) else @course.phrase.length
  }
}
