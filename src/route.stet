// Finds one singer's cheapest way through a phrase, given what a breath would cost at each moment.
import ./beats { Ticks }
import ./course { Course }

// What a breath costs. A route costs the sum of its breaths.
pub trait RouteCost: Ordered + Plain {
  zero() -> Self
  plus(self, other: Self) -> Self
}

// The cheapest way to reach a moment, and when the breath before that moment ended, or else 0.
data Arrival<Cost> { cost: Cost, resumed: Int }

// Returns the starts of the singer's breaths, or none if they can't get through the phrase.
pub fn cheapest<Cost: RouteCost>(course: Course, cost_at: fn(Ticks) -> Cost) -> List<Ticks>? {
  breath = course.singer.breath
  length = course.phrase.length

  // For each moment at which a breath could start, with the cost of that breath included.
  var arrivals = List<Arrival<Cost>?>.filled(length, none)

  // From `front` on, the breaths that the singer could last from, earliest and cheapest first.
  var in_reach = List<Arrival<Cost>>(), front = 0
  in_reach.reserve(length + 1)
  in_reach.push(Arrival { cost: Cost.zero(), resumed: 0 })
  var allowed = course.starts.span_from(0)
  for moment in 0..=length {
    if moment >= breath and arrivals[moment - breath] is some(arrival) {
      while in_reach.size > front and in_reach[in_reach.size - 1].cost >= arrival.cost {
        _ = in_reach.pop()
      }

      in_reach.push(Arrival { cost: arrival.cost, resumed: moment })
    }

    while front < in_reach.size and not course.reaches(in_reach[front].resumed, moment) {
      front += 1
    }

    if allowed is some(span) and moment >= span.start {
      if in_reach.get(front) is some(best) {
        arrivals[moment] = Arrival { cost: best.cost.plus(cost_at(moment)), resumed: best.resumed }
      }

      if moment + 1 == span.end { allowed = course.starts.span_from(span.end) }
    }
  }

  var starts = List<Ticks>(), resumed = (try in_reach.get(front)).resumed
  while resumed > 0 {
    start = resumed - breath
    starts.push(start)
    resumed = (arrivals[start] else panic("only a breath that was reached is linked to")).resumed
  }

  starts.reversed()
}
