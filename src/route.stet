// Finds one singer's cheapest way through a phrase, given what a breath would cost at each moment.
import ./beats { Ticks }
import ./course { Course }

// Costs are compared field by field, so any number of blemishes is better than one more breath.
pub data Cost {
  clashes: Int = 0,
  breaths: Int = 0,
  exposed: Int = 0,  // The time in those breaths that no short rest hides.
  blemishes: Int = 0,
}

pub Cost is Ordered

pub fn Cost.plus(self, other: Cost) -> Cost {
  Cost {
    clashes: @clashes + other.clashes,
    breaths: @breaths + other.breaths,
    exposed: @exposed + other.exposed,
    blemishes: @blemishes + other.blemishes,
  }
}

// The cheapest way to reach a moment, and the start of the breath before that moment, if any.
data Arrival { cost: Cost, previous: Ticks? }

// A way to full lungs, and how far they would last.
data Reach { arrival: Arrival, until: Ticks }

// Returns the starts of the singer's breaths, or none if they can't get through the phrase.
pub fn cheapest(course: Course, cost_at: fn(Ticks) -> Cost) -> List<Ticks>? {
  // For each moment at which a breath could start, with the cost of that breath included.
  var arrivals = List<Arrival?>.filled(course.phrase.length, none)

  // The breaths that the singer could last from, with the earliest and cheapest at the front.
  var in_reach = Deque<Reach>()
  in_reach.push_back(Reach {
    arrival: Arrival { cost: Cost {}, previous: none },
    until: course.runs_out(0),
  })

  for moment in 0..=course.phrase.length {
    just_ended = moment - course.singer.breath
    if just_ended >= 0 and arrivals[just_ended] is some(reached) {
      arrival = Arrival { cost: reached.cost, previous: just_ended }
      while in_reach.last() is some(last) and last.arrival.cost >= arrival.cost {
        _ = in_reach.pop_back()
      }

      in_reach.push_back(Reach { arrival, until: course.runs_out(moment) })
    }

    while in_reach.first() is some(first) and moment > first.until { _ = in_reach.pop_front() }
    if course.starts.includes(moment) and in_reach.first() is some(nearest) {
      best = nearest.arrival
      arrivals[moment] = Arrival { cost: best.cost.plus(cost_at(moment)), previous: best.previous }
    }
  }

  var starts = List<Ticks>(), previous = (try in_reach.first()).arrival.previous
  while previous is some(start) {
    starts.push(start)
    previous = (arrivals[start] else panic("only a breath that was reached is linked to")).previous
  }

  starts.reversed()
}
