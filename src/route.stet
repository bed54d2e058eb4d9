// Finds one singer's cheapest way through a phrase, given what a breath would cost at each moment.
import ./beats { Ticks }
import ./music { Singer }

// Costs are compared field by field, so any number of blemishes is better than one more breath.
pub data Cost { clashes: Int = 0, breaths: Int = 0, blemishes: Int = 0 }

pub Cost is Ordered

pub fn Cost.plus(self, other: Cost) -> Cost {
  Cost {
    clashes: @clashes + other.clashes,
    breaths: @breaths + other.breaths,
    blemishes: @blemishes + other.blemishes,
  }
}

// The cheapest way to reach a moment, and the start of the breath before that moment, if any.
data Arrival { cost: Cost, previous: Ticks? }

// Returns the starts of the singer's breaths, or none if they can't get through the phrase.
pub fn cheapest(singer: Singer, length: Ticks, cost_at: fn(Ticks) -> Cost) -> List<Ticks>? {
  // For each moment at which a breath could start, with the cost of that breath included.
  var arrivals = List<Arrival?>.filled(length, none)

  // The breaths that the singer could last from, with the earliest and cheapest at the front.
  var in_reach = Deque<Arrival>()
  in_reach.push_back(Arrival { cost: Cost {}, previous: none })
  for moment in 0..=length {
    just_ended = moment - singer.breath
    if just_ended >= 0 and arrivals[just_ended] is some(arrival) {
      while in_reach.last() is some(last) and last.cost >= arrival.cost { _ = in_reach.pop_back() }
      in_reach.push_back(Arrival { cost: arrival.cost, previous: just_ended })
    }

    while in_reach.first() is some(first) and moment > runs_out(singer, first.previous) {
      _ = in_reach.pop_front()
    }

    if moment + singer.breath <= length and in_reach.first() is some(best) {
      arrivals[moment] = Arrival { cost: best.cost.plus(cost_at(moment)), previous: best.previous }
    }
  }

  var starts = List<Ticks>(), previous = (try in_reach.first()).previous
  while previous is some(start) {
    starts.push(start)
    previous = (arrivals[start] else panic("only a breath that was reached is linked to")).previous
  }

  starts.reversed()
}

fn runs_out(singer: Singer, last_breath: Ticks?) -> Int {
  if last_breath is some(start) { start + singer.breath + singer.capacity } else { singer.capacity }
}
