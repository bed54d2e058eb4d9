// Improves a valid plan, by having each singer in turn move their breaths to where a listener would
// notice them least.
import ./beats { Span }
import ./budget { Budget, OutOfSteps }
import ./draft { Draft, for_each_breath_in }
import ./moments { Moments }
import ./music { Choir, Phrase, Plan, Singer }
import ./route { RouteCost }

// Costs are compared field by field, so any number of blemishes is better than one more breath.
pub data Cost {
  clashes: Int = 0,
  breaths: Int = 0,
  exposed: Int = 0,  // The time in those breaths that no short rest hides.
  blemishes: Int = 0,
}

pub Cost is Ordered

pub Cost is RouteCost {
  fn zero() -> Cost { Cost {} }

  fn plus(self, other: Cost) -> Cost {
    Cost {
      clashes: @clashes + other.clashes,
      breaths: @breaths + other.breaths,
      exposed: @exposed + other.exposed,
      blemishes: @blemishes + other.blemishes,
    }
  }
}

// What a listener would notice, for each moment of a breath. By comparison, it costs 1 for each
// moment by which a breath is too close to one of the part's entries or endings.
const blemish_for_each_other_silent_voice = 16
const blemish_in_window = 12

// Spreads out a valid plan's breaths, for as long as the steps last. Every turn leaves it valid,
// since the singer's present breaths have no clash, and so their cheapest ones have none either.
pub fn smooth(choir: Choir, phrase: Phrase, take plan: Plan, allowance: Budget) -> Plan {
  var budget = copy allowance
  var state = Draft.new(choir, phrase, edit budget) catch OutOfSteps(_) { return plan }
  state.start_from(plan)
  loop {
    before = copy state.breaths
    for singer, voice in choir.singers {
      state.take_turn(
        singer,
        edit budget,
        (others, prices) => breath_costs(others, voice, prices),
      ) catch OutOfSteps(_) {
        return Plan { breaths: state.breaths }
      }
    }

    if state.breaths == before { return Plan { breaths: before } }
  }
}

// Returns what a breath would cost the singer, for each moment at which one could start.
fn breath_costs(others: Draft, voice: Singer, prices_of_clashes: [Int]) -> List<Cost> {
  slots = others.slots[voice.part]
  sung = others.marks[voice.part].sung
  var others_silent = slots.first_items(voice.breath - 1).sum(slot => slot.silent)
  var passage = sung.span_from(0)
  var costs = List.filled_by(prices_of_clashes.size, start => {
    end = start + voice.breath
    others_silent += slots[end - 1].silent
    if passage is some(span) and span.end < end { passage = sung.span_from(end - 1) }
    too_close = max(0, voice.capacity / 2 - clearance(passage, start, end))
    blemishes = blemish_for_each_other_silent_voice * others_silent + too_close
    others_silent -= slots[start].silent
    Cost { clashes: prices_of_clashes[start], breaths: 1, blemishes }
  })

  add_exposure(sung, voice, edit costs)
  for window in others.phrase.windows {
    for_each_breath_in(window, voice, edit costs, (edit cost) => {
      cost.blemishes += blemish_in_window * voice.breath
    })
  }

  costs
}

// Returns how far a breath is from the part's nearest entry or ending, given the passage that it
// ends in or before. One that runs over an entry is the closest of all, since coming in late is
// easier to hear than leaving early.
fn clearance(next_passage: Span?, start: Int, end: Int) -> Int {
  passage = next_passage else return 0
  if end <= passage.start { return 0 }
  if start < passage.start { return -1 }
  min(start - passage.start, passage.end - end)
}

// Only a short rest counts as hiding a breath. To overlap any other would spoil an entry or an
// ending, for air that the rest gives anyway.
fn add_exposure(sung: Moments, voice: Singer, edit costs: [Cost]) {
  // With no rest between two passages, every breath is equally exposed. Counting that would take
  // time, and couldn't change which of two routes with as many breaths is the cheaper.
  if sung.spans.size < 2 { return }

  var hidden = List.filled(costs.size + voice.breath, false)
  for at in 1..sung.spans.size {
    start = sung.spans[at - 1].end
    end = sung.spans[at].start
    if end - start >= voice.breath { continue }
    for edit is_hidden in hidden[start..end] { is_hidden = true }
  }

  var exposed = hidden[..voice.breath].count(is_hidden => not is_hidden)
  for start, edit cost in costs {
    cost.exposed = exposed
    exposed += Int(hidden[start]) - Int(hidden[start + voice.breath])
  }
}
