// A quick search that plans most phrases, but can never show that one is impossible.
//
// Singers take turns choosing their cheapest breaths, given everyone else's. A clash is allowed at
// a price, which rises for as long as it lasts, until someone would rather breathe elsewhere. Once
// there is a plan, more turns spread its breaths out.
import random
import ./beats { Span, Ticks }
import ./budget { Budget, OutOfSteps }
import ./course { Course }
import ./marks { Marks }
import ./moments { Moments }
import ./music { Choir, Phrase, Plan, Singer, Window }
import ./roster { Roster }
import ./route { Cost }

// One part at one moment. No minimum applies unless it's sung.
data Slot { is_sung: Bool = false, silent: Int = 0, price: Int = 1 }

// A neighbor, and the position of the pair in the choir's list.
data Beside { singer: Size, pair: Size }

// What a singer goes by when several choices clash equally and take as many breaths.
type Aim = agreement | smoothness

data Negotiation {
  choir: read Choir,
  phrase: read Phrase,
  spare: List<Int>,                // For each part, how many of its singers may be silent at once.
  beside: List<List<Beside>>,      // For each singer.
  breaths: List<List<Ticks>>,      // For each singer.
  slots: List<List<Slot>>,         // For each part and moment.
  window_prices: List<List<Int>>,  // For each pair of neighbors and window.
  marks: List<Marks>,              // For each part.
  rng: random.Rng = random.new(1),
}

// The steps that are charged for each moment or window that a singer looks at.
const steps_per_look = 16

// A slot is charged more, for its memory, so that an absurdly long phrase can't use it all.
const steps_per_new_slot = 256

// A clash in a window is counted once, and a clash in a part for each moment. This evens them out.
const window_weight = 4

// Returns a plan, or runs out of steps. Each singer has to be able to sing the phrase alone.
pub fn search(choir: Choir, phrase: Phrase, allowance: Budget) -> Plan {
  var budget = copy allowance
  var state = Negotiation.new(choir, phrase, edit budget)
  var order = List.filled_by(choir.singers.size, singer => Size(singer))
  loop {
    state.rng.shuffle(edit order)
    for singer in order { state.take_turn(singer, :agreement, edit budget) }
    if not state.raise_prices_of_clashes() { return Plan { breaths: state.breaths } }
  }
}

// Spreads out a valid plan's breaths, for as long as the steps last. Every turn leaves it valid,
// since the singer's present breaths have no clash, and so their cheapest ones have none either.
pub fn smooth(choir: Choir, phrase: Phrase, take plan: Plan, allowance: Budget) -> Plan {
  var budget = copy allowance
  var state = Negotiation.new(choir, phrase, edit budget) catch OutOfSteps(_) { return plan }
  state.breaths = plan.breaths
  for singer in 0..choir.singers.size { state.count_silences(singer, 1) }
  loop {
    before = copy state.breaths
    for singer in 0..choir.singers.size {
      state.take_turn(singer, :smoothness, edit budget) catch OutOfSteps(_) {
        return Plan { breaths: state.breaths }
      }
    }

    if state.breaths == before { return Plan { breaths: before } }
  }
}

// Nobody has any breaths at first.
fn Negotiation.new(choir: Choir, phrase: Phrase, edit budget: Budget) -> Negotiation {
  for _ in choir.parts { budget.spend(steps_per_new_slot * phrase.length) }
  by_part = marks.for_each_part(choir, phrase, edit budget)
  var beside = List.filled(choir.singers.size, List<Beside>())
  for pair, neighbors in choir.neighbors {
    budget.spend(steps_per_look * phrase.windows.size)
    beside[neighbors.left].push(Beside { singer: neighbors.right, pair })
    beside[neighbors.right].push(Beside { singer: neighbors.left, pair })
  }

  Negotiation {
    choir,
    phrase,
    spare: List.filled_by(choir.parts.size, part => Roster.new(choir, part).spare),
    beside,
    breaths: List.filled(choir.singers.size, List<Ticks>()),
    slots: by_part.map(own => empty_slots(own)),
    window_prices: List.filled_by(choir.neighbors.size, _ => List.filled(phrase.windows.size, 1)),
    marks: by_part,
  }
}

fn empty_slots(own: Marks) -> List<Slot> {
  var slots = List.filled(own.phrase.length, Slot {})
  for span in own.sung.spans {
    for edit slot in slots[span.start..span.end] { slot.is_sung = true }
  }

  slots
}

fn Negotiation.take_turn(edit self, singer: Size, aim: Aim, edit budget: Budget) {
  voice = @choir.singers[singer]
  budget.spend(steps_per_look * (@phrase.length + @phrase.windows.size * @beside[singer].size))
  for window in @phrase.windows { budget.spend(window.end - window.start + voice.breath) }
  budget.spend(@marks[voice.part].steps())

  @count_silences(singer, -1)
  var costs = @breath_costs(singer)
  match aim {
    // Chance settles ties, so that singers don't repeat the same choices forever.
    :agreement => for edit cost in costs { cost.blemishes = @rng.below(16) }
    :smoothness => @add_blemishes(voice, edit costs)
  }

  @breaths[singer] = route.cheapest(Course.new(@marks[voice.part], voice), start => costs[start])
    else panic("each singer can sing the phrase alone")
  @count_silences(singer, 1)
}

fn Negotiation.count_silences(edit self, singer: Size, change: Int) {
  voice = @choir.singers[singer]
  for start in @breaths[singer] {
    for edit slot in @slots[voice.part][start..start + voice.breath] { slot.silent += change }
  }
}

// Returns what a breath would cost the singer, for each moment at which one could start.
fn Negotiation.breath_costs(self, singer: Size) -> List<Cost> {
  voice = @choir.singers[singer]
  slots = @slots[voice.part]
  spare = @spare[voice.part]
  var costs = List<Cost>(), clashes = 0
  costs.reserve(slots.size)
  for moment, slot in slots {
    clashes += slot.price_of_silence(spare)
    start = moment + 1 - voice.breath
    if start < 0 { continue }
    costs.push(Cost { clashes, breaths: 1 })
    clashes -= slots[start].price_of_silence(spare)
  }

  for at, window in @phrase.windows {
    price = @beside[singer].sum(other => {
      if @breathes_in(other.singer, window) { @window_prices[other.pair][at] } else { 0 }
    })

    add_inside(window, voice, Cost { clashes: window_weight * price }, edit costs)
  }

  costs
}

// Adds to the cost of each breath that would overlap the window.
fn add_inside(window: Window, voice: Singer, extra: Cost, edit costs: [Cost]) {
  for start in max(0, window.start - voice.breath + 1)..min(window.end, costs.size) {
    costs[start] = costs[start].plus(extra)
  }
}

// What a listener would notice, for each moment of a breath. By comparison, it costs 1 for each
// moment by which a breath is too close to one of the part's entries or endings.
const blemish_for_each_other_silent_voice = 16
const blemish_in_window = 12

fn Negotiation.add_blemishes(self, voice: Singer, edit costs: [Cost]) {
  slots = @slots[voice.part]
  sung = @marks[voice.part].sung
  var others_silent = slots.first_items(voice.breath - 1).sum(slot => slot.missed_voices())
  var passage = sung.span_from(0)
  for start, edit cost in costs {
    end = start + voice.breath
    others_silent += slots[end - 1].missed_voices()
    if passage is some(span) and span.end < end { passage = sung.span_from(end - 1) }
    too_close = max(0, voice.capacity / 2 - clearance(passage, start, end))
    cost.blemishes += blemish_for_each_other_silent_voice * others_silent + too_close
    others_silent -= slots[start].missed_voices()
  }

  add_exposure(sung, voice, edit costs)
  for window in @phrase.windows {
    add_inside(window, voice, Cost { blemishes: blemish_in_window * voice.breath }, edit costs)
  }
}

// Returns how far a breath is from the part's nearest entry or ending, given the passage that it
// ends in or before. One that runs over an entry is the closest of all, since coming in late is
// easier to hear than leaving early.
fn clearance(next_passage: Span?, start: Int, end: Int) -> Int {
  passage = next_passage else return 0
  if end <= passage.start { return 0 }
  if start < passage.start { return -1 }
  min(start - passage.start, passage.end - end)
}

// Only a short rest counts as hiding a breath. To overlap any other would spoil an entry or an
// ending, for air that the rest gives anyway.
fn add_exposure(sung: Moments, voice: Singer, edit costs: [Cost]) {
  // With no rest between two passages, every breath is equally exposed. Counting that would take
  // time, and couldn't change which of two routes with as many breaths is the cheaper.
  if sung.spans.size < 2 { return }

  var hidden = List.filled(costs.size + voice.breath, false)
  for at in 1..sung.spans.size {
    start = sung.spans[at - 1].end
    end = sung.spans[at].start
    if end - start >= voice.breath { continue }
    for edit is_hidden in hidden[start..end] { is_hidden = true }
  }

  var exposed = hidden[..voice.breath].count(is_hidden => not is_hidden)
  for start, edit cost in costs {
    cost.exposed = exposed
    exposed += Int(hidden[start]) - Int(hidden[start + voice.breath])
  }
}

fn Slot.missed_voices(self) -> Int {
  if @is_sung { @silent } else { 0 }
}

fn Slot.price_of_silence(self, spare: Int) -> Int {
  if @is_sung and @silent >= spare { @price } else { 0 }
}

fn Negotiation.breathes_in(self, singer: Size, window: Window) -> Bool {
  starts = @breaths[singer]
  next = starts.partition_point(start => start + @choir.singers[singer].breath <= window.start)
  next < starts.size and starts[next] < window.end
}

// Returns false if there are no clashes.
fn Negotiation.raise_prices_of_clashes(edit self) -> Bool {
  var has_clash = false
  for part, spare in @spare {
    for edit slot in @slots[part] {
      if slot.silent <= spare or not slot.is_sung { continue }
      slot.price += 1
      has_clash = true
    }
  }

  for pair, neighbors in @choir.neighbors {
    for at, window in @phrase.windows {
      if @breathes_in(neighbors.left, window) and @breathes_in(neighbors.right, window) {
        @window_prices[pair][at] += 1
        has_clash = true
      }
    }
  }

  has_clash
}
