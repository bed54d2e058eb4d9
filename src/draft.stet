// A plan that's being worked on. Singers take turns choosing their cheapest breaths, given everyone
// else's, and a clash is allowed at a price. negotiation.stet and smoothing.stet each say what else
// a breath costs.
import ./beats { Ticks }
import ./budget { Budget }
import ./course { Course }
import ./marks { Marks }
import ./music { Choir, Phrase, Plan, Singer, Window }
import ./roster { Roster }
import ./route { RouteCost }

// One part at one moment. Unless it's sung, no minimum applies and nobody counts as silent.
pub data Slot { is_sung: Bool = false, silent: Int = 0, price: Int = 1 }

// A neighbor, and the position of the pair in the choir's list.
data Beside { singer: Size, pair: Size }

pub type Draft {
  pub readonly choir: read Choir,
  pub readonly phrase: read Phrase,
  pub readonly marks: List<Marks>,          // For each part.
  pub readonly breaths: List<List<Ticks>>,  // For each singer.
  pub readonly slots: List<List<Slot>>,     // For each part and moment.
  spare: List<Int>,                         // For each part, the voices that it can spare.
  beside: List<List<Beside>>,               // For each singer.
  window_prices: List<List<Int>>,           // For each pair of neighbors and window.
}

// The steps that are charged for each moment or window that a singer looks at.
const steps_per_look = 16

// A slot is charged more, for its memory, so that an absurdly long phrase can't use it all.
const steps_per_new_slot = 256

// A clash in a window is counted once, and a clash in a part for each moment. This evens them out.
const window_weight = 4

// Nobody has any breaths at first.
pub fn Draft.new(choir: Choir, phrase: Phrase, edit budget: Budget) -> Draft {
  for _ in choir.parts { budget.spend(steps_per_new_slot * phrase.length) }
  by_part = marks.for_each_part(choir, phrase, edit budget)
  var beside = List.filled(choir.singers.size, List<Beside>())
  for pair, neighbors in choir.neighbors {
    budget.spend(steps_per_look * phrase.windows.size)
    beside[neighbors.left].push(Beside { singer: neighbors.right, pair })
    beside[neighbors.right].push(Beside { singer: neighbors.left, pair })
  }

  Draft {
    choir,
    phrase,
    spare: List.filled_by(choir.parts.size, part => Roster.new(choir, part).spare),
    beside,
    breaths: List.filled(choir.singers.size, List<Ticks>()),
    slots: by_part.map(own => empty_slots(own)),
    window_prices: List.filled_by(choir.neighbors.size, _ => List.filled(phrase.windows.size, 1)),
    marks: by_part,
  }
}

fn empty_slots(own: Marks) -> List<Slot> {
  var slots = List.filled(own.phrase.length, Slot {})
  for span in own.sung.spans {
    for edit slot in slots[span.start..span.end] { slot.is_sung = true }
  }

  slots
}

// Replaces the singer's breaths with their cheapest ones. For each moment at which a breath could
// start, `costs_of` is given the price of its clashes, and returns its whole cost. The draft that
// it sees has only the other singers' silences in its slots.
pub fn Draft.take_turn<Cost: RouteCost>(
  edit self,
  singer: Size,
  edit budget: Budget,
  costs_of: fn(Draft, [Int]) -> List<Cost>,
) {
  voice = @choir.singers[singer]
  budget.spend(steps_per_look * (@phrase.length + @phrase.windows.size * @beside[singer].size))
  for window in @phrase.windows { budget.spend(window.end - window.start + voice.breath) }
  budget.spend(@marks[voice.part].steps())

  @count_silences(singer, -1)
  costs = costs_of(self, @prices_of_clashes(singer))
  @breaths[singer] = route.cheapest(Course.new(@marks[voice.part], voice), start => costs[start])
    else panic("each singer can sing the phrase alone")
  @count_silences(singer, 1)
}

// Gives the singers a plan's breaths, in a draft where nobody has any yet.
pub fn Draft.start_from(edit self, take plan: Plan) {
  @breaths = plan.breaths
  for singer in 0..@choir.singers.size { @count_silences(singer, 1) }
}

fn Draft.count_silences(edit self, singer: Size, change: Int) {
  voice = @choir.singers[singer]
  for start in @breaths[singer] {
    for edit slot in @slots[voice.part][start..start + voice.breath] {
      if slot.is_sung { slot.silent += change }
    }
  }
}

// Returns what a breath's clashes would cost the singer, for each moment at which one could start.
fn Draft.prices_of_clashes(self, singer: Size) -> List<Int> {
  voice = @choir.singers[singer]
  slots = @slots[voice.part]
  spare = @spare[voice.part]
  var in_part = slots.first_items(voice.breath - 1).sum(slot => slot.price_of_silence(spare))
  var prices = List.filled(max(0, slots.size + 1 - voice.breath), 0)
  for start, edit price in prices {
    price = in_part + slots[start + voice.breath - 1].price_of_silence(spare)
    in_part = price - slots[start].price_of_silence(spare)
  }

  for at, window in @phrase.windows {
    in_window = @beside[singer].sum(other => {
      if @breathes_in(other.singer, window) { @window_prices[other.pair][at] } else { 0 }
    })

    if in_window == 0 { continue }
    for_each_breath_in(window, voice, edit prices, (edit price) => {
      price += window_weight * in_window
    })
  }

  prices
}

// Given an item for each moment at which a breath could start, changes those of the breaths that
// would overlap the window.
pub fn for_each_breath_in<T>(
  window: Window,
  voice: Singer,
  edit by_start: [T],
  change: fn(edit T),
) {
  for start in max(0, window.start - voice.breath + 1)..min(window.end, by_start.size) {
    change(edit by_start[start])
  }
}

fn Slot.price_of_silence(self, spare: Int) -> Int {
  if @is_sung and @silent >= spare { @price } else { 0 }
}

fn Draft.breathes_in(self, singer: Size, window: Window) -> Bool {
  starts = @breaths[singer]
  next = starts.partition_point(start => start + @choir.singers[singer].breath <= window.start)
  next < starts.size and starts[next] < window.end
}

// Returns false if there are no clashes.
pub fn Draft.raise_prices_of_clashes(edit self) -> Bool {
  var has_clash = false
  for part, spare in @spare {
    for edit slot in @slots[part] {
      if slot.silent <= spare or not slot.is_sung { continue }
      slot.price += 1
      has_clash = true
    }
  }

  for pair, neighbors in @choir.neighbors {
    for at, window in @phrase.windows {
      if @breathes_in(neighbors.left, window) and @breathes_in(neighbors.right, window) {
        @window_prices[pair][at] += 1
        has_clash = true
      }
    }
  }

  has_clash
}
