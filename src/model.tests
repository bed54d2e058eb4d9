// Small choirs for generated tests, and a slow model of SPEC.md that calls none of the library.
import random
import ./beats { Ticks }
import ./music { Choir, Neighbors, Part, Phrase, Plan, Row, Singer, Stretch, Window }

// Makes a choir and a phrase that are small enough for the model to try every plan.
pub fn small_case(edit rng: random.Rng, is_marked: Bool = false) -> (Choir, Phrase) {
  part_count = rng.between(1, 2)
  length = rng.between(1, 10)
  var singers = List<Singer>(), neighbors = List<Neighbors>(), windows = List<Window>()
  for right in 0..rng.between(2, 5) {
    singers.push(Singer {
      name: "singer {right}",
      part: rng.below(part_count),
      capacity: rng.between(1, 7),
      breath: rng.between(1, 3),
    })

    for left in 0..right {
      if rng.chance(0.4) { neighbors.push(Neighbors { left, right }) }
    }
  }

  for _ in 0..rng.below(4) {
    start = rng.below(length)
    windows.push(Window { start, end: min(length, start + rng.between(1, 4)) })
  }

  var parts = List<Part>()
  for part in 0..part_count {
    size = singers.count(singer => singer.part == part)
    spare = if rng.chance(0.1) { rng.between(-1, 0) } else { rng.between(1, 2) }
    parts.push(Part { name: "part {part}", minimum: max(0, size - spare) })
  }

  choir = Choir { parts, singers, neighbors }
  phrase = Phrase { name: "Amen", length, windows }
  (choir, if is_marked { marked(choir, phrase, edit rng) } else { phrase })
}

// Stands the singers in a few rows, in place of the choir's neighbors. Rows may cross, and one may
// come back to a singer.
pub fn in_rows(choir: Choir, edit rng: random.Rng) -> (Choir, List<Row>) {
  size = choir.singers.size
  rows = List.filled_by(rng.between(1, 3), _ => {
    var row: Row = [rng.below(size)]
    for at in 0..rng.below(5) { row.push((row[at] + rng.between(1, size - 1)) % size) }
    row
  })

  (without(choir, rows, []), rows)
}

// The choir that's left once the singers with these names are deleted from it, and from their rows.
// A ring is still a ring, from its first singer who is left.
pub fn without(choir: Choir, rows: [Row], absent: [Text]) -> Choir {
  singers = choir.singers.filter(singer => not absent.has(singer.name))
  var neighbors = List<Neighbors>()
  for row in rows {
    var closed = row.filter_map(at => singers.find(choir.singers[at]))
    if row.first() == row.last() and not closed.is_empty() { closed.push(closed[0]) }
    closed.dedup()
    for at in 1..closed.size {
      neighbors.push(Neighbors { left: closed[at - 1], right: closed[at] })
    }
  }

  Choir { parts: choir.parts, singers, neighbors }
}

// The breaths of all but the singers with these names.
pub fn others(choir: Choir, plan: Plan, absent: [Text]) -> Plan {
  var breaths = List<List<Ticks>>()
  for at, singer in choir.singers {
    if not absent.has(singer.name) { breaths.push(plan.breaths[at]) }
  }

  Plan { breaths }
}

// Adds a few rests and holds.
pub fn marked(choir: Choir, phrase: Phrase, edit rng: random.Rng) -> Phrase {
  rests = List.filled_by(rng.below(4), _ => small_stretch(choir, phrase, edit rng))
  holds = List.filled_by(rng.below(3), _ => small_stretch(choir, phrase, edit rng))
  Phrase { ..phrase, rests, holds }
}

fn small_stretch(choir: Choir, phrase: Phrase, edit rng: random.Rng) -> Stretch {
  parts = List.filled_by(rng.below(3), _ => Size(rng.below(choir.parts.size)))
  start = rng.below(phrase.length)
  length = if rng.chance(0.6) { 1 } else { rng.between(2, 4) }
  Stretch { parts, start, end: min(phrase.length, start + length) }
}

fn is_in(stretches: [Stretch], part: Size, tick: Int) -> Bool {
  stretches.any(
    each => each.start <= tick < each.end and (each.parts == [] or each.parts.has(part))
  )
}

pub fn rests_throughout(phrase: Phrase, part: Size) -> Bool {
  not List.filled_by(phrase.length, tick => is_in(phrase.rests, part, tick)).has(false)
}

// Whether the tick is in a rest that the singer ends on full lungs, or needn't last through.
fn is_at_ease(phrase: Phrase, singer: Singer, tick: Int) -> Bool {
  if not is_in(phrase.rests, singer.part, tick) { return false }
  var start = tick, end = tick
  while is_in(phrase.rests, singer.part, start - 1) { start -= 1 }
  while is_in(phrase.rests, singer.part, end) { end += 1 }
  start == 0 or end == phrase.length or end - start >= singer.breath
}

// Marks each tick in which the singer is breathing. Returns none if they can't sing the phrase so.
fn silences(phrase: Phrase, singer: Singer, starts: [Ticks]) -> List<Bool>? {
  if not starts.is_sorted() { return none }
  var silent = List.filled(phrase.length, false)
  for start in starts {
    for tick in start..start + singer.breath {
      if tick >= phrase.length or silent[tick] or is_in(phrase.holds, singer.part, tick) {
        return none
      }

      silent[tick] = true
    }
  }

  var sung = 0
  for tick, is_silent in silent {
    sung = if is_silent or is_at_ease(phrase, singer, tick) { 0 } else { sung + 1 }
    if sung > singer.capacity { return none }
  }

  silent
}

// Whether the first singers' silences keep the rules, supposing that the others never breathe.
fn sound_right(choir: Choir, phrase: Phrase, silent: [List<Bool>]) -> Bool {
  for tick in 0..phrase.length {
    for position, part in choir.parts {
      var voices = 0
      for at, singer in choir.singers {
        if singer.part == position and not (at < silent.size and silent[at][tick]) { voices += 1 }
      }

      if voices < part.minimum and not is_in(phrase.rests, position, tick) { return false }
    }
  }

  phrase.windows.all(window => choir.neighbors.all(pair => {
    [pair.left, pair.right].any(at => {
      at >= silent.size or not silent[at][window.start..window.end].has(true)
    })
  }))
}

pub fn accepts(choir: Choir, phrase: Phrase, plan: Plan) -> Bool {
  if plan.breaths.size != choir.singers.size { return false }
  var silent = List<List<Bool>>()
  for at, singer in choir.singers {
    silent.push(silences(phrase, singer, plan.breaths[at]) else return false)
  }

  sound_right(choir, phrase, silent)
}

// Lists every way in which one singer could get through a phrase.
pub fn ways_to_sing(phrase: Phrase, singer: Singer) -> List<List<Ticks>> {
  var ways: List<List<Ticks>> = [[]]
  for start in 0..=phrase.length - singer.breath {
    for at in 0..ways.size {
      if ways[at].all(earlier => earlier + singer.breath <= start) {
        var longer = copy ways[at]
        longer.push(start)
        ways.push(longer)
      }
    }
  }

  ways.filter(starts => silences(phrase, singer, starts) is not none)
}

// Tries every plan in which just these singers have to breathe.
pub fn has_plan_for(choir: Choir, phrase: Phrase, singers: [Size]) -> Bool {
  patterns = List.filled_by(choir.singers.size, at => {
    if not singers.has(at) { return [List.filled(phrase.length, false)] }
    singer = choir.singers[at]
    ways_to_sing(phrase, singer)
      .filter(starts => not has_needless_breath(phrase, singer, starts))
      .filter_map(starts => silences(phrase, singer, starts))
  })

  var silent = List<List<Bool>>()
  can_finish(choir, phrase, patterns, edit silent)
}

pub fn has_plan(choir: Choir, phrase: Phrase) -> Bool {
  has_plan_for(choir, phrase, List.filled_by(choir.singers.size, at => Size(at)))
}

pub fn has_needless_breath(phrase: Phrase, singer: Singer, starts: [Ticks]) -> Bool {
  starts.any(left_out => {
    silences(phrase, singer, starts.filter(start => start != left_out)) is not none
  })
}

fn can_finish(
  choir: Choir,
  phrase: Phrase,
  patterns: [List<List<Bool>>],
  edit silent: List<List<Bool>>,
) -> Bool {
  if not sound_right(choir, phrase, silent) { return false }
  for pattern in patterns.get(silent.size) else return true {
    silent.push(pattern)
    if can_finish(choir, phrase, patterns, edit silent) { return true }
    _ = silent.pop()
  }

  false
}

// Makes a choir of four parts around a plan that's chosen first, so that it's known to have one.
// Each singer can only just last that plan, and each part only just keeps its minimum.
pub fn planted_case(
  edit rng: random.Rng,
  part_size: Size,
  length: Int,
  is_marked: Bool = false,
) -> (Choir, Phrase) {
  windows = List.filled_by(length / 8, at => {
    Window { start: at * 8 + rng.below(3), end: at * 8 + rng.between(5, 8) }
  })

  var phrase = Phrase { name: "Amen", length, windows }
  if is_marked { add_entries_and_chords(edit phrase, edit rng) }
  var singers = List<Singer>(), silent = List<List<Bool>>()
  for at in 0..4 * part_size {
    singer = Singer {
      name: "singer {at}",
      part: at / part_size,
      capacity: rng.between(8, 16),
      breath: rng.between(1, 2),
    }

    var starts = List<Ticks>(), resumed = 0, sung = rng.below(singer.capacity)
    while sings_until(phrase, singer, resumed, singer.capacity) < length {
      var start = min(sings_until(phrase, singer, resumed, sung), length - singer.breath)
      while [start, start + singer.breath - 1].any(tick => is_in(phrase.holds, singer.part, tick)) {
        start -= 1
      }

      starts.push(start)
      resumed = start + singer.breath
      sung = singer.capacity
    }

    silent.push(silences(phrase, singer, starts) else panic("the planted breaths can be sung"))
    singers.push(singer)
  }

  parts = List.filled_by(4, part => {
    members = silent[part * part_size..(part + 1) * part_size]
    voices = List.filled_by(length, tick => {
      members.count(member => not member[tick] or is_in(phrase.rests, part, tick))
    })

    Part { name: "part {part}", minimum: voices.min() else panic("the phrase isn't empty") }
  })

  var neighbors = List<Neighbors>()
  for right in 0..singers.size {
    for left in max(0, right - 8)..right {
      if windows.all(window => {
        [left, right].any(at => not silent[at][window.start..window.end].has(true))
      }) {
        neighbors.push(Neighbors { left, right })
      }
    }
  }

  (Choir { parts, singers, neighbors }, phrase)
}

// Each of four parts enters late and rests twice more, and has a hold inside and at the end.
fn add_entries_and_chords(edit phrase: Phrase, edit rng: random.Rng) {
  phrase.holds.push(Stretch { start: phrase.length - 2, end: phrase.length })
  for part in 0..4 {
    phrase.rests.push(Stretch { parts: [part], start: 0, end: 1 + part * 2 })
    for length in [1, rng.between(1, 4)] {
      start = rng.below(phrase.length - length)
      phrase.rests.push(Stretch { parts: [part], start, end: start + length })
    }

    held = rng.between(4, phrase.length - 8)
    phrase.holds.push(Stretch { parts: [part], start: held, end: held + rng.between(1, 3) })
  }
}

// Where the singer has been on the same breath for `ticks`, or else the phrase's end.
fn sings_until(phrase: Phrase, singer: Singer, resumed: Int, ticks: Int) -> Int {
  var sung = 0
  for tick in resumed..phrase.length {
    sung = if is_at_ease(phrase, singer, tick) { 0 } else { sung + 1 }
    if sung > ticks { return tick }
  }

  phrase.length
}
