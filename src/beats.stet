// Musical time. The library counts in ticks, and people read and write beats.

pub const ticks_per_beat = 4

// This limit is only here so that sums and products of times fit in an Int.
pub const max_beats = 1_000_000_000

// A length of time, or a moment that's measured from the start of a phrase.
pub type Ticks = Int where 0 <= it <= max_beats * ticks_per_beat
pub type Length = Ticks where it > 0

// Any run of moments in a phrase, whatever happens in it. It includes its start, and not its end.
pub data Span { start: Ticks, end: Ticks } where start < end

type Beats = Decimal(2)

const hundredths_per_tick = 100 / ticks_per_beat

// Reads a number of beats, such as "7.5". One that falls between two ticks is refused, because
// rounding it would either break a rule or make a possible phrase impossible.
pub fn parse(text: Str) -> Ticks? {
  claim every time: Ticks {
    (result == time) == (Beats.read(text) is some(exact) and exact.units * 4 == time * 100)
  }

  hundredths = (try Beats.read(text)).units
  if hundredths % hundredths_per_tick != 0 { return none }
  Ticks.of(hundredths / hundredths_per_tick)
}

// The whole beats, and then any quarters.
pub spec fn written(time: Int) -> [u8] {
  signed_decimal(time / 4) + ["", ".25", ".5", ".75"][time.floor_mod(4)]
}

pub fn format(time: Ticks) -> Text {
  claim result == written(time)

  Beats.units(time * hundredths_per_tick).text().without_trailing_zeros()
}

test "beats are read in quarters, and nothing is rounded" {
  expect parse("0") == 0 and parse("0.25") == 1 and parse("7.5") == 30 and parse("10") == 40
  expect parse(each("", "x", "-1", "0.3", "0.251", "1000000000.25", "99999999999999999999")) is none
}

test "beats are written without needless digits" {
  expect [0, 1, 30, 40].map(time => format(time)) == ["0", "0.25", "7.5", "10"]
}

test "a time reads back as it was written" (time: Ticks) { expect parse(format(time)) == time }
