// Reads one line of a director's file, without regard to the others. README.md describes the
// layout.
import unicode
import ./beats { Length, Span, Ticks }

pub type Entry =
  | commented_phrase  // A comment that would be a correct phrase line without its # signs.
  | blank             // An empty line or any other comment.
  | part(PartEntry)
  | singer(SingerEntry)
  | row(List<Name>)
  | phrase(PhraseEntry)
  | span(SpanEntry)

pub data PartEntry { name: Name, minimum: Size }
pub data SingerEntry { name: Name, part: Name, capacity: Length, breath: Length }
pub data PhraseEntry { name: Text, length: Length }

// A window, a rest or a hold, in the phrase above it. A window names no parts.
pub data SpanEntry { kind: SpanKind, parts: List<Name>, time: Span }

// The head is what comes before the line's colon.
pub table SpanKind | head: Str {
  window           | "protect"
  rest             | "rest PARTS"
  hold             | "hold PARTS"
}

// Names are compared by their keys, which ignore case and the way that an accent was typed.
pub type Name { pub readonly typed: Text, pub readonly key: Text }

pub fn Name.new(text: Str) -> Name {
  Name { typed: unicode.trim(text), key: unicode.name_key(text) }
}

pub data Problem { message: Text }

pub fn expected(what: Str) -> Problem { Problem { message: "expected {what}" } }

pub fn parse(typed: Str) -> Entry fails Problem {
  // No other line is passed over.
  claim (succeeds and result is :blank | :commented_phrase)
    == ((unicode.trim(typed).is_empty() or unicode.trim(typed).starts_with("#"))
      and not has_line_break(unicode.trim(typed)))

  // A row has each name that's between the commas after its colon.
  claim if succeeds and result is :row(names) {
    unicode.trim(typed).cut_last(':').1 is some(details)
      and names.size == details.parts(',').size
      and every at, name in details.parts(',') { names[at] == Name(name) }
  }

  line = unicode.trim(typed)
  if has_line_break(line) {
    fail expected("lines to end with LF or CR LF, and no other break")
  }

  if line.is_empty() { return :blank }
  if not line.starts_with("#") { return parse_statement(line) }
  if is_commented_phrase(line) { :commented_phrase } else { :blank }
}

fn is_commented_phrase(comment: Str) -> Bool {
  (_, line) = unicode.split_prefix_where(comment, char => char == '#' or char.is_space())

  // The first test only saves reading every other comment in full.
  line.starts_with("phrase") and (parse_statement(line) catch _ { return false }) is :phrase(_)
}

fn parse_statement(line: Str) -> Entry {
  // The last colon counts, so that a phrase's words can have one.
  (head, some(details)) = line.cut_last(':') else fail expected("a colon")
  keyword = head.words().first() else ""
  name = unicode.trim(head.trim_prefix(keyword))
  match (keyword, name.is_empty()) {
    ("part", false) => :part(parse_part(name, details))
    ("singer", false) => :singer(parse_singer(name, details))
    ("row", true) => :row(details.split(',').map(singer => Name(singer)))
    ("phrase", false) => :phrase(parse_phrase(line, name, details))
    ("protect", true) => :span(parse_span(:window, name, details))
    ("rest", _) => :span(parse_span(:rest, name, details))
    ("hold", _) => :span(parse_span(:hold, name, details))
    else => fail expected(
      "part NAME, singer NAME, row, phrase NAME, protect, rest or hold before the colon"
    )
  }
}

// Only some editors show these as a new line, so it's unclear where a comment with one ends.
fn has_line_break(line: Str) -> Bool {
  line.chars.any(char => char is '\r' | '\u{b}' | '\u{c}' | '\u{85}' | '\u{2028}' | '\u{2029}')
}

fn parse_part(name: Str, details: Str) -> PartEntry {
  ["at", "least", voices] = details.words().list() else fail expected("part NAME: at least VOICES")
  minimum = parse_count(voices) else fail expected("a number of voices, and not \"{voices}\"")
  PartEntry { name: Name(name), minimum }
}

fn parse_singer(name: Str, details: Str) -> SingerEntry {
  layout = "singer NAME: PART, lasts BEATS, breathes BEATS"
  [part, lasts, breathes] = details.split(',').list() else fail expected(layout)
  ["lasts", capacity] = lasts.words().list() else fail expected(layout)
  ["breathes", breath] = breathes.words().list() else fail expected(layout)
  SingerEntry {
    name: Name(name),
    part: Name(part),
    capacity: parse_length(capacity),
    breath: parse_length(breath),
  }
}

// A name may have colons, so a line is refused unless only its last could come before a length.
// Otherwise `phrase Amen: 16 # was: 8` would be planned as 8 beats.
fn parse_phrase(line: Str, name: Str, details: Str) -> PhraseEntry {
  length = parse_length(details)
  last_colon = line.size - details.size - 1
  for at in 0..last_colon {
    if is_colon_before_length(line, at) {
      fail expected("one number after a colon, since either could be the phrase's length")
    }
  }

  if not is_colon_before_length(line, last_colon) {
    fail expected("a space between the colon and the phrase's length")
  }

  // Otherwise `phrase Amen 16 # was: 8`, with no length of its own, would take the remark's.
  if name.has('#') and unicode.words(name).any(word => starts_remark(word)) {
    fail Problem {
      message: "a word in a phrase's name can't start with #, unless a digit comes next, "
        + "and a comment needs a line of its own",
    }
  }

  PhraseEntry { name, length }
}

// A # before a digit is part of a name, as in "Hymn #12".
fn starts_remark(word: Str) -> Bool {
  after = word.strip_prefix("#") else return false
  not (after.chars.first() is some(next) and unicode.is_digit(next))
}

// A colon between two digits is part of a name, as in "Psalm 23:4".
fn is_colon_before_length(line: Str, at: Size) -> Bool {
  if line[at] != ':' { return false }
  after = line[at + 1..]
  if is_digit_at(line, at - 1) and is_digit_at(after, 0) { return false }
  is_digit_at(unicode.trim(after).trim_prefix("+").trim_prefix("."), 0)
}

fn is_digit_at(text: Str, at: Int) -> Bool { text.get(at) is some(byte) and byte.is_digit() }

inline fn parse_span(kind: SpanKind, names: Str, details: Str) -> SpanEntry {
  [from, "to", to] = details.words().list() else fail expected("{kind.head}: BEAT to BEAT")
  start = parse_time(from)
  end = parse_time(to)
  if start >= end {
    fail Problem { message: "a {kind.name} has to end after it starts" }
  }

  parts = if names.is_empty() { [] } else { names.split(',').map(part => Name(part)) }
  SpanEntry { kind, parts, time: Span { start, end } }
}

fn parse_count(text: Str) -> Size? { Size.of(try text.to_int()) }

fn parse_time(text: Str) -> Ticks {
  typed = unicode.trim(text)
  beats.parse(typed) else fail expected(
    "0 to {beats.max_beats.with_commas()} beats in steps of 0.25, and not \"{typed}\""
  )
}

fn parse_length(text: Str) -> Length {
  Length.of(parse_time(text)) else fail expected("more than 0 beats")
}
