// Reads a director's file. README.md describes the layout.
import unicode
import ./beats { Length, Ticks }
import ./music { Choir, Neighbors, Part, Phrase, Singer, Window }

pub data Piece { choir: Choir, phrases: List<Phrase> }

pub data BadLine { number: Int, problem: Text }

pub BadLine is Shown {
  fn text(self) -> Text { "line {@number}: {@problem}" }
}

data Problem { message: Text }

data Reader {
  parts: List<Part> = [],
  singers: List<Singer> = [],
  neighbors: List<Neighbors> = [],
  phrases: List<Phrase> = [],
  part_names: Names = Names { kind: "part" },
  singer_names: Names = Names { kind: "singer" },
}

pub fn parse(text: Str) -> Piece fails BadLine {
  var reader = Reader {}
  for index, line in text.trim_prefix("\u{feff}").lines() {
    reader.read_line(unicode.trim(line)) catch e {
      fail BadLine { number: index + 1, problem: e.message }
    }
  }

  Reader { parts, singers, neighbors, phrases, .. } = take reader
  Piece { choir: Choir { parts, singers, neighbors }, phrases }
}

fn Reader.read_line(edit self, line: Str) {
  if line.is_empty() or line.starts_with("#") { return }

  // The last colon counts, so that a phrase's words can have one.
  (head, some(details)) = line.cut_last(':') else fail Problem { message: "expected a colon" }
  keyword = head.words().first() else ""
  name = unicode.trim(head.trim_prefix(keyword))
  match (keyword, name.is_empty()) {
    ("part", false) => @add_part(name, details)
    ("singer", false) => @add_singer(name, details)
    ("row", true) => @add_row(details)
    ("phrase", false) => @phrases.push(Phrase { name, length: parse_length(details) })
    ("protect", true) => @add_window(details)
    else => fail expected("part NAME, singer NAME, row, phrase NAME or protect before the colon")
  }
}

fn Reader.add_part(edit self, name: Str, details: Str) {
  ["at", "least", voices] = details.words().list() else fail expected("part NAME: at least VOICES")
  minimum = parse_count(voices) else fail expected("a number of voices, and not \"{voices}\"")
  @part_names.add(name)
  @parts.push(Part { name, minimum })
}

fn Reader.add_singer(edit self, name: Str, details: Str) {
  layout = "singer NAME: PART, lasts BEATS, breathes BEATS"
  [part, lasts, breathes] = details.split(',').list() else fail expected(layout)
  ["lasts", capacity] = lasts.words().list() else fail expected(layout)
  ["breathes", breath] = breathes.words().list() else fail expected(layout)
  @singer_names.add(name)
  @singers.push(Singer {
    name,
    part: @part_names.find(part),
    capacity: parse_length(capacity),
    breath: parse_length(breath),
  })
}

fn Reader.add_row(edit self, details: Str) {
  row = details.split(',').map(name => @singer_names.find(name))
  for at in 1..row.size {
    left = row[at - 1]
    right = row[at]
    if left == right {
      fail Problem { message: "{@singers[left].name} is beside themself" }
    }

    @neighbors.push(Neighbors { left, right })
  }
}

fn Reader.add_window(edit self, details: Str) {
  [from, "to", to] = details.words().list() else fail expected("protect: BEAT to BEAT")
  start = parse_time(from)
  end = parse_time(to)
  edit phrase = @phrases.last() else fail expected("a phrase above this window")
  if start >= end {
    fail Problem { message: "a window has to end after it starts" }
  }

  if end > phrase.length {
    fail Problem { message: "the phrase ends at {beats.format(phrase.length)}, before this does" }
  }

  phrase.windows.push(Window { start, end })
}

fn parse_count(text: Str) -> Size? { Size.of(try text.to_int()) }

fn parse_time(text: Str) -> Ticks {
  typed = unicode.trim(text)
  beats.parse(typed) else fail expected(
    "0 to {beats.max_beats.with_commas()} beats in steps of 0.25, and not \"{typed}\""
  )
}

fn parse_length(text: Str) -> Length {
  Length.of(parse_time(text)) else fail expected("more than 0 beats")
}

fn expected(what: Str) -> Problem { Problem { message: "expected {what}" } }

// Finds the parts or the singers by name, whatever the case or the way an accent was typed.
data Names { kind: Text, positions: Map<Text, Size> = Map() }

fn Names.add(edit self, name: Str) {
  // Such a name could never be found in a list.
  if name.has(',') or name.has(':') {
    fail Problem { message: "a {@kind}'s name can't have a comma or a colon" }
  }

  key = unicode.name_key(name)
  if @positions.has(key) {
    fail Problem { message: "there is already a {@kind} named \"{name}\"" }
  }

  @positions[key] = @positions.size
}

fn Names.find(self, name: Str) -> Size {
  @positions.get(unicode.name_key(name))
    else fail Problem { message: "no {@kind} named \"{unicode.trim(name)}\" is listed above" }
}
