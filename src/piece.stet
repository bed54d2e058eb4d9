// Reads a director's file, by putting its lines together.
import ./beats
import ./entry { Entry, Name, PartEntry, Problem, SingerEntry, expected }
import ./music { Choir, Neighbors, Part, Phrase, Singer, Window }

pub data Piece { choir: Choir, phrases: List<Phrase> }

pub data BadLine { number: Int, problem: Text }

pub BadLine is Shown {
  fn text(self) -> Text { "line {@number}: {@problem}" }
}

data Reader {
  parts: List<Part> = [],
  singers: List<Singer> = [],
  neighbors: List<Neighbors> = [],
  phrases: List<Phrase> = [],
  part_names: Names = Names { kind: "part" },
  singer_names: Names = Names { kind: "singer" },
}

pub fn parse(text: Str) -> Piece fails BadLine {
  var reader = Reader {}
  for index, line in text.trim_prefix("\u{feff}").lines() {
    reader.add(entry.parse(line)) catch e { fail BadLine { number: index + 1, problem: e.message } }
  }

  Reader { parts, singers, neighbors, phrases, .. } = take reader
  Piece { choir: Choir { parts, singers, neighbors }, phrases }
}

fn Reader.add(edit self, line: Entry) {
  match line {
    :blank => {}
    :part(part) => @add_part(part)
    :singer(singer) => @add_singer(singer)
    :row(names) => @add_row(names)
    :phrase(phrase) => @phrases.push(Phrase { name: phrase.name, length: phrase.length })
    :protect(window) => @add_window(window)
  }
}

fn Reader.add_part(edit self, part: PartEntry) {
  @part_names.add(part.name)
  @parts.push(Part { name: part.name.typed, minimum: part.minimum })
}

fn Reader.add_singer(edit self, singer: SingerEntry) {
  @singer_names.add(singer.name)
  @singers.push(Singer {
    name: singer.name.typed,
    part: @part_names.find(singer.part),
    capacity: singer.capacity,
    breath: singer.breath,
  })
}

fn Reader.add_row(edit self, names: [Name]) {
  row = names.map(name => @singer_names.find(name))
  for at in 1..row.size {
    left = row[at - 1]
    right = row[at]
    if left == right {
      fail Problem { message: "{@singers[left].name} is beside themself" }
    }

    @neighbors.push(Neighbors { left, right })
  }
}

fn Reader.add_window(edit self, window: Window) {
  edit phrase = @phrases.last() else fail expected("a phrase above this window")
  if window.end > phrase.length {
    fail Problem { message: "the phrase ends at {beats.format(phrase.length)}, before this does" }
  }

  phrase.windows.push(window)
}

// Finds the parts or the singers by name.
data Names { kind: Text, positions: Map<Text, Size> = Map() }

fn Names.add(edit self, name: Name) {
  // Such a name could never be found in a list.
  if name.typed.has(',') or name.typed.has(':') {
    fail Problem { message: "a {@kind}'s name can't have a comma or a colon" }
  }

  if @positions.has(name.key) {
    fail Problem { message: "there is already a {@kind} named \"{name.typed}\"" }
  }

  @positions[name.key] = @positions.size
}

fn Names.find(self, name: Name) -> Size {
  @positions.get(name.key)
    else fail Problem { message: "no {@kind} named \"{name.typed}\" is listed above" }
}
