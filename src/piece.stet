// Reads a director's file, by putting its lines together.
import ./beats { Span }
import ./entry { Entry, Name, PartEntry, PhraseEntry, Problem, SingerEntry, SpanEntry, expected }
import ./music { Choir, Neighbors, Part, Phrase, Row, Singer, Stretch, Window }
import ./proofs/meaning {
  are_pairs, entries_of, has_holds, has_neighbors, has_parts, has_phrases, has_rests, has_rows,
  has_singers, has_windows, is_in_a_row, pairs_in, rows_in, parts_in, singers_in,
}

pub data Piece { choir: Choir, phrases: List<Phrase> }

pub data BadLine { number: Int, problem: Text }

pub BadLine is Shown {
  fn text(self) -> Text { "line {@number}: {@problem}" }
}

data Reader {
  parts: List<Part> = [],
  singers: List<Singer> = [],
  singer_lines: List<Int> = [],  // The number of the line that lists each singer.
  rows: List<Row> = [],
  phrases: List<Phrase> = [],
  is_commented_out: Bool = false,  // Whether the latest phrase line was in a comment.
  part_names: Names = Names { kind: "part" },
  singer_names: Names = Names { kind: "singer" },
}

// The reader holds just what these lines say.
spec fn Reader.has_read(self, lines: [Entry]) -> Bool {
  has_parts(lines, @parts)
    and has_singers(lines, @singers)
    and has_rows(lines, @rows)
    and has_phrases(lines, @phrases)
    and has_windows(lines, @phrases)
    and has_rests(lines, @phrases)
    and has_holds(lines, @phrases)
    and @part_names.lists(parts_in(lines).map(part => part.name))
    and @singer_names.lists(singers_in(lines).map(singer => singer.name))
}

pub fn parse(text: Str) -> Piece fails BadLine {
  claim if succeeds {
    every line in text.lines() { entry.parse(line) succeeds }
  }

  claim if succeeds { meaning.says(entries_of(text.lines()), result) }

  parse_with_rows(text).0
}

// A choir's pairs of neighbors don't show where one row ends and the next begins.
pub fn parse_with_rows(text: Str) -> (Piece, List<Row>) fails BadLine {
  claim if succeeds {
    every line in text.lines() { entry.parse(line) succeeds }
  }

  claim if succeeds { meaning.says(entries_of(text.lines()), result.0) }
  claim if succeeds { has_rows(entries_of(text.lines()), result.1) }

  var reader = Reader {}
  lines = text.lines()
  for index, line in lines {
    invariant reader.has_read(entries_of(lines[..index]))
    invariant reader.is_commented_out == meaning.ends_commented_out(entries_of(lines[..index]))
    invariant meaning.has_no_strays(entries_of(lines[..index]))

    number = index + 1
    reader.add(entry.parse(line), number) catch e { fail BadLine { number, problem: e.message } }
  }

  Reader { parts, singers, singer_lines, rows, phrases, .. } = take reader
  if find_forgotten(singers.size, rows) is some(at) {
    fail BadLine { number: singer_lines[at], problem: needs_a_row(singers[at].name) }
  }

  proof meaning.rows_name_everyone(entries_of(lines), rows)
  (Piece { choir: Choir { parts, singers, neighbors: neighbors_in(rows) }, phrases }, rows)
}

// Pairs each singer in a row with the next.
fn neighbors_in(rows: [Row]) -> List<Neighbors> {
  claim every lines: List<Entry> {
    if has_rows(lines, rows) { has_neighbors(lines, result) }
  }

  var neighbors = List<Neighbors>()
  for done, row in rows {
    invariant every lines: List<Entry> {
      if has_rows(lines, rows) {
        are_pairs(singers_in(lines), neighbors, pairs_in(rows_in(lines)[..done]))
      }
    }

    spec earlier = neighbors
    for at in 1..row.size {
      invariant neighbors.size == earlier.size + at - 1 and every place, pair in neighbors {
        if place < earlier.size {
          pair == earlier[place]
        } else {
          pair.left == row[place - earlier.size] and pair.right == row[place - earlier.size + 1]
        }
      }

      neighbors.push(Neighbors { left: row[at - 1], right: row[at] })
    }
  }

  neighbors
}

// Returns the first singer who is in no row. In a file with no rows, nobody has been forgotten.
fn find_forgotten(singer_count: Size, rows: [Row]) -> Size? {
  claim (result is none)
    == (rows.is_empty() or every singer in 0..singer_count { is_in_a_row(rows, singer) })
  claim if result is some(first) {
    not is_in_a_row(rows, first) and every singer in 0..first { is_in_a_row(rows, singer) }
  }

  if rows.is_empty() { return none }
  var is_placed = List.filled(singer_count, false)
  for at, row in rows {
    for place, placed in row {
      invariant every singer in 0..singer_count {
        is_placed[singer] == (is_in_a_row(rows[..at], singer) or row[..place].has(singer))
      }

      is_placed[placed] = true
    }
  }

  is_placed.find(false)
}

fn needs_a_row(name: Str) -> Text {
  "{name} is in no row, and someone who stands alone needs a row of their own, "
    + "such as \"row: {name}\""
}

fn Reader.add(edit self, line: Entry, number: Int) {
  claim every above: List<Entry> {
    if succeeds and (old self).has_read(above) { @has_read(above + [line]) }
  } by {
    prove rows_in(above + [line]) == rows_in(above) + if line is :row(names) { [names] } else { [] }
    prove line is :singer(_) or singers_in(above + [line]) == singers_in(above)
    prove parts_in(above + [line])
      == parts_in(above) + if line is :part(part) { [part] } else { [] }
    prove meaning.phrases_in(above + [line])
      == meaning.phrases_in(above) + if line is :phrase(phrase) { [phrase] } else { [] }
    prove has_windows(above + [line], @phrases)
    prove has_rests(above + [line], @phrases)
    prove has_holds(above + [line], @phrases)
  }

  claim every above: List<Entry> {
    if succeeds and old @is_commented_out == meaning.ends_commented_out(above) {
      @is_commented_out == meaning.ends_commented_out(above + [line])
        and if meaning.has_no_strays(above) { meaning.has_no_strays(above + [line]) }
    }
  }

  match line {
    :blank => {}
    :part(part) => @add_part(part)
    :singer(singer) => @add_singer(singer, number)
    :row(names) => @add_row(names)
    :phrase(phrase) => @add_phrase(phrase)
    :commented_phrase => @is_commented_out = true
    :span(span) => @add_span(span)
  }
}

fn Reader.add_part(edit self, part: PartEntry) {
  @part_names.add(part.name)
  @parts.push(Part { name: part.name.typed, minimum: part.minimum })
}

fn Reader.add_singer(edit self, singer: SingerEntry, number: Int) {
  @singer_names.add(singer.name)
  @singer_lines.push(number)
  @singers.push(Singer {
    name: singer.name.typed,
    part: @part_names.find(singer.part),
    capacity: singer.capacity,
    breath: singer.breath,
  })
}

fn Reader.add_row(edit self, names: [Name]) {
  claim if succeeds {
    @rows.size == old @rows.size + 1 and every at, row in @rows {
      if at < old @rows.size {
        row == (old @rows)[at]
      } else {
        row.size == names.size
          and every place, singer in row { @singer_names.positions.get(names[place].key) == singer }
      }
    }
  }

  row = names.map(name => @singer_names.find(name))
  for at in 1..row.size {
    if row[at - 1] == row[at] {
      fail Problem { message: "{@singers[row[at]].name} is beside themself" }
    }
  }

  @rows.push(row)
}

fn Reader.add_phrase(edit self, phrase: PhraseEntry) {
  @phrases.push(Phrase { name: phrase.name, length: phrase.length })
  @is_commented_out = false
}

// Gives a window, a rest or a hold to the phrase above it.
inline fn Reader.add_span(edit self, line: SpanEntry) {
  claim every above: List<Entry> {
    if succeeds and (old self).has_read(above) {
      has_windows(above + [Entry.span(line)], @phrases)
        and has_rests(above + [Entry.span(line)], @phrases)
        and has_holds(above + [Entry.span(line)], @phrases)
    }
  }

  if @phrases.is_empty() { fail expected("a phrase above this {line.kind.name}") }
  if @is_commented_out {
    fail Problem {
      message: "this line is under a commented-out phrase, "
        + "so comment it out too, or remove the comment",
    }
  }

  parts = line.parts.map(name => @part_names.find(name))
  Span { start, end } = line.time
  edit phrase = @phrases[@phrases.size - 1]
  if end > phrase.length {
    fail Problem { message: "the phrase ends at {beats.format(phrase.length)}, before this does" }
  }

  match line.kind {
    :window => phrase.windows.push(Window { start, end })
    :rest => phrase.rests.push(Stretch { parts, start, end })
    :hold => phrase.holds.push(Stretch { parts, start, end })
  }
}

// Finds the parts or the singers by name.
data Names { kind: Text, positions: Map<Text, Size> = Map() }

spec fn Names.lists(self, names: [Name]) -> Bool {
  @positions.size == names.size
    and (every at, name in names { @positions.get(name.key) == at })
    and every key, at in @positions { at < names.size and names[at].key == key }
}

fn Names.add(edit self, name: Name) {
  // Such a name could never be found in a list.
  if name.typed.has(',') or name.typed.has(':') {
    fail Problem { message: "a {@kind}'s name can't have a comma or a colon" }
  }

  if @positions.has(name.key) {
    fail Problem { message: "there is already a {@kind} named \"{name.typed}\"" }
  }

  @positions[name.key] = @positions.size
}

fn Names.find(self, name: Name) -> Size {
  @positions.get(name.key)
    else fail Problem { message: "no {@kind} named \"{name.typed}\" is listed above" }
}
