// States what the lines of a director's file say, for the claims about reading one. Nothing here
// runs.
import ../entry { Entry, Name, PartEntry, PhraseEntry, SingerEntry, SpanEntry, SpanKind }
import ../music { Neighbors, Part, Phrase, Row, Singer, Stretch, Window }
import ../piece { Piece }

// The piece has all that the lines list, in their order, and nothing else. The lines have none of
// the slips that would make it mislead the choir.
pub spec fn says(lines: [Entry], music: Piece) -> Bool {
  has_parts(lines, music.choir.parts)
    and has_singers(lines, music.choir.singers)
    and has_neighbors(lines, music.choir.neighbors)
    and has_phrases(lines, music.phrases)
    and has_windows(lines, music.phrases)
    and has_rests(lines, music.phrases)
    and has_holds(lines, music.phrases)
    and forgets_nobody(lines)
    and has_no_strays(lines)
}

pub spec fn entries_of(lines: [Str]) -> [Entry] {
  lines.map(line => entry.parse(line) catch _ { :blank })
}

pub spec fn parts_in(lines: [Entry]) -> [PartEntry] {
  lines.flat_map(line => if line is :part(part) { [part] } else { [] })
}

pub spec fn singers_in(lines: [Entry]) -> [SingerEntry] {
  lines.flat_map(line => if line is :singer(singer) { [singer] } else { [] })
}

pub spec fn phrases_in(lines: [Entry]) -> [PhraseEntry] {
  lines.flat_map(line => if line is :phrase(phrase) { [phrase] } else { [] })
}

pub spec fn rows_in(lines: [Entry]) -> [List<Name>] {
  lines.flat_map(line => if line is :row(row) { [row] } else { [] })
}

// Each name in a row, with the one after it.
pub spec fn pairs_of(row: [Name]) -> [(Name, Name)] {
  range_list(1, row.size).map(at => (row[at - 1], row[at]))
}

pub spec fn pairs_in(rows: [List<Name>]) -> [(Name, Name)] { rows.flat_map(row => pairs_of(row)) }

// The windows, the rests or the holds that have exactly `count` phrases above them.
pub spec fn spans_under(lines: [Entry], kind: SpanKind, count: Int) -> [SpanEntry] {
  claim count <= phrases_in(lines).size or result.is_empty()

  last = lines.last() else return []
  above = lines[..lines.size - 1]
  spans_under(above, kind, count)
    + if last is :span(span) and span.kind == kind and phrases_in(above).size == count {
      [span]
    } else {
      []
    }
}

pub spec fn has_parts(lines: [Entry], parts: [Part]) -> Bool {
  listed = parts_in(lines)
  listed.all_distinct(part => part.name.key)
    and parts.size == listed.size
    and every at, part in parts {
      part.name == listed[at].name.typed and part.minimum == listed[at].minimum
    }
}

pub spec fn has_singers(lines: [Entry], singers: [Singer]) -> Bool {
  listed = singers_in(lines)
  listed.all_distinct(singer => singer.name.key)
    and singers.size == listed.size
    and every at, singer in singers {
      singer.name == listed[at].name.typed
        and singer.capacity == listed[at].capacity
        and singer.breath == listed[at].breath
        and parts_in(lines).get(singer.part) is some(part)
        and part.name.key == listed[at].part.key
    }
}

pub spec fn is_pair(singers: [SingerEntry], pair: Neighbors, names: (Name, Name)) -> Bool {
  max(pair.left, pair.right) < singers.size
    and singers[pair.left].name.key == names.0.key
    and singers[pair.right].name.key == names.1.key
}

pub spec fn are_pairs(
  singers: [SingerEntry],
  neighbors: [Neighbors],
  listed: [(Name, Name)],
) -> Bool {
  neighbors.size == listed.size
    and every at, pair in neighbors { is_pair(singers, pair, listed[at]) }
}

pub spec fn has_neighbors(lines: [Entry], neighbors: [Neighbors]) -> Bool {
  are_pairs(singers_in(lines), neighbors, pairs_in(rows_in(lines)))
}

pub spec fn is_row(singers: [SingerEntry], row: [Size], names: [Name]) -> Bool {
  row.size == names.size and every at, singer in row {
    singer < singers.size and singers[singer].name.key == names[at].key
  }
}

pub spec fn has_rows(lines: [Entry], rows: [Row]) -> Bool {
  listed = rows_in(lines)
  rows.size == listed.size and every at, row in rows { is_row(singers_in(lines), row, listed[at]) }
}

// If there's any row, every singer is in one.
pub spec fn forgets_nobody(lines: [Entry]) -> Bool {
  rows_in(lines).is_empty() or every singer in singers_in(lines) {
    any row in rows_in(lines) {
      any name in row { name.key == singer.name.key }
    }
  }
}

pub spec fn is_in_a_row(rows: [Row], singer: Int) -> Bool {
  any row in rows {
    any placed in row { placed == singer }
  }
}

pub proof fn rows_name_everyone(lines: [Entry], rows: [Row]) {
  require has_rows(lines, rows)
  require rows.is_empty() or every singer in 0..singers_in(lines).size { is_in_a_row(rows, singer) }
  claim forgets_nobody(lines)

  prove every at, singer in singers_in(lines) {
    if is_in_a_row(rows, at) {
      any row in rows_in(lines) {
        any name in row { name.key == singer.name.key }
      }
    }
  }
}

pub spec fn has_phrases(lines: [Entry], phrases: [Phrase]) -> Bool {
  listed = phrases_in(lines)
  phrases.size == listed.size and every at, phrase in phrases {
    phrase.name == listed[at].name and phrase.length == listed[at].length
  }
}

pub spec fn are_windows(windows: [Window], listed: [SpanEntry]) -> Bool {
  windows.size == listed.size and every at, window in windows {
    window.start == listed[at].time.start and window.end == listed[at].time.end
  }
}

pub spec fn has_windows(lines: [Entry], phrases: [Phrase]) -> Bool {
  spans_under(lines, :window, 0).is_empty() and every at, phrase in phrases {
    are_windows(phrase.windows, spans_under(lines, :window, at + 1))
  }
}

// The stretch has the line's times, and is for just the parts that it names.
pub spec fn is_stretch(parts: [PartEntry], stretch: Stretch, line: SpanEntry) -> Bool {
  stretch.start == line.time.start
    and stretch.end == line.time.end
    and stretch.parts.size == line.parts.size
    and every at, part in stretch.parts {
      part < parts.size and parts[part].name.key == line.parts[at].key
    }
}

pub spec fn are_stretches(parts: [PartEntry], stretches: [Stretch], listed: [SpanEntry]) -> Bool {
  stretches.size == listed.size
    and every at, stretch in stretches { is_stretch(parts, stretch, listed[at]) }
}

pub spec fn has_rests(lines: [Entry], phrases: [Phrase]) -> Bool {
  spans_under(lines, :rest, 0).is_empty() and every at, phrase in phrases {
    are_stretches(parts_in(lines), phrase.rests, spans_under(lines, :rest, at + 1))
  }
}

pub spec fn has_holds(lines: [Entry], phrases: [Phrase]) -> Bool {
  spans_under(lines, :hold, 0).is_empty() and every at, phrase in phrases {
    are_stretches(parts_in(lines), phrase.holds, spans_under(lines, :hold, at + 1))
  }
}

// One of the lines is a commented-out phrase, and no real one comes after it.
pub spec fn ends_commented_out(lines: [Entry]) -> Bool {
  any at in 0..lines.size {
    lines[at] is :commented_phrase
      and every later in at + 1..lines.size { lines[later] is not :phrase(_) }
  }
}

// No window, rest or hold is left under a commented-out phrase.
pub spec fn has_no_strays(lines: [Entry]) -> Bool {
  every at, line in lines { not (line is :span(_) and ends_commented_out(lines[..at])) }
}
