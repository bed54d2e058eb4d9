import random
import ./director

const sample = """
  # Two altos and a bass.
  part alto: at least 1
  part low bass: at least 0
  singer Ann Lee: alto, lasts 7.5, breathes 0.5
  singer Zoë: Alto, lasts 8, breathes 1
  singer Cal: low bass, lasts 10, breathes 1.25
  row: ann lee, ZOË,Cal

  phrase No. 2: Kyrie, in F#: 12
    protect: 4 to 6.5
    protect: 5 to 12
  phrase Amen: 4
  """

test "every kind of line is read" {
  expect parse(sample) == Piece {
    choir: Choir {
      parts: [Part { name: "alto", minimum: 1 }, Part { name: "low bass", minimum: 0 }],
      singers: [
        Singer { name: "Ann Lee", part: 0, capacity: 30, breath: 2 },
        Singer { name: "Zoë", part: 0, capacity: 32, breath: 4 },
        Singer { name: "Cal", part: 1, capacity: 40, breath: 5 },
      ],
      neighbors: [Neighbors { left: 0, right: 1 }, Neighbors { left: 1, right: 2 }],
    },
    phrases: [
      Phrase {
        name: "No. 2: Kyrie, in F#",
        length: 48,
        windows: [Window { start: 16, end: 26 }, Window { start: 20, end: 48 }],
      },
      Phrase { name: "Amen", length: 16 },
    ],
  }
}

test "a piece reads back, however it was laid out" (seed: u64) {
  var rng = random.new(seed)
  music = director.small_piece(edit rng)
  expect parse(director.write(music, edit rng)) == music
}

test "each row is kept apart from the others, even one that starts where the last ended" {
  (music, rows) = parse_with_rows("{sample}\nrow: Cal, Ann Lee\nrow: Zoë")
  expect rows == [[0, 1, 2], [2, 0], [1]]
  expect music.choir.neighbors.map(pair => (pair.left, pair.right)) == [(0, 1), (1, 2), (2, 0)]
}

test "a file from Windows reads the same" {
  expect parse("\u{feff}" + sample.replace("\n", "\r\n")) == parse(sample)
}

fn problem_with(line: Str) -> Text {
  _ = parse("{sample}\n{line}") catch e {
    expect e.number == 13
    return e.problem
  }

  "accepted"
}

test "a line that's laid out wrongly is refused" {
  expect problem_with("phrase Amen 4") == "expected a colon"
  expect problem_with(each("prase Amen: 4", "phrase: 4", ": 4", "row Cal: Zoë"))
    == "expected part NAME, singer NAME, row, phrase NAME, protect, rest or hold before the colon"
  expect problem_with("part tenor: 2") == "expected part NAME: at least VOICES"
  expect problem_with(each("singer Di: alto", "singer Di: alto, breathes 1, lasts 8"))
    == "expected singer NAME: PART, lasts BEATS, breathes BEATS"
  expect problem_with("protect: 1-2") == "expected protect: BEAT to BEAT"
}

test "a remark after a phrase's length isn't taken for its length" {
  expect problem_with("phrase Amen: 16 # was: 8")
    == "expected one number after a colon, since either could be the phrase's length"
}

test "a verse's number is part of a phrase's name, and never its length" {
  expect parse("phrase Psalm 23:4: 16").phrases == [Phrase { name: "Psalm 23:4", length: 64 }]
  expect problem_with("phrase Psalm 23:4")
    == "expected a space between the colon and the phrase's length"
}

fn is_refused_or_read_as(meant: Piece, text: Str) -> Bool {
  (parse(text) catch _ { return true }) == meant
}

const whole_lines: List<Text> = [
  "part tenor: at least 1",
  "singer Di: alto, lasts 8, breathes 1",
  "row: Cal, Ann Lee",
  "protect: 1 to 2",
  "rest: 1 to 2",
  "hold alto, low bass: 1 to 2",
  "phrase Gloria: 16",
  "phrase Gloria:.5",
  "phrase Verse 1: +16",
  "phrase Psalm 23:4: 16",
  "phrase No. 3: ...and then :\u{a0}16",
]

test "whatever follows a whole line is refused, or changes nothing" {
  line = each(whole_lines)
  own_row = if line.starts_with("singer") { "\nrow: Di" } else { "" }
  meant = parse("{sample}\n{line}{own_row}")
  for gap in [" ", " # ", "#", " // ", ", ", "; ", " (", ":"] {
    for remark in whole_lines + ["slow", "was: 8", "2: 8", "from 2:30", "see: 1 to 3"] {
      expect is_refused_or_read_as(meant, "{sample}\n{line}{gap}{remark}{own_row}")
    }
  }
}

test "a remark never makes a mistyped line correct" {
  line = each(
    "phrase Amen 16",
    "phrase Amen",
    "phrase",
    "phrase Amen:",
    "phrase Amen; 16",
    "phrase Amen: sixteen",
    "phrase Verse 1:16",
    "phrase Hymn #12 16",
    "phrase Mass in F# 16",
    "protect 1 to 2",
    "rest 1 to 2",
    "hold alto 1 to 2",
    "row Cal, Zoë",
  )
  for gap in [" ", "\t", "\u{a0}", "\u{3000}"] {
    for remark in ["#", "# was", "#was", "##1", "# 2", "#(1)", "#é"] {
      for details in ["8", "1 to 3", "Cal"] {
        text = "{sample}\n{line}{gap}{remark}: {details}"
        expect parse(text) fails BadLine { number: 13, .. }
      }
    }
  }
}

test "a phrase's name may have a # inside a word, or before a digit" {
  name = each("Mass in F# minor", "F#", "C#m", "Hymn #12", "#1", "#2b, #3", "Hymn #１２")
  expect parse("phrase {name}: 4").phrases == [Phrase { name, length: 16 }]
}

test "a comment can't hide the window that an editor shows on the next line" {
  expect parse("phrase Amen: 16\n# exposed\u{2028}protect: 4 to 12") fails BadLine { number: 2, .. }
}

// These are the characters that Unicode says end a line.
test "however one line ends, a file is refused or read as the director sees it" (seed: u64) {
  var rng = random.new(seed)
  music = director.small_piece(edit rng)
  lines = director.write(music, edit rng).lines()
  for ending in ["\n", "\r\n", "\r", "\u{b}", "\u{c}", "\u{85}", "\u{2028}", "\u{2029}"] {
    for at in 1..lines.size {
      expect is_refused_or_read_as(music, lines[..at].join("\n") + ending + lines[at..].join("\n"))
    }
  }
}

fn has_keyword(line: Str, keywords: [Text]) -> Bool {
  keywords.any(keyword => line.trim().starts_with(keyword))
}

test "a phrase that's commented out changes no other, or its first stray line is refused" (
  seed: u64,
) {
  var rng = random.new(seed)
  music = director.small_piece(edit rng)
  var lines = director.write(music, edit rng).lines().map(line => "{line}")
  cut = rng.below(music.phrases.size)
  signs = ["#", "# ", "##", " # #\t", "#\u{a0}"]
  var phrases_seen = 0, first_stray: Int? = none
  for at in 0..lines.size {
    is_phrase = has_keyword(lines[at], ["phrase"])
    if is_phrase { phrases_seen += 1 }
    if phrases_seen != cut + 1
        or not has_keyword(lines[at], ["phrase", "protect", "rest", "hold"]) {
      continue
    }

    if is_phrase or rng.chance(0.7) {
      lines[at] = signs[rng.below(signs.size)] + lines[at]
    } else if first_stray is none {
      first_stray = at + 1
    }
  }

  if first_stray is some(number) {
    expect parse(lines.join("\n")) fails BadLine(bad) and bad.number == number
  } else {
    others = music.phrases[..cut] + music.phrases[cut + 1..]
    expect parse(lines.join("\n")) == Piece { ..music, phrases: others }
  }
}

test "a comment that wouldn't be a correct phrase line changes nothing" {
  comment = each(
    "#",
    "# phrase this gently",
    "# phrase Gloria: slowly",
    "# phrase Gloria: 0",
    "# phrase Gloria: 12 # cut",
    "# phrase Gloria 12 # was: 8",
    "# phrase Psalm 23:4",
    "# phrase: 12",
    "# phrases Gloria: 12",
    "# Phrase Gloria: 12",
    "# was phrase Gloria: 12",
    "# rest: 1 to 2",
    "# part tenor: at least 1",
  )
  expect parse("{sample}\n{comment}\nrest: 1 to 2") == parse("{sample}\nrest: 1 to 2")
}

test "a commented-out phrase is the mistake, whether or not a line would fit the one above" {
  line = each("protect: 1 to 2", "protect: 1 to 12", "rest: 1 to 12", "hold alto: 1 to 12")
  expect parse("{sample}\n# phrase Gloria: 12\n\n# softly\nrow: Cal\n{line}") fails BadLine(bad)
    and bad.number == 17
    and bad.problem.ends_with("comment it out too, or remove the comment")
  expect parse("# phrase Gloria: 12\nrest: 1 to 2") fails BadLine {
    number: 2,
    problem: "expected a phrase above this rest",
  }
}

test "if a file has rows, the first singer who is in none is refused at their line" (seed: u64) {
  var rng = random.new(seed)
  names: List<Text> = ["Ann", "Bea", "Cleo", "Dot"]
  var lines: List<Text> = ["part alto: at least 1"], numbers = List<Int>(), in_rows = Set<Text>()
  for at, name in names {
    if rng.chance(0.3) { lines.push("# singer {name}: alto, lasts 9, breathes 1") }
    lines.push("singer {name}: alto, lasts 8, breathes 1")
    numbers.push(lines.size)
    row = names[..at + 1].filter(_ => rng.chance(0.4))
    if row.is_empty() { continue }
    lines.push("row: {row.join(", ").upper_ascii()}")
    in_rows.extend(row)
  }

  if not in_rows.is_empty() and names.find_where(name => not in_rows.has(name)) is some(first) {
    expect parse(lines.join("\n")) fails BadLine(bad)
      and bad.number == numbers[first]
      and bad.problem.starts_with("{names[first]} is in no row")
  } else {
    expect parse(lines.join("\n")).choir.singers.size == names.size
  }
}

test "a name has to stand for one part or singer" {
  expect problem_with("part ALTO: at least 1") == `there is already a part named "ALTO"`
  expect problem_with("singer Zoe\u{308}: alto, lasts 8, breathes 1")
    == "there is already a singer named \"Zoe\u{308}\""
  expect problem_with("singer Di: tenor, lasts 8, breathes 1")
    == `no part named "tenor" is listed above`
  expect problem_with("singer Lee, Di: alto, lasts 8, breathes 1")
    == "a singer's name can't have a comma or a colon"
  expect problem_with("row: Cal, Di") == `no singer named "Di" is listed above`
  expect problem_with("row: Cal, cal") == "Cal is beside themself"
}

test "a number has to be in range" {
  expect problem_with("part tenor: at least -1") == `expected a number of voices, and not "-1"`
  expect problem_with(each("phrase Amen: 0", "singer Di: alto, lasts 8, breathes 0"))
    == "expected more than 0 beats"
  expect problem_with("phrase Amen: 4.1")
    == `expected 0 to 1,000,000,000 beats in steps of 0.25, and not "4.1"`
}

test "a window has to be inside a phrase" {
  expect problem_with("protect: 2 to 2") == "a window has to end after it starts"
  expect problem_with("protect: 2 to 4.25") == "the phrase ends at 4, before this does"
  expect parse("protect: 0 to 1") fails BadLine {
    number: 1,
    problem: "expected a phrase above this window",
  }
}

test "a rest or a hold is for the parts that it names, on the phrase above it" {
  expect parse("{sample}\nhold Low Bass,alto: 0.5 to 4\nrest: 1 to 2").phrases[1] == Phrase {
    name: "Amen",
    length: 16,
    rests: [Stretch { start: 4, end: 8 }],
    holds: [Stretch { parts: [1, 0], start: 2, end: 16 }],
  }
}

test "a rest or a hold has to be for listed parts, and inside a phrase" {
  kind = each("rest", "hold")
  expect problem_with("{kind} alto, Cal: 0 to 1") == `no part named "Cal" is listed above`
  expect problem_with("{kind} alto,: 0 to 1") == `no part named "" is listed above`
  expect problem_with("{kind} alto: 1-2") == "expected {kind} PARTS: BEAT to BEAT"
  expect problem_with("{kind}: 2 to {each(1, 2)}") == "a {kind} has to end after it starts"
  expect problem_with("{kind}: 2 to 4.25") == "the phrase ends at 4, before this does"
  expect parse("{kind}: 0 to 1") fails BadLine(bad)
    and bad == BadLine { number: 1, problem: "expected a phrase above this {kind}" }
}

test "a damaged file is read or refused, with no panic" (position: u16, new_byte: u8?) {
  var input = copy sample.bytes
  index = Int(position) % input.size
  if new_byte is some(byte) { input[index] = byte } else { input.truncate(index) }
  _ = parse(input.utf8_lossy()) catch e { expect 1 <= e.number <= 13 }
}
