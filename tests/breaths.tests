// These tests import the library by its name, so they see only what another project would.
import breaths {
  BadLine, Choir, Neighbors, NoPlan, Part, Phrase, Piece, Plan, Singer, Stretch, UnknownSingers,
  Window,
}

const beat = breaths.ticks_per_beat

fn duet() -> Choir {
  Choir {
    parts: [Part { name: "alto", minimum: 1 }],
    singers: [
      Singer { name: "Ann", part: 0, capacity: 2 * beat, breath: beat },
      Singer { name: "Bea", part: 0, capacity: 3 * beat, breath: beat },
    ],
    neighbors: [Neighbors { left: 0, right: 1 }],
  }
}

fn kyrie(protected_beats: Int) -> Phrase {
  window = Window { start: 0, end: protected_beats * beat }
  Phrase { name: "Kyrie", length: 5 * beat, windows: [window] }
}

test "a caller can plan a phrase, and check a plan" {
  planned = breaths.plan(duet(), kyrie(3))
  expect planned == Plan { breaths: [[2 * beat], [3 * beat]] }
  expect breaths.is_valid(duet(), kyrie(3), planned)
  expect not breaths.is_valid(duet(), kyrie(4), planned)
}

test "a caller can tell an impossible phrase from a search that gave up" {
  expect breaths.plan(duet(), kyrie(5)) fails NoPlan {
    phrase: "Kyrie",
    cause: :impossible(:window_too_long(["Ann", "Bea"], _)),
  }

  expect breaths.plan(duet(), kyrie(3), steps: 1) fails NoPlan { phrase: "Kyrie", cause: :gave_up }
}

test "a caller can read a director's file" {
  file = """
    part alto: at least 1
    singer Ann: alto, lasts 2, breathes 1
    singer Bea: alto, lasts 3, breathes 1
    row: Ann, Bea
    phrase Kyrie: 5
    protect: 0 to 3
    """

  expect breaths.parse(file) == Piece { choir: duet(), phrases: [kyrie(3)] }
  expect breaths.parse("{file}\noops") fails BadLine { number: 7, problem: "expected a colon" }
}

test "a file with a slip that would mislead the choir is refused" {
  (ending, number) = each(
    ("phrase Amen: 16\n# phrase Gloria: 12\nrest: 7 to 9", 6),
    ("row: Ann", 3),
    ("phrase Amen 16 # was: 8", 4),
  )
  file = "part alto: at least 1\nsinger Ann: alto, lasts 8, breathes 1\n"
    + "singer Bea: alto, lasts 8, breathes 1\n{ending}"
  expect breaths.parse(file) fails BadLine(bad) and bad.number == number
  expect breaths.parse_with_rows(file) fails BadLine(bad) and bad.number == number
}

test "a caller's own choir needn't have everyone in a row" {
  tonight = breaths.line_up(Choir { ..duet(), neighbors: [] }, [[0]], [])
  expect breaths.is_valid_for(tonight, kyrie(5), breaths.plan_for(tonight, kyrie(5)))
}

test "a caller can read, plan and check rests and holds" {
  rest = Stretch { parts: [0], start: 2 * beat, end: 3 * beat }
  phrase = Phrase { ..kyrie(5), rests: [rest], holds: [Stretch { start: 0, end: 5 * beat }] }
  file = "part alto: at least 1\nphrase Kyrie: 5\nprotect: 0 to 5\nrest alto: 2 to 3\nhold: 0 to 5"
  expect breaths.parse(file).phrases == [phrase]
  expect breaths.plan(duet(), phrase) == Plan { breaths: [[], []] }
  expect not breaths.is_valid(duet(), Phrase { ..phrase, rests: [] }, Plan { breaths: [[], []] })
  expect not breaths.is_valid(duet(), phrase, Plan { breaths: [[2 * beat], []] })
}

test "a caller can mark a singer absent, and the others keep their breaths" {
  file = """
    part alto: at least 1
    singer Ann: alto, lasts 8, breathes 1
    singer Bea: alto, lasts 10, breathes 1
    singer Cleo: alto, lasts 9, breathes 1
    row: Ann, Bea, Cleo
    phrase Amen: 12
    """

  (music, rows) = breaths.parse_with_rows(file)
  expect music == breaths.parse(file)
  amen = music.phrases[0]
  tonight = breaths.line_up(music.choir, rows, ["bea"])
  expect tonight.is_absent(1) and not tonight.is_absent(0)

  planned = breaths.plan_for(tonight, amen)
  expect planned == Plan { breaths: [[7 * beat], [], [5 * beat]] }
  expect breaths.is_valid_for(tonight, amen, planned)

  // Bea has a breath, Bea has no list, and the part falls silent.
  expect not breaths.is_valid_for(tonight, amen, breaths.plan(music.choir, amen))
  expect not breaths.is_valid_for(tonight, amen, Plan { breaths: [[7 * beat], [5 * beat]] })
  expect not breaths.is_valid_for(tonight, amen, Plan { breaths: [[7 * beat], [], [7 * beat]] })
}

test "a caller can mark singers absent in a choir of their own" {
  expect breaths.plan_for(breaths.line_up(duet(), [[0, 1]], []), kyrie(3))
    == breaths.plan(duet(), kyrie(3))
  expect breaths.line_up(duet(), [[0, 1]], ["Zoe"]) fails UnknownSingers { names: ["Zoe"] }
  expect breaths.plan_for(
    breaths.line_up(duet(), [[0, 1]], ["Ann", "Bea"]),
    kyrie(3),
  ) fails NoPlan { phrase: "Kyrie", cause: :impossible(:too_few_singers("alto")) }
}

test "a caller can write a time in beats" { expect breaths.in_beats(6) == "1.5" }

test "two in a ring may share a window only if they're apart both ways round" {
  size = each(2..6)
  first = each(0..size)
  ring: breaths.Row = List.filled_by(size + 1, at => Size((first + at) % size))
  choir = Choir {
    parts: [Part { name: "alto", minimum: 0 }],
    singers: List.filled_by(size, at => Singer { name: "{at}", part: 0, capacity: 20, breath: 1 }),
    neighbors: List.filled_by(size, at => Neighbors { left: ring[at], right: ring[at + 1] }),
  }

  is_there = List.filled_by(size, _ => each(true, false))
  absent = ring.filter(at => not is_there[at]).map(at => choir.singers[at].name)
  tonight = breaths.line_up(choir, [ring], absent)
  for right in 0..size {
    for left in 0..right {
      if not is_there[left] or not is_there[right] { continue }
      both = Plan {
        breaths: List.filled_by(size, at => if at == left or at == right { [0] } else { [] }),
      }

      are_apart = is_there[left + 1..right].has(true)
        and (is_there[..left].has(true) or is_there[right + 1..].has(true))
      expect breaths.is_valid_for(tonight, kyrie(3), both) == are_apart
    }
  }
}
