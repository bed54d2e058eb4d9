// Writes a plan for people to read.
import unicode
import ./beats { Ticks }
import ./lineup { Lineup }
import ./marks { Marks }
import ./music { Choir, Phrase, Plan, Singer }
import ./rules { rests_through }

// Returns a table with a line for each singer.
pub fn breaths(lineup: Lineup, phrase: Phrase, plan: Plan) -> Text {
  // Each singer has a row, with their own breaths.
  claim last unicode.format_table(rows, _) returned laid_out
    and result == laid_out
    and rows.size == lineup.choir.singers.size
    and every at, singer in lineup.choir.singers {
      rows[at] == [
        "  {singer.name}",
        lineup.choir.parts[singer.part].name,
        describe(
          singer,
          plan.breaths[at],
          lineup.is_absent(at),
          rests_through(phrase, singer.part, 0, phrase.length),
        ),
      ]
    }

  choir = lineup.choir
  is_silent = List.filled_by(choir.parts.size, part => Marks.new(phrase, part).rests_throughout())
  var rows = List<List<Text>>()
  for at, singer in choir.singers {
    rows.push([
      "  {singer.name}",
      choir.parts[singer.part].name,
      describe(singer, plan.breaths[at], lineup.is_absent(at), is_silent[singer.part]),
    ])
  }

  unicode.format_table(rows, [])
}

fn describe(singer: Singer, starts: [Ticks], is_absent: Bool, rests_throughout: Bool) -> Text {
  claim result
    == if is_absent {
      "absent"
    } else if starts.is_empty() {
      if rests_throughout { "rests" } else { "no breath" }
    } else {
      starts
        .map(start => beats.written(start) + " to " + beats.written(start + singer.breath))
        .join(", ")
    }

  if is_absent { return "absent" }
  if starts.is_empty() {
    return if rests_throughout { "rests" } else { "no breath" }
  }

  starts.map(start => "{beats.format(start)} to {beats.format(start + singer.breath)}").join(", ")
}

test "each singer's breaths are listed in beats" {
  choir = Choir {
    parts: [music.Part { name: "alto", minimum: 1 }],
    singers: ["Ann Lee", "Bea"].map(name => Singer { name, part: 0, capacity: 40, breath: 3 }),
    neighbors: [],
  }

  expect breaths(
    Lineup(choir, [], []),
    Phrase { name: "Amen", length: 40 },
    Plan { breaths: [[8, 33], []] },
  ) == "  Ann Lee  alto  2 to 2.75, 8.25 to 9\n  Bea      alto  no breath\n"
}
