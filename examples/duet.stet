// Calls the library directly. Its times are in ticks, and there are four to a beat.
import breaths { Choir, Neighbors, Part, Phrase, Singer, Window }

fn main() {
  choir = Choir {
    parts: [Part { name: "alto", minimum: 1 }],
    singers: [
      Singer { name: "Ann", part: 0, capacity: 32, breath: 4 },
      Singer { name: "Bea", part: 0, capacity: 40, breath: 4 },
    ],
    neighbors: [Neighbors { left: 0, right: 1 }],
  }

  phrase = Phrase { name: "Amen", length: 48, windows: [Window { start: 16, end: 32 }] }

  // This fails with a breaths.NoPlan, whose cause is :impossible(obstacle) or :gave_up.
  plan = breaths.plan(choir, phrase)
  for at, singer in choir.singers {
    for start in plan.breaths[at] {
      Console.print("{singer.name} breathes {breaths.in_beats(start)} beats in")
    }
  }
}
