#!/bin/sh
# Adds the library to another project, and calls it from there.
set -eu

library=$(cd "$(dirname "$0")/.." && pwd)
stet new caller tool empty
cd caller
stet add "$library" choir/breaths

cat > src/main.stet <<'END'
import choir/breaths { Choir, Part, Phrase, Singer }

fn main() {
  ann = Singer { name: "Ann", part: 0, capacity: 8, breath: 4 }
  choir = Choir { parts: [Part { name: "alto", minimum: 0 }], singers: [ann], neighbors: [] }
  Console.print("{breaths.plan(choir, Phrase { name: "Amen", length: 20 }).breaths}")

  tonight = breaths.line_up(choir, [[0]], ["ann"])
  Console.print("{breaths.plan_for(tonight, Phrase { name: "Amen", length: 20 }).breaths}")
}
END

printed=$(stet run | tr -d '\n')
[ "$printed" = '[[8]][[]]' ] || { echo "expected [[8]] and [[]], but got: $printed"; exit 1; }
