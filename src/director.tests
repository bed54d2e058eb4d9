// Plays the director: writes a file in the ways that README.md allows, and reads the printed plans.
// It calls none of the program's own reading or writing.
import random
import ./beats { Ticks }
import ./model
import ./music { Choir, Neighbors, Phrase, Plan, Singer, Window }
import ./piece { Piece }

// Makes a choir that's small enough for the model, with a few phrases for it.
pub fn small_piece(edit rng: random.Rng) -> Piece {
  (choir, _) = model.small_case(edit rng)
  phrases = List.filled_by(rng.between(1, 4), _ => model.small_case(edit rng).1)

  // A walk among the singers makes a row of several.
  var neighbors = copy choir.neighbors, left = 0
  for _ in 0..rng.below(4) {
    right = (left + rng.between(1, choir.singers.size - 1)) % choir.singers.size
    neighbors.push(Neighbors { left, right })
    left = right
  }

  Piece { choir: Choir { ..choir, neighbors }, phrases }
}

// The choir's lines and the phrases' lines are mixed, though each keep their order.
pub fn write(music: Piece, edit rng: random.Rng) -> Text {
  var stacks = [
    choir_lines(music.choir, edit rng).reversed(),
    phrase_lines(music.phrases, edit rng).reversed(),
  ]
  var text = ""
  while stacks.any(stack => not stack.is_empty()) {
    line = stacks[rng.below(2)].pop() else one_of(["", "# protect: 0 to 1", "#row: a, b"], edit rng)
    text.add(one_of(["", "  ", "\t"], edit rng) + line + one_of(["\n", " \n", "\r\n"], edit rng))
  }

  text
}

fn choir_lines(choir: Choir, edit rng: random.Rng) -> List<Text> {
  var lines = choir.parts.map(part => "part {part.name}: at least {part.minimum}")
  for singer in choir.singers {
    part = mention(choir.parts[singer.part].name, edit rng)
    lasts = in_beats(singer.capacity, edit rng)
    lines.push(
      "singer {singer.name}:{part}, lasts {lasts},breathes  {in_beats(singer.breath, edit rng)}"
    )
  }

  for at, pair in choir.neighbors {
    continues_row = at > 0 and choir.neighbors[at - 1].right == pair.left
    if not continues_row {
      lines.push("row:{mention(choir.singers[pair.left].name, edit rng)}")
    }

    lines[lines.size - 1].add(",{mention(choir.singers[pair.right].name, edit rng)}")
  }

  lines
}

fn phrase_lines(phrases: [Phrase], edit rng: random.Rng) -> List<Text> {
  var lines = List<Text>()
  for phrase in phrases {
    lines.push("phrase {phrase.name}: {in_beats(phrase.length, edit rng)}")
    for window in phrase.windows {
      lines.push("protect: {in_beats(window.start, edit rng)} to {in_beats(window.end, edit rng)}")
    }
  }

  lines
}

fn one_of(choices: [Text], edit rng: random.Rng) -> Text { choices[rng.below(choices.size)] }

fn mention(name: Str, edit rng: random.Rng) -> Text {
  one_of([name, " {name}", " {name.upper_ascii()} "], edit rng)
}

fn in_beats(time: Ticks, edit rng: random.Rng) -> Text {
  number = F64(time) / 4.0
  one_of(["{number}", number.to_fixed(2)], edit rng)
}

// Reads the lines that were printed under a phrase's heading.
pub fn read_plan(choir: Choir, lines: [Str]) -> Plan {
  expect lines.size == choir.singers.size
  Plan {
    breaths: List.filled_by(lines.size, at => {
      singer = choir.singers[at]
      cells =
        lines[at].split_text("  ").map(cell => cell.trim()).filter(cell => not cell.is_empty())
      expect cells.size == 3
        and cells[0] == singer.name
        and cells[1] == choir.parts[singer.part].name
      read_breaths(singer, cells[2])
    }),
  }
}

fn read_breaths(singer: Singer, cell: Str) -> List<Ticks> {
  if cell == "no breath" { return [] }
  cell.split(',').map(breath => {
    [from, "to", to] = breath.words().list() else panic("a breath has a start and an end")
    expect read_time(to) - read_time(from) == singer.breath
    read_time(from)
  })
}

fn read_time(text: Str) -> Ticks {
  ticks = 4.0 * (text.to_float() else panic("a time is a number"))
  expect ticks == ticks.floor()
  ticks.to_int() else panic("a time is finite")
}
