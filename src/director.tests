// Plays the director: writes a file in the ways that README.md allows, and reads the printed plans.
// It calls none of the program's own reading or writing.
import random
import ./beats { Ticks }
import ./model
import ./music { Choir, Neighbors, Phrase, Plan, Singer, Stretch, Window }
import ./piece { Piece }

// Makes a choir that's small enough for the model, with a few phrases for it.
pub fn small_piece(edit rng: random.Rng) -> Piece {
  (choir, _) = model.small_case(edit rng)
  phrases = List.filled_by(rng.between(1, 4), _ => {
    (_, phrase) = model.small_case(edit rng)
    if rng.chance(0.5) { model.marked(choir, phrase, edit rng) } else { phrase }
  })

  // A walk among the singers makes a row of several.
  var neighbors = copy choir.neighbors, left = 0
  for _ in 0..rng.below(4) {
    right = (left + rng.between(1, choir.singers.size - 1)) % choir.singers.size
    neighbors.push(Neighbors { left, right })
    left = right
  }

  Piece { choir: Choir { ..choir, neighbors }, phrases }
}

// The choir's lines and the phrases' lines are mixed, though each keep their order. No part is
// named before it's listed.
pub fn write(music: Piece, edit rng: random.Rng) -> Text {
  var stacks = [
    choir_lines(music.choir, edit rng).reversed(),
    phrase_lines(music, edit rng).reversed(),
  ]
  var text = ""
  while stacks.any(stack => not stack.is_empty()) {
    names_part =
      stacks[1].last() is some(next) and (next.starts_with("rest ") or next.starts_with("hold "))
    waits = names_part and stacks[0].any(each => each.starts_with("part "))
    line = stacks[if waits { 0 } else { rng.below(2) }].pop()
      else one_of(["", "# protect: 0 to 1", "#row: a, b"], edit rng)
    text.add(one_of(["", "  ", "\t"], edit rng) + line + one_of(["\n", " \n", "\r\n"], edit rng))
  }

  text
}

fn choir_lines(choir: Choir, edit rng: random.Rng) -> List<Text> {
  var lines = choir.parts.map(part => "part {part.name}: at least {part.minimum}")
  for singer in choir.singers {
    part = mention(choir.parts[singer.part].name, edit rng)
    lasts = in_beats(singer.capacity, edit rng)
    lines.push(
      "singer {singer.name}:{part}, lasts {lasts},breathes  {in_beats(singer.breath, edit rng)}"
    )
  }

  for at, pair in choir.neighbors {
    continues_row = at > 0 and choir.neighbors[at - 1].right == pair.left
    if not continues_row {
      lines.push("row:{mention(choir.singers[pair.left].name, edit rng)}")
    }

    lines[lines.size - 1].add(",{mention(choir.singers[pair.right].name, edit rng)}")
  }

  for at, singer in choir.singers {
    stands_alone = not choir.neighbors.any(pair => pair.left == at or pair.right == at)
    if stands_alone and not choir.neighbors.is_empty() {
      lines.push("row:{mention(singer.name, edit rng)}")
    }
  }

  lines
}

fn phrase_lines(music: Piece, edit rng: random.Rng) -> List<Text> {
  var lines = List<Text>()
  for phrase in music.phrases {
    lines.push("phrase {phrase.name}: {in_beats(phrase.length, edit rng)}")
    var kinds = [
      phrase.windows
        .map(window => "protect: {from_to(window.start, window.end, edit rng)}")
        .reversed(),
      phrase.rests.map(rest => "rest{after_keyword(music.choir, rest, edit rng)}").reversed(),
      phrase.holds.map(hold => "hold{after_keyword(music.choir, hold, edit rng)}").reversed(),
    ]
    while kinds.any(kind => not kind.is_empty()) {
      if kinds[rng.below(3)].pop() is some(line) { lines.push(line) }
    }
  }

  lines
}

fn after_keyword(choir: Choir, stretch: Stretch, edit rng: random.Rng) -> Text {
  names = stretch.parts.map(part => " " + mention(choir.parts[part].name, edit rng))
  "{names.join(",")}: {from_to(stretch.start, stretch.end, edit rng)}"
}

fn from_to(start: Ticks, end: Ticks, edit rng: random.Rng) -> Text {
  "{in_beats(start, edit rng)} to {in_beats(end, edit rng)}"
}

fn one_of(choices: [Text], edit rng: random.Rng) -> Text { choices[rng.below(choices.size)] }

fn mention(name: Str, edit rng: random.Rng) -> Text {
  one_of([name, " {name}", " {name.upper_ascii()} "], edit rng)
}

fn in_beats(time: Ticks, edit rng: random.Rng) -> Text {
  number = F64(time) / 4.0
  one_of(["{number}", number.to_fixed(2)], edit rng)
}

// Reads the lines that were printed under a phrase's heading.
pub fn read_plan(choir: Choir, phrase: Phrase, lines: [Str]) -> Plan {
  expect lines.size == choir.singers.size
  Plan {
    breaths: List.filled_by(lines.size, at => {
      singer = choir.singers[at]
      cells =
        lines[at].split_text("  ").map(cell => cell.trim()).filter(cell => not cell.is_empty())
      expect cells.size == 3
        and cells[0] == singer.name
        and cells[1] == choir.parts[singer.part].name
      expect (cells[2] == "rests") == model.rests_throughout(phrase, singer.part)
      read_breaths(singer, cells[2])
    }),
  }
}

fn read_breaths(singer: Singer, cell: Str) -> List<Ticks> {
  if cell == "no breath" or cell == "rests" { return [] }
  cell.split(',').map(breath => {
    [from, "to", to] = breath.words().list() else panic("a breath has a start and an end")
    expect read_time(to) - read_time(from) == singer.breath
    read_time(from)
  })
}

fn read_time(text: Str) -> Ticks {
  ticks = 4.0 * (text.to_float() else panic("a time is a number"))
  expect ticks == ticks.floor()
  ticks.to_int() else panic("a time is finite")
}
