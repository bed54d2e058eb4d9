import ./piece

const singers = """
  part alto: at least 1
  singer Ann Lee: alto, lasts 8, breathes 1
  singer Bea: alto, lasts 8, breathes 1
  singer Cleo: alto, lasts 8, breathes 1
  singer Dot: alto, lasts 8, breathes 1
  singer Zoë: alto, lasts 8, breathes 1

  """

// These let a test leave singers out of its own rows.
const rows_of_one = "\nrow: Ann Lee\nrow: Bea\nrow: Cleo\nrow: Dot\nrow: Zoë"

fn read_lineup(rows: Str, absent: [Text]) -> Lineup {
  (music, standing) = piece.parse_with_rows(singers + rows + rows_of_one)
  Lineup(music.choir, standing, absent)
}

fn pairs(lineup: Lineup) -> Text {
  names = lineup.present.singers.map(singer => singer.name)
  lineup.present.neighbors.map(pair => "{names[pair.left]}-{names[pair.right]}").join(", ")
}

test "a name matches as it does in the file, however often it's given" {
  lineup = read_lineup("", ["ZOE\u{308}", " ann lee ", "Zoë"])
  expect lineup.present.singers.map(singer => singer.name) == ["Bea", "Cleo", "Dot"]
  expect List.filled_by(5, at => lineup.is_absent(at)) == [true, false, false, false, true]
}

test "each name that isn't a singer's is reported once" {
  expect read_lineup("", ["Zoe", "Bea", "alto", "ZOE", "Ann", ""]) fails UnknownSingers {
    names: ["Zoe", "alto", "Ann", ""],
  }
}

test "a row closes up over any number of absent singers" {
  row = "row: Dot, Bea, Zoë, Cleo, Ann Lee"
  expect pairs(read_lineup(row, [])) == "Dot-Bea, Bea-Zoë, Zoë-Cleo, Cleo-Ann Lee"
  expect pairs(read_lineup(row, ["Bea"])) == "Dot-Zoë, Zoë-Cleo, Cleo-Ann Lee"
  expect pairs(read_lineup(row, ["Bea", "Zoë", "Cleo"])) == "Dot-Ann Lee"
  expect pairs(read_lineup(row, ["Dot", "Ann Lee"])) == "Bea-Zoë, Zoë-Cleo"
  expect pairs(read_lineup(row, ["Dot", "Bea", "Zoë", "Cleo", "Ann Lee"])) == ""
}

test "a gap closes in each of the singer's rows, and never from one row to another" {
  expect pairs(read_lineup("row: Cleo, Bea\nrow: Bea, Dot", ["Bea"])) == ""
  expect pairs(read_lineup("row: Cleo, Bea, Dot\nrow: Ann Lee, Bea, Zoë", ["Bea"]))
    == "Cleo-Dot, Ann Lee-Zoë"
}

test "a row that comes back to a singer doesn't put them beside themself" {
  expect pairs(read_lineup("row: Cleo, Bea, Cleo, Dot", ["Bea"])) == "Cleo-Dot"
  expect pairs(read_lineup("row: Bea, Cleo, Bea", ["Bea"])) == ""
}

test "a ring is closed as if it were written from its first singer who is there" {
  ring = "row: Bea, Cleo, Dot, Zoë, Bea"
  expect pairs(read_lineup(ring, ["Bea"])) == "Cleo-Dot, Dot-Zoë, Zoë-Cleo"
  expect pairs(read_lineup(ring, ["Bea", "Cleo"])) == "Dot-Zoë, Zoë-Dot"
  expect pairs(read_lineup(ring, ["Zoë"])) == "Bea-Cleo, Cleo-Dot, Dot-Bea"
  expect pairs(read_lineup(ring, ["Bea", "Cleo", "Dot", "Zoë"])) == ""
}

test "neighbors whom a caller's rows leave out are still neighbors" {
  choir = piece.parse("{singers}row: Cleo, Bea, Dot\nrow: Zoë, Ann Lee").choir
  expect pairs(Lineup(choir, [[2, 1, 3]], ["Bea"])) == "Cleo-Dot, Zoë-Ann Lee"
}

test "a gap closes only along a caller's rows, whatever the choir's neighbors are" {
  choir = piece.parse("{singers}row: Cleo, Bea, Dot\nrow: Zoë, Ann Lee").choir
  expect pairs(Lineup(choir, [], ["Bea"])) == "Zoë-Ann Lee"
}
