// Works out who sings on a night when some of the choir are absent, and who stands beside whom.
import unicode
import ./music { Choir, Neighbors, Plan, Row }

pub type Lineup {
  pub readonly choir: Choir,    // Everyone, absent or not.
  pub readonly present: Choir,  // Those who are there, as they stand once the gaps are closed.

  // For each of the choir's singers, their position among those present, and the other way round.
  pub readonly places: List<Size?>,
  pub readonly positions: List<Size>,
}

pub data UnknownSingers { names: List<Text> }

pub UnknownSingers is Shown {
  fn text(self) -> Text {
    "there is no singer named {@names.map(name => "\"{name}\"").join(" or ")}"
  }
}

// Gaps close along the rows. Two of the choir's neighbors who are both there stay neighbors,
// whether or not a row has them.
pub fn Lineup.new(take choir: Choir, rows: [Row], absent: [Text]) -> Lineup fails UnknownSingers {
  require every row in rows {
    every singer in row { singer < choir.singers.size }
  }

  if absent.is_empty() {
    everyone = List.filled_by(choir.singers.size, at => Size(at))
    return Lineup { present: choir, choir, places: everyone.map(at => at), positions: everyone }
  }

  is_absent = find_named(choir, absent)
  var places = List<Size?>(), positions = List<Size>()
  for at in 0..choir.singers.size {
    if is_absent[at] {
      places.push(none)
    } else {
      places.push(positions.size)
      positions.push(at)
    }
  }

  singers = positions.map(at => choir.singers[at])
  present = Choir { parts: choir.parts, singers, neighbors: close_gaps(choir, rows, places) }
  Lineup { choir, present, places, positions }
}

pub fn Lineup.is_absent(self, singer: Size) -> Bool {
  require singer < @choir.singers.size

  @places[singer] is none
}

pub fn Lineup.is_complete(self) -> Bool { @present.singers.size == @choir.singers.size }

// Leaves the absent singers out of a plan for the whole choir.
pub fn Lineup.for_present(self, plan: Plan) -> Plan {
  require plan.breaths.size == @choir.singers.size

  Plan { breaths: @positions.map(at => plan.breaths[at]) }
}

// Puts the absent singers back in a plan for those present, with no breaths.
pub fn Lineup.for_everyone(self, plan: Plan) -> Plan {
  require plan.breaths.size == @present.singers.size

  Plan { breaths: @places.map(place => if place is some(at) { plan.breaths[at] } else { [] }) }
}

// Returns whether each of the choir's singers has one of the names.
fn find_named(choir: Choir, names: [Text]) -> List<Bool> fails UnknownSingers {
  keys = choir.singers.map(singer => unicode.name_key(singer.name))
  known = Set.of(keys)
  var named = Set<Text>(), unknown = List<Text>()
  for name in names {
    key = unicode.name_key(name)
    if named.add(key) and not known.has(key) { unknown.push(name) }
  }

  if not unknown.is_empty() { fail UnknownSingers { names: unknown } }
  keys.map(key => named.has(key))
}

// The pairs are in the order that a file without the absent singers would give, so that a search
// makes the same choices as it would for that file.
fn close_gaps(choir: Choir, rows: [Row], places: [Size?]) -> List<Neighbors> {
  var neighbors = List<Neighbors>()
  for row in rows { add_row(row, places, edit neighbors) }
  in_rows = Set.of(neighbors)
  for pair in choir.neighbors {
    left = places[pair.left] else continue
    right = places[pair.right] else continue
    if not in_rows.has(Neighbors { left, right }) { neighbors.push(Neighbors { left, right }) }
  }

  neighbors
}

fn add_row(row: [Size], places: [Size?], edit neighbors: List<Neighbors>) {
  var previous: Size? = none
  for singer in row {
    right = places[singer] else continue

    // A row can have a singer twice, with only absent ones between.
    if previous is some(left) and left != right { neighbors.push(Neighbors { left, right }) }
    previous = right
  }
}
