// Works out who sings on a night when some of the choir are absent, and who stands beside whom.
part proofs/lineup

import unicode
import ./music { Choir, Neighbors, Plan, Row, Singer }

pub type Lineup {
  pub readonly choir: Choir,    // Everyone, absent or not.
  pub readonly present: Choir,  // Those who are there, as they stand once the gaps are closed.

  // For each of the choir's singers, their position among those present, and the other way round.
  pub readonly places: List<Size?>,
  pub readonly positions: List<Size>,
}
  claim @places.size == @choir.singers.size and are_inverse(@places, @positions)
  claim @present.parts == @choir.parts
    and @present.singers.size == @positions.size
    and every place, at in @positions {
      at < @choir.singers.size and @present.singers[place] == @choir.singers[at]
    }

  claim if @positions.size == @places.size {
    @present == @choir and every place, at in @positions { place == at }
  }

pub data UnknownSingers { names: List<Text> }

pub UnknownSingers is Shown {
  fn text(self) -> Text {
    "there is no singer named {@names.map(name => "\"{name}\"").join(" or ")}"
  }
}

// Gaps close along the rows, and all the way round a ring. Two of the choir's neighbors who are
// both there stay neighbors, whether or not a row has them.
pub fn Lineup.new(take choir: Choir, rows: [Row], absent: [Text]) -> Lineup fails UnknownSingers {
  require every row in rows {
    every singer in row { singer < choir.singers.size }
  }

  claim succeeds == are_singers(old choir, absent)
  claim if succeeds { result.is_for(old choir, rows, absent) }

  if absent.is_empty() {
    everyone = List.filled_by(choir.singers.size, at => Size(at))
    return Lineup { present: choir, choir, places: everyone.map(at => at), positions: everyone }
  }

  is_absent = find_named(choir, absent)
  var places = List<Size?>(), positions = List<Size>()
  for at in 0..choir.singers.size {
    invariant places.size == at and are_inverse(places, positions)
    invariant positions.size + Int(is_absent[..at].has(true)) <= at

    if is_absent[at] {
      places.push(none)
    } else {
      places.push(positions.size)
      positions.push(at)
    }
  }

  singers = positions.map(at => choir.singers[at])
  present = Choir { parts: choir.parts, singers, neighbors: close_gaps(choir, rows, places) }
  Lineup { choir, present, places, positions }
}

pub fn Lineup.is_absent(self, singer: Size) -> Bool {
  require singer < @choir.singers.size

  @places[singer] is none
}

pub fn Lineup.is_complete(self) -> Bool { @present.singers.size == @choir.singers.size }

// Leaves the absent singers out of a plan for the whole choir.
pub fn Lineup.for_present(self, plan: Plan) -> Plan {
  require plan.breaths.size == @choir.singers.size

  Plan { breaths: @positions.map(at => plan.breaths[at]) }
}

// Puts the absent singers back in a plan for those present, with no breaths.
pub fn Lineup.for_everyone(self, plan: Plan) -> Plan {
  require plan.breaths.size == @present.singers.size

  Plan { breaths: @places.map(place => if place is some(at) { plan.breaths[at] } else { [] }) }
}

// Returns whether each of the choir's singers has one of the names.
fn find_named(choir: Choir, names: [Text]) -> List<Bool> fails UnknownSingers {
  claim succeeds == are_singers(choir, names)
  claim if succeeds {
    result.size == choir.singers.size
      and every at, singer in choir.singers { result[at] == is_named(singer, names) }
  }

  keys = choir.singers.map(singer => unicode.name_key(singer.name))
  known = Set.of(keys)
  var named = Set<Text>(), unknown = List<Text>()
  for at, name in names {
    invariant every key: Text {
      named.has(key) == any earlier in names[..at] { unicode.name_key(earlier) == key }
    }

    invariant unknown.is_empty()
      == every earlier in names[..at] { known.has(unicode.name_key(earlier)) }

    key = unicode.name_key(name)
    if named.add(key) and not known.has(key) { unknown.push(name) }
  }

  if not unknown.is_empty() { fail UnknownSingers { names: unknown } }
  keys.map(key => named.has(key))
}

// The pairs are in the order that a file without the absent singers would give, so that a search
// makes the same choices as it would for that file.
fn close_gaps(choir: Choir, rows: [Row], places: [Size?]) -> List<Neighbors> {
  claim every pair: Neighbors {
    result.has(pair)
      == (were_neighbors(choir.neighbors, places, pair)
        or any row in rows { are_neighbors_in_row(row, places, pair) })
  }

  var neighbors = List<Neighbors>()
  for at, row in rows {
    invariant every pair: Neighbors {
      neighbors.has(pair)
        == any earlier in rows[..at] { are_neighbors_in_row(earlier, places, pair) }
    }

    add_row(row, places, edit neighbors)
  }

  in_rows = Set.of(neighbors)
  for at, pair in choir.neighbors {
    invariant every other: Neighbors {
      neighbors.has(other)
        == (in_rows.has(other) or were_neighbors(choir.neighbors[..at], places, other))
    }

    left = places[pair.left] else continue
    right = places[pair.right] else continue
    if not in_rows.has(Neighbors { left, right }) { neighbors.push(Neighbors { left, right }) }
  }

  neighbors
}

fn add_row(row: [Size], places: [Size?], edit neighbors: List<Neighbors>) {
  claim every pair: Neighbors {
    neighbors.has(pair) == ((old neighbors).has(pair) or are_neighbors_in_row(row, places, pair))
  }

  var first: Size? = none, previous: Size? = none
  for at, singer in row {
    invariant (first is none) == every earlier in 0..at { place_of(places, row[earlier]) is none }
    invariant every place: Size { (first == place) == comes_first(row, places, at, place) }
    invariant every place: Size { (previous == place) == comes_last(row, places, at, place) }
    invariant every pair: Neighbors {
      neighbors.has(pair)
        == ((old neighbors).has(pair) or any last in 0..at {
          place_of(places, row[last]) == pair.right and comes_last(row, places, last, pair.left)
        })
    }

    right = places[singer] else continue

    // A row can have a singer twice, with only absent ones between.
    if previous is some(left) and left != right { neighbors.push(Neighbors { left, right }) }
    previous = right
    if first is none { first = right }
  }

  // A ring's ends have already met, unless the singer who starts and ends it is absent.
  if row.first() == row.last()
      and previous is some(left)
      and first is some(right)
      and left != right {
    neighbors.push(Neighbors { left, right })
  }
}

// The rest of this file states what a lineup has to be, for the claims above. None of it runs.

// Just the named singers are absent. The others have the neighbors that they had, and those whom
// a closed gap brings them, and no more.
pub spec fn Lineup.is_for(self, choir: Choir, rows: [Row], absent: [Text]) -> Bool {
  @choir == choir
    and (every at, singer in choir.singers {
      (place_of(@places, at) is none) == is_named(singer, absent)
    })
    and if absent.is_empty() {
      @present == choir
    } else {
      every pair: Neighbors {
        @present.neighbors.has(pair)
          == (were_neighbors(choir.neighbors, @places, pair)
            or any row in rows { are_neighbors_in_row(row, @places, pair) })
      }
    }
}

pub spec fn is_named(singer: Singer, names: [Text]) -> Bool {
  any name in names { unicode.name_key(name) == unicode.name_key(singer.name) }
}

pub spec fn are_singers(choir: Choir, names: [Text]) -> Bool {
  every name in names {
    any singer in choir.singers { unicode.name_key(name) == unicode.name_key(singer.name) }
  }
}

// The two, who are given by their places, are neighbors when nobody is absent.
spec fn were_neighbors(neighbors: [Neighbors], places: [Size?], pair: Neighbors) -> Bool {
  any usual in neighbors {
    place_of(places, usual.left) == pair.left and place_of(places, usual.right) == pair.right
  }
}

// The row makes the two neighbors, in either of the ways below.
spec fn are_neighbors_in_row(row: [Size], places: [Size?], pair: Neighbors) -> Bool {
  meet_along_row(row, places, pair) or meet_at_ring_join(row, places, pair)
}

// The row has the two, with only absent singers between them.
spec fn meet_along_row(row: [Size], places: [Size?], pair: Neighbors) -> Bool {
  any last in 0..row.size {
    place_of(places, row[last]) == pair.right and comes_last(row, places, last, pair.left)
  }
}

// The row is a ring, and the two are the last and the first in it who are there.
spec fn meet_at_ring_join(row: [Size], places: [Size?], pair: Neighbors) -> Bool {
  row.first() == row.last()
    and comes_last(row, places, row.size, pair.left)
    and comes_first(row, places, row.size, pair.right)
}

// Of the row's first `count` singers, the last who is there has this place.
spec fn comes_last(row: [Size], places: [Size?], count: Int, place: Int) -> Bool {
  count <= row.size and any at in 0..count {
    place_of(places, row[at]) == place
      and every later in at + 1..count { place_of(places, row[later]) is none }
  }
}

spec fn comes_first(row: [Size], places: [Size?], count: Int, place: Int) -> Bool {
  count <= row.size and any at in 0..count {
    place_of(places, row[at]) == place
      and every earlier in 0..at { place_of(places, row[earlier]) is none }
  }
}

spec fn place_of(places: [Size?], singer: Int) -> Size? {
  if 0 <= singer < places.size { places[singer] } else { none }
}

spec fn are_inverse(places: [Size?], positions: [Size]) -> Bool {
  (every place, at in positions { at < places.size and places[at] == place })
    and every at, found in places {
      if found is some(place) { place < positions.size and positions[place] == at }
    }
}
