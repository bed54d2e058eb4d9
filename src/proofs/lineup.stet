// Why two singers are neighbors once everyone between them is absent. harms.stet relies on these.
part of lineup

pub proof fn gap_is_closed(
  lineup: Lineup,
  rows: [Row],
  absent: [Text],
  row: Row,
  first: Int,
  last: Int,
) {
  require lineup.is_for(lineup.choir, rows, absent), not absent.is_empty(), rows.has(row)
  require 0 <= first < last < row.size, row[first] != row[last]
  require every at in row { at < lineup.places.size }
  require lineup.places[row[first]] is not none, lineup.places[row[last]] is not none
  require every between in first + 1..last { lineup.places[row[between]] is none }
  claim any pair in lineup.present.neighbors {
    lineup.places[row[first]] == pair.left and lineup.places[row[last]] == pair.right
  }

  if lineup.places[row[first]] is some(left) and lineup.places[row[last]] is some(right) {
    prove meet_along_row(row, lineup.places, Neighbors { left, right })
  }
}

pub proof fn ring_is_closed(
  lineup: Lineup,
  rows: [Row],
  absent: [Text],
  row: Row,
  first: Int,
  last: Int,
) {
  require lineup.is_for(lineup.choir, rows, absent), not absent.is_empty(), rows.has(row)
  require 0 <= first < last < row.size, row[first] != row[last], row[0] == row[row.size - 1]
  require every at in row { at < lineup.places.size }
  require lineup.places[row[first]] is not none, lineup.places[row[last]] is not none
  require every at in 0..row.size { first <= at <= last or lineup.places[row[at]] is none }
  claim any pair in lineup.present.neighbors {
    lineup.places[row[last]] == pair.left and lineup.places[row[first]] == pair.right
  }

  if lineup.places[row[last]] is some(left) and lineup.places[row[first]] is some(right) {
    prove meet_at_ring_join(row, lineup.places, Neighbors { left, right })
  }
}
