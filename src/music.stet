// What the director supplies, and the plan that they get back.
import ./beats { Length, Ticks }

// A voice part, with the fewest voices that it needs at any moment.
pub data Part { name: Text, minimum: Size }

pub data Singer {
  name: Text,
  part: Size,        // A position in the choir's parts.
  capacity: Length,  // How long they can sing on one breath.
  breath: Length,    // How long breathing takes them.
}

// Two singers who stand beside each other, as positions in the choir's singers.
pub data Neighbors { left: Size, right: Size } where left != right

// Singers in the order that they stand, as positions in the choir's singers. A row that starts and
// ends with the same singer is a ring.
pub type Row = List<Size>

pub data Choir { parts: List<Part>, singers: List<Singer>, neighbors: List<Neighbors> }
  where every singer in singers { singer.part < parts.size },
    every pair in neighbors { pair.left < singers.size and pair.right < singers.size }

// A protected window, in which two neighbors may not both breathe. It includes its start, and not
// its end.
pub data Window { start: Ticks, end: Ticks } where start < end

// A rest or a hold, for some of the parts. It includes its start, and not its end.
pub data Stretch {
  parts: List<Size> = [],  // Positions in the choir's parts. With none, it's for every part.
  start: Ticks,
  end: Ticks,
} where start < end

pub data Phrase {
  name: Text,
  length: Length,
  windows: List<Window> = [],
  rests: List<Stretch> = [],  // Where parts are silent. Those that touch or overlap are one rest.
  holds: List<Stretch> = [],  // Where parts may not breathe.
}
  where every window in windows { window.end <= length },
    every rest in rests { rest.end <= length },
    every hold in holds { hold.end <= length }

// For each of the choir's singers, the moments at which their breaths start, in order.
pub data Plan { breaths: List<List<Ticks>> }

// Those of the choir's first `count` singers who sing a part.
pub spec fn Choir.members_among(self, part: Int, count: Int) -> [Size] {
  claim every member in result {
    member < min(count, @singers.size) and @singers[member].part == part
  }

  claim every at, singer in @singers {
    if at < count <= @singers.size and singer.part == part { result.has(at) }
  }

  claim result.all_distinct(member => member)

  if not 0 < count <= @singers.size { return [] }
  earlier = @members_among(part, count - 1)
  if @singers[count - 1].part == part { earlier + [Size(count - 1)] } else { earlier }
}

// Returns the positions of the singers who sing a part.
pub fn Choir.members(self, part: Int) -> List<Size> {
  claim result == @members_among(part, @singers.size)

  var members = List<Size>()
  for position, singer in @singers {
    if singer.part == part { members.push(position) }
  }

  members
}
