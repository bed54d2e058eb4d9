// Works out who sings a part, and how many voices it can spare.
import ./music { Choir }
import ./proofs/limits { spare_voices }

pub data Roster {
  members: List<Size>,  // Positions in the choir's singers.
  spare: Int,  // How many of them may be silent at once. It's negative if the part is too small.
}

pub spec fn Roster.is_for(self, choir: Choir, part: Size) -> Bool {
  part < choir.parts.size
    and @members == choir.members_among(part, choir.singers.size)
    and @spare == spare_voices(choir, part)
}

// This goes through the whole choir, so a search should keep the result.
pub fn Roster.new(choir: Choir, part: Size) -> Roster {
  require part < choir.parts.size
  claim result.is_for(choir, part)

  members = choir.members(part)
  Roster { spare: members.size - choir.parts[part].minimum, members }
}
