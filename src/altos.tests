// Builds the choirs of one part that the modules' tests need.
import ./beats { Length }
import ./music { Choir, Neighbors, Part, Singer }

const first_names: List<Text> = ["Ann", "Bea", "Cleo"]

// There is an alto for each capacity, and they all take equally long to breathe. The first three
// are Ann, Bea and Cleo.
pub fn choir(
  capacities: [Length],
  breath: Length,
  minimum: Size = 0,
  neighbors: [(Size, Size)] = [],
) -> Choir {
  Choir {
    parts: [Part { name: "alto", minimum }],
    singers: List.filled_by(capacities.size, at => Singer {
      name: first_names.get(at) else "alto {at}",
      part: 0,
      capacity: capacities[at],
      breath,
    }),
    neighbors: neighbors.map(((left, right)) => Neighbors { left, right }),
  }
}
