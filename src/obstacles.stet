// The reasons why a phrase can be impossible, in terms that a director can act on.
import ./music { Choir }

pub type Obstacle =
  | too_few_singers(part: Text)
  | breaths_clash(singers: List<Text>)  // These singers have no plan, whatever the others do.

pub Obstacle is Shown {
  fn text(self) -> Text {
    match self {
      :too_few_singers(part) => "the {part} part has fewer singers than its minimum"
      :breaths_clash(singers) => "there is no way to fit in the breaths of {listed(singers)}"
    }
  }
}

fn listed(names: [Text]) -> Text {
  if names.size < 2 { return names.join("") }
  "{names[..names.size - 1].join(", ")} and {names[names.size - 1]}"
}

// Looks for an obstacle that can be seen without a search.
pub fn find(choir: Choir) -> Obstacle? {
  for position, part in choir.parts {
    if choir.members(position).size < part.minimum { return :too_few_singers(part.name) }
  }

  none
}
