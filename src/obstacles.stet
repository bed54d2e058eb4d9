// The reasons why a phrase can be impossible, in terms that a director can act on.
import ./beats { Ticks }
import ./bounds { Bounds }
import ./budget { Budget }
import ./limits
import ./music { Choir, Phrase, Plan, Window }
import ./rules { is_impossible, keeps_the_rules }

pub type Obstacle =
  | too_few_singers(part: Text)
  | too_few_spare_voices(part: Text, by: Ticks)  // The breaths that are due by then don't fit.
  | window_too_long(neighbors: List<Text>, Window)
  | breaths_clash(singers: List<Text>)  // These singers have no plan, whatever the others do.

pub Obstacle is Shown {
  fn text(self) -> Text {
    match self {
      :too_few_singers(part) => "the {part} part has fewer singers than its minimum"
      :too_few_spare_voices(part, by) => "the {part} part has too few spare voices for the breaths it needs by beat {beats.format(by)}"
      :window_too_long(neighbors, window) => "{listed(neighbors)} stand together, and neither can "
        + "last the window from {beats.format(window.start)} to {beats.format(window.end)}"
      :breaths_clash(singers) => "there is no way to fit in the breaths of {listed(singers)}"
    }
  }
}

fn listed(names: [Text]) -> Text {
  if names.size < 2 { return names.join("") }
  "{names[..names.size - 1].join(", ")} and {names[names.size - 1]}"
}

// Looks for an obstacle that can be seen without a search. These explain more than a search can,
// and a search would take far too long to rule out every order for a large part's breaths.
pub fn find(choir: Choir, phrase: Phrase, edit budget: Budget) -> Obstacle? {
  if find_small_part(choir) is some(obstacle) { return obstacle }
  if find_long_window(choir, phrase) is some(obstacle) { return obstacle }
  for part in 0..choir.parts.size {
    if count_breaths(choir, part, phrase.length, edit budget) is some(obstacle) { return obstacle }
  }

  none
}

fn find_small_part(choir: Choir) -> Obstacle? {
  claim result is none or every phrase: Phrase { is_impossible(choir, phrase) }

  for position, part in choir.parts {
    if choir.members(position).size >= part.minimum { continue }
    prove every phrase: Phrase, plan: Plan { not keeps_the_rules(choir, phrase, plan) } by {
      limits.only_spare_voices_are_silent(choir, phrase, plan, position, 0)
    }

    return :too_few_singers(part.name)
  }

  none
}

fn find_long_window(choir: Choir, phrase: Phrase) -> Obstacle? {
  claim result is none or is_impossible(choir, phrase)

  for window in phrase.windows {
    for pair in choir.neighbors {
      left = choir.singers[pair.left]
      right = choir.singers[pair.right]
      if max(left.capacity, right.capacity) >= window.end - window.start { continue }
      prove every plan: Plan { not keeps_the_rules(choir, phrase, plan) } by {
        limits.long_window_has_a_breath(choir, phrase, plan, pair.left, window)
        limits.long_window_has_a_breath(choir, phrase, plan, pair.right, window)
      }

      return :window_too_long([left.name, right.name], window)
    }
  }

  none
}

// A breath that has to be over by some moment.
data Due { by: Ticks, length: Int }

// Each spare voice makes room for one breath at a time. This tests that the breaths that are due by
// each moment fit in that room.
fn count_breaths(choir: Choir, part: Size, length: Ticks, edit budget: Budget) -> Obstacle? {
  members = choir.members(part)
  var breaths = List<Due>()
  for member in members {
    singer = choir.singers[member]
    bounds = Bounds.new(singer, length, edit budget) else return :breaths_clash([singer.name])
    for start in bounds.latest {
      breaths.push(Due { by: start + singer.breath, length: singer.breath })
    }
  }

  breaths.sort_by_int(due => due.by)
  spare = members.size - choir.parts[part].minimum
  var needed = 0, unit = 0
  for due in breaths {
    needed += due.length

    // Breaths that are all multiples of a unit can't fill what's left after the last whole unit.
    unit = unit.gcd(due.length)
    if needed > spare * (due.by - due.by % unit) {
      return :too_few_spare_voices(choir.parts[part].name, due.by)
    }
  }

  none
}
