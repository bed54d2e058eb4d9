// Why the search loses no plan as it tries moves, undoes them and jumps back.
part of exhaustive

// Everyone's bounds as they were at each size of the trail, ending with the present ones.
spec fn history(bounds: [Bounds], trail: [(Size, Bounds)]) -> [List<Bounds>] {
  decreases trail.size
  claim result.size == trail.size + 1 and result[trail.size] == bounds

  (singer, earlier) = trail.last() else return [bounds]
  undone = if singer < bounds.size { bounds.with_item_at(singer, earlier) } else { bounds }
  history(undone, trail[..trail.size - 1]) + [bounds]
}

spec fn Search.past(self) -> [List<Bounds>] { history(@bounds, @trail) }

spec fn are_within(bounds: [Bounds], plan: Plan, singers: Set<Size>) -> Bool {
  every singer in singers { is_within(bounds, plan, singer) }
}

// No valid plan keeps these singers within their bounds.
spec fn is_defeat(choir: Choir, phrase: Phrase, bounds: [Bounds], blamed: Set<Size>) -> Bool {
  every plan: Plan {
    not (is_lean_plan(choir, phrase, plan) and are_within(bounds, plan, blamed))
  }
}

// Narrowing the bounds loses nothing, except ways for the move's singer that are on its other side.
spec fn narrows(before: [Bounds], after: [Bounds], move: Move, is_made: Bool) -> Bool {
  every plan: Plan, singer: Size {
    if is_within(before, plan, singer) and (singer != move.singer or makes(plan, move) == is_made) {
      is_within(after, plan, singer)
    }
  }
}

// The bounds were `first` when the clash was found, and ruling out the moves that were tried has
// made them `now`. That has lost no plan that keeps the blamed singers within the first bounds.
spec fn Choice.is_sound(
  self,
  choir: Choir,
  phrase: Phrase,
  first: [Bounds],
  now: [Bounds],
) -> Bool {
  every plan: Plan {
    if is_lean_plan(choir, phrase, plan) and are_within(first, plan, @blamed) {
      (every singer: Size {
        if is_within(first, plan, singer) { is_within(now, plan, singer) }
      })
        and ((any move in @untried { makes(plan, move) })
          or any move in @clash { not is_within(first, plan, move.singer) })
    }
  }
}

// The size of the trail just after the first `count` choices had made their moves.
spec fn depth(choices: [Choice], count: Int) -> Int {
  if 0 < count <= choices.size { choices[count - 1].trail_size + 1 } else { 0 }
}

// The choice was found at a trail size of `found`, and its last untried move is being tried.
spec fn Choice.is_under_way(
  self,
  choir: Choir,
  phrase: Phrase,
  past: [List<Bounds>],
  found: Int,
) -> Bool {
  0 <= found <= @trail_size < past.size - 1
    and @is_sound(choir, phrase, past[found], past[@trail_size])
    and @untried.last() is some(move)
    and narrows(past[@trail_size], past[@trail_size + 1], move, true)
}

spec fn are_under_way(
  choir: Choir,
  phrase: Phrase,
  choices: [Choice],
  past: [List<Bounds>],
) -> Bool {
  every at, choice in choices {
    choice.trail_size < depth(choices, choices.size)
      and choice.is_under_way(choir, phrase, past, depth(choices, at))
  }
}
