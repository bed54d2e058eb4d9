// A complete search: given enough steps, it finds a plan or shows that there is none.
//
// Everyone starts out breathing as late as they can. Where those breaths clash, no breath can move
// later, so one of them has to move earlier. The search tries each in turn, and backs up when a
// clash has no way out.
part proofs/backtracking, proofs/clashes

import random
import ./beats { Ticks }
import ./bounds { Bounds }
import ./budget { Budget }
import ./course { Course, are_for_each_singer }
import ./marks { Marks, are_for_each_part }
import ./music { Choir, Phrase, Plan, Window }
import ./proofs/lean { is_lean_plan }
import ./proofs/limits { is_silent, spare_voices }
import ./roster { Roster }
import ./rules { breathes_in, is_impossible, is_resting, rests_through }

// `no_plan` lists singers who would have no plan even if nobody else ever had to breathe.
pub type Answer = found(Plan) | no_plan(singers: List<Size>)

// Has one breath of one singer start no later than `limit`.
data Move { singer: Size, breath: Size, limit: Int }

// Every plan that's within the current bounds makes at least one of these moves.
type Clash = List<Move>

// A clash that the search is working through.
data Choice {
  clash: Clash,
  untried: List<Move>,
  blamed: Set<Size> = Set(),  // The singers who defeated the moves that were tried.
  trail_size: Size,           // How much of the trail is from before the last move.
}

type Search {
  choir: read Choir,
  phrase: read Phrase,
  marks: [Marks],                    // For each part.
  courses: [Course],                 // For each singer.
  rosters: List<Roster>,             // For each part.
  bounds: List<Bounds>,              // For each singer.
  trouble: List<Int>,                // For each singer, how many dead ends they have been in.
  trail: List<(Size, Bounds)> = [],  // Singers' earlier bounds, for undoing moves.
  rng: random.Rng = random.new(1),
}
  claim @bounds.size == @choir.singers.size and @rosters.size == @choir.parts.size
  claim are_for_each_part(@marks, @choir, @phrase)
    and are_for_each_singer(@courses, @choir, @phrase)
  claim every part, roster in @rosters { roster.is_for(@choir, part) }

const first_patience = 50

// The steps that are charged for each breath or pair of neighbors that's looked at.
const steps_per_look = 16

// Each part that sings at all has to have at least as many singers as its minimum.
pub fn search(choir: Choir, phrase: Phrase, edit budget: Budget) -> Answer {
  claim if succeeds and result is :no_plan(_) { is_impossible(choir, phrase) } by {
    lean.lean_plans_are_enough(choir, phrase)
  }

  by_part = marks.for_each_part(choir, phrase, edit budget)
  courses = course.for_each_singer(choir, phrase, by_part, edit budget)
  var bounds = List<Bounds>()
  for position, own in courses {
    invariant bounds.size == position and every plan: Plan {
      if is_lean_plan(choir, phrase, plan) {
        every at: Size { is_within(bounds, plan, at) }
      }
    }

    bounds.push(Bounds.new(own, edit budget) else return :no_plan([position]))
  }

  spec widest = bounds
  var state = Search {
    choir,
    phrase,
    marks: by_part,
    courses,
    rosters: List.filled_by(choir.parts.size, part => Roster.new(choir, part)),
    bounds,
    trouble: List.filled(choir.singers.size, 1),
  }

  // Starting again lets the singers who have caused the most trouble be settled first.
  var patience = first_patience
  loop {
    invariant state.trail.is_empty()
      and state.bounds == widest
      and state.choir == choir
      and state.phrase == phrase

    if state.run(patience, edit budget) is some(answer) { return answer }
    state.undo_to(0)
    patience += patience / 4
  }
}

// Returns none after `patience` dead ends.
fn Search.run(edit self, patience: Int, edit budget: Budget) -> Answer? {
  proved require @trail.is_empty()
  claim if succeeds { @past()[0] == old @bounds }
  claim if succeeds and result is some(:no_plan(_)) {
    every plan: Plan {
      if is_lean_plan(@choir, @phrase, plan) {
        any singer: Size { not is_within(old @bounds, plan, singer) }
      }
    }
  }

  var choices = List<Choice>(), dead_ends = 0
  while dead_ends < patience {
    invariant are_under_way(@choir, @phrase, choices, @past())

    clash = @tightest_clash(edit budget) else return :found(@latest_plan())
    untried = @open_moves(clash)
    if untried.is_empty() {
      dead_ends += 1
      for move in clash { @trouble[move.singer] += 1 }
    }

    if @make_next_move(
      Choice { clash, untried, trail_size: @trail.size },
      edit choices,
      edit budget,
    ) is some(blamed) {
      return :no_plan(blamed.keys().sorted())
    }
  }

  none
}

// Makes the next move that hasn't been tried, backing up as far as that takes. If there is none
// left, returns the singers who are to blame.
fn Search.make_next_move(
  edit self,
  take newest: Choice,
  edit choices: List<Choice>,
  edit budget: Budget,
) -> Set<Size>? {
  proved require @trail.size == depth(choices, choices.size)
    and are_under_way(@choir, @phrase, choices, @past())
  proved require newest.is_sound(@choir, @phrase, @bounds, @bounds)
  claim if succeeds { @past()[0] == (old self).past()[0] }
  claim if succeeds {
    match result {
      some(blamed) => is_defeat(@choir, @phrase, @past()[0], blamed)
      none => @trail.size == depth(choices, choices.size)
        and are_under_way(@choir, @phrase, choices, @past())
    }
  }

  var defeat = try @try_move(newest, edit choices, edit budget)
  while choices.pop() is some(last) {
    invariant @past()[0] == (old self).past()[0]
      and are_under_way(@choir, @phrase, choices, @past())
    invariant depth(choices, choices.size) <= @trail.size
    invariant is_defeat(@choir, @phrase, @past()[depth(choices, choices.size)], defeat)

    var choice = last
    move = choice.untried.pop() else panic("a move stays listed while it's tried")
    @undo_to(choice.trail_size)
    choice.blamed.add_all(defeat)

    // A move that played no part in the defeat can't be improved on, so go further back.
    if not defeat.has(move.singer) {
      defeat = choice.blamed
      continue
    }

    @rule_out(move, edit budget)
    defeat = try @try_move(choice, edit choices, edit budget)
  }

  defeat
}

// Makes a choice's last untried move, and keeps the choice. If it has none, or the move is defeated
// at once, returns the singers who are to blame.
fn Search.try_move(
  edit self,
  take choice: Choice,
  edit choices: List<Choice>,
  edit budget: Budget,
) -> Set<Size>? {
  proved require depth(choices, choices.size) <= @trail.size
    and are_under_way(@choir, @phrase, choices, @past())
  proved require choice.is_sound(@choir, @phrase, @past()[depth(choices, choices.size)], @bounds)
  claim if succeeds {
    @past()[0] == (old self).past()[0] and are_under_way(@choir, @phrase, choices, @past())
  }

  claim if succeeds {
    match result {
      some(blamed) => depth(choices, choices.size) <= @trail.size
        and is_defeat(@choir, @phrase, @past()[depth(choices, choices.size)], blamed)
      none => depth(choices, choices.size) == @trail.size
    }
  }

  move = copy choice.untried.last() else {
    choice.blamed.extend(choice.clash.map(each => each.singer))
    return choice.blamed
  }

  choices.push(Choice { ..choice, trail_size: @trail.size })
  if @make(move, edit budget) { none } else { Set.of([move.singer]) }
}

// Returns false if the move leaves its singer no way to sing.
fn Search.make(edit self, move: Move, edit budget: Budget) -> Bool {
  claim if succeeds {
    @past() == (old self).past() + [@bounds] and narrows(old @bounds, @bounds, move, true)
  }

  claim if succeeds and not result {
    every plan: Plan { not is_within(@bounds, plan, move.singer) }
  }

  @remember(move.singer)
  @bounds[move.singer].start_by(move.breath, move.limit, edit budget)
}

fn Search.rule_out(edit self, move: Move, edit budget: Budget) {
  claim if succeeds {
    @past() == (old self).past() + [@bounds] and narrows(old @bounds, @bounds, move, false)
  }

  @remember(move.singer)
  @bounds[move.singer].start_after(move.breath, move.limit, edit budget)
}

fn Search.remember(edit self, singer: Size) { @trail.push((singer, @bounds[singer])) }

fn Search.undo_to(edit self, trail_size: Size) {
  proved require trail_size <= @trail.size
  claim @past() == (old self).past()[..=trail_size]

  while @trail.size > trail_size and @trail.pop() is some((singer, bounds)) {
    invariant trail_size <= @trail.size <= old @trail.size
      and @past() == (old self).past()[..=@trail.size]

    @bounds[singer] = bounds
  }
}

fn Search.latest_plan(self) -> Plan {
  Plan { breaths: @bounds.map(bounds => bounds.latest.map(start => Ticks(start))) }
}

// How much earlier still the breath could go after the move. It's negative if the move is barred.
fn Search.slack(self, move: Move) -> Int { move.limit - @bounds[move.singer].earliest[move.breath] }

// Returns the moves that aren't barred, with the most promising one last.
fn Search.open_moves(edit self, clash: Clash) -> List<Move> {
  claim every move in clash {
    result.has(move) or every plan: Plan {
      not (is_within(@bounds, plan, move.singer) and makes(plan, move))
    }
  }

  var moves = clash.filter(move => @slack(move) >= 0)
  @rng.shuffle(edit moves)
  moves.sort_by(move => @slack(move))
  moves
}

// Returns the clash that has the fewest ways out, for the trouble that its singers have caused.
fn Search.tightest_clash(self, edit budget: Budget) -> Clash? {
  claim if succeeds and result is some(clash) { is_clash(@choir, @phrase, @bounds, clash) }

  var clashes = List<Clash>()
  for window in @phrase.windows { @add_window_clashes(window, edit clashes, edit budget) }
  for part in 0..@rosters.size { @add_part_clashes(part, edit clashes, edit budget) }
  clashes.min_by(clash => {
    ways_out = clash.count(move => @slack(move) >= 0)
    F64(ways_out - 1) / F64(clash.sum(move => @trouble[move.singer]))
  })
}

fn Search.add_window_clashes(self, window: Window, edit clashes: List<Clash>, edit budget: Budget) {
  proved require @phrase.windows.has(window) and @are_clashes(clashes)
  claim @are_clashes(clashes)

  budget.spend(steps_per_look * @choir.neighbors.size)
  for pair in @choir.neighbors {
    left = @move_out_of(window, pair.left) else continue
    right = @move_out_of(window, pair.right) else continue
    clashes.push([left, right])
  }
}

// Returns the move that the singer needs to stay out of the window, or none if they are out of it.
fn Search.move_out_of(self, window: Window, singer: Size) -> Move? {
  proved require singer < @choir.singers.size and window.end <= @phrase.length
  claim if result is some(move) {
    move.singer == singer and every plan: Plan {
      if is_lean_plan(@choir, @phrase, plan) and is_within(@bounds, plan, singer) {
        makes(plan, move)
          or breathes_in(@choir.singers[singer], plan.breaths[singer], window.start, window.end)
      }
    }
  }

  voice = @choir.singers[singer]
  starts = @bounds[singer].latest
  breath = starts.partition_point(start => start + voice.breath <= window.start)
  if (try starts.get(breath)) >= window.end { return none }

  // No move helps a singer who can't sing through the window, so theirs is barred.
  can_last = @courses[singer].runs_out(window.start) >= window.end
  Move { singer, breath, limit: if can_last { window.start - voice.breath } else { -1 } }
}

// Adds a clash for each breath that's first heard when the part has no voice to spare.
fn Search.add_part_clashes(self, part: Size, edit clashes: List<Clash>, edit budget: Budget) {
  proved require part < @choir.parts.size and @are_clashes(clashes)
  claim @are_clashes(clashes)

  spare = @rosters[part].spare
  breaths = @latest_breaths(part, edit budget)
  var together = List<Breath>()
  for at, breath in breaths {
    invariant @are_clashes(clashes) and are_latest(@choir, @phrase, @bounds, part, together)
    invariant every other in together { breaths[..at].has(other) }

    together.retain(other => other.end > breath.heard)
    prove are_latest(@choir, @phrase, @bounds, part, together)
    prove every other in together { breaths[..at].has(other) }
    together.push(breath)
    prove are_latest(@choir, @phrase, @bounds, part, together)
    if together.size <= spare { continue }
    crowd = together.last_items(spare + 1)
    prove are_latest(@choir, @phrase, @bounds, part, crowd)
    clash = clash_of(crowd)
    prove is_clash(@choir, @phrase, @bounds, clash) by {
      crowd_is_a_clash(@choir, @phrase, @bounds, part, crowd, clash, breath.heard)
    }

    clashes.push(clash)
  }
}

// Lists a part's breaths in order of their latest starts.
fn Search.latest_breaths(self, part: Size, edit budget: Budget) -> List<Breath> {
  proved require part < @choir.parts.size
  claim if succeeds { are_latest(@choir, @phrase, @bounds, part, result) }

  Roster { members, spare } = @rosters[part]
  var breaths = List<Breath>()
  for done, singer in members {
    invariant every breath in breaths {
      is_latest(@choir, @phrase, @bounds, part, breath) and members[..done].has(breath.singer)
    }

    invariant breaths.all_distinct(breath => (breath.singer, breath.number))

    budget.spend(steps_per_look * (@bounds[singer].latest.size * (spare + 1) + 1))
    for number, start in @bounds[singer].latest {
      invariant every breath in breaths {
        is_latest(@choir, @phrase, @bounds, part, breath)
          and (members[..done].has(breath.singer)
            or (breath.singer == singer and breath.number < number))
      }

      invariant breaths.all_distinct(breath => (breath.singer, breath.number))

      length = @choir.singers[singer].breath
      heard = @marks[part].sung.first_from(start) else panic("a closing rest needs no breath")
      breaths.push(Breath { singer, number, length, heard, end: start + length })
    }
  }

  breaths.sort_by_int(breath => breath.heard)
  breaths
}

// A breath is first heard as it starts, or else as the rest that it starts in ends.
data Breath { singer: Size, number: Size, length: Int, heard: Int, end: Int }

// These breaths, which are in order, can't all be heard at once. So one of them has to end by the
// time that the last of the others is first heard.
fn clash_of(breaths: [Breath]) -> Clash {
  claim if breaths.sorted((a, b) => a.heard < b.heard) { separates(result, breaths) }

  last = breaths.size - 1
  List.filled_by(breaths.size, at => {
    breath = breaths[at]
    rival = breaths.get(if at == last { last - 1 } else { last })
    limit = if rival is some(other) { other.heard - breath.length } else { -1 }
    Move { singer: breath.singer, breath: breath.number, limit }
  })
}
