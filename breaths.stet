// Plans when each singer in a choir breathes. This module is all that other projects can import.
pub module

import ./src/beats
import ./src/check
import ./src/entry
import ./src/lineup
import ./src/music
import ./src/obstacles
import ./src/piece
import ./src/planner
import ./src/proofs/harms
import ./src/proofs/meaning
import ./src/rules

// All times are in ticks.
pub const ticks_per_beat = beats.ticks_per_beat
pub type Ticks = beats.Ticks
pub type Length = beats.Length

pub type Part = music.Part
pub type Singer = music.Singer
pub type Neighbors = music.Neighbors
pub type Row = music.Row
pub type Choir = music.Choir
pub type Window = music.Window
pub type Stretch = music.Stretch
pub type Phrase = music.Phrase
pub type Plan = music.Plan

pub type Lineup = lineup.Lineup
pub type UnknownSingers = lineup.UnknownSingers

pub type NoPlan = planner.NoPlan
pub type Cause = planner.Cause
pub type Obstacle = obstacles.Obstacle

pub type Piece = piece.Piece
pub type BadLine = piece.BadLine

// Plans a phrase that everyone starts on full lungs. The search gives up after `steps`.
pub fn plan(choir: Choir, phrase: Phrase, steps: Size = planner.default_steps) -> Plan
    fails NoPlan {
  claim if succeeds { rules.keeps_the_rules(choir, phrase, result) }
  claim if succeeds { harms.spoils_no_hold(choir, phrase, result) }
  claim if succeeds { harms.strands_nobody(choir, phrase, result) } by {
    harms.short_rests_give_no_air(choir, phrase, result)
  }

  claim if fails NoPlan(failure) { failure.phrase == phrase.name }
  claim if fails NoPlan(failure) and failure.cause is :impossible(_) {
    rules.is_impossible(choir, phrase)
  }

  planner.plan(choir, phrase, steps)
}

// Checks a plan from elsewhere. Each singer's breaths have to be listed in order.
pub fn is_valid(choir: Choir, phrase: Phrase, proposed: Plan) -> Bool {
  claim result == rules.keeps_the_rules(choir, phrase, proposed)
  claim terminates
  claim never panics

  check.is_valid(choir, phrase, proposed)
}

// Reads a director's file.
pub fn parse(text: Str) -> Piece fails BadLine {
  claim if succeeds {
    every line in text.lines() { entry.parse(line) succeeds }
  }

  claim if succeeds { meaning.says(meaning.entries_of(text.lines()), result) }

  piece.parse(text)
}

// Reads a director's file, and also returns its rows, for `line_up`.
pub fn parse_with_rows(text: Str) -> (Piece, List<Row>) fails BadLine {
  claim if succeeds {
    every line in text.lines() { entry.parse(line) succeeds }
  }

  claim if succeeds { meaning.says(meaning.entries_of(text.lines()), result.0) }
  claim if succeeds { meaning.has_rows(meaning.entries_of(text.lines()), result.1) }

  piece.parse_with_rows(text)
}

// Marks the singers with these names absent, and closes the gaps that they leave in the rows.
pub fn line_up(choir: Choir, rows: [Row], absent: [Text]) -> Lineup fails UnknownSingers {
  require every row in rows {
    every singer in row { singer < choir.singers.size }
  }

  claim succeeds == lineup.are_singers(choir, absent)
  claim if succeeds { result.is_for(choir, rows, absent) }

  Lineup(choir, rows, absent)
}

// Plans a phrase for those who are there. They keep the breaths that `plan` gives them, if those
// still keep the rules. Every singer keeps their position in the plan, and the absent get no
// breaths. Each of at most two searches gives up after `steps`.
pub fn plan_for(tonight: Lineup, phrase: Phrase, steps: Size = planner.default_steps) -> Plan
    fails NoPlan {
  claim if succeeds { rules.suits(tonight, phrase, result) }
  claim if fails NoPlan(failure) { failure.phrase == phrase.name }
  claim if fails NoPlan(failure) and failure.cause is :impossible(_) {
    rules.is_impossible(tonight.present, phrase)
  }

  // Breaths change only when they have to.
  claim if (plan(tonight.choir, phrase, steps) catch _ { none }) is some(usual)
      and rules.keeps_the_rules(tonight.present, phrase, tonight.for_present(usual)) {
    succeeds and every at, starts in result.breaths {
      tonight.is_absent(at) or starts == usual.breaths[at]
    }
  }

  planner.plan_for(tonight, phrase, steps).plan
}

// Checks a plan from elsewhere, for a night when some singers may be absent.
pub fn is_valid_for(tonight: Lineup, phrase: Phrase, proposed: Plan) -> Bool {
  claim result == rules.suits(tonight, phrase, proposed)

  check.is_valid_for(tonight, phrase, proposed)
}

// Writes a time as a number of beats, such as "7.5".
pub fn in_beats(time: Ticks) -> Text { beats.format(time) }
