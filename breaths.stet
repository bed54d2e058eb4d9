// Plans when each singer in a choir breathes. This module is all that other projects can import.
pub module

import ./src/beats
import ./src/check
import ./src/entry
import ./src/meaning
import ./src/music
import ./src/obstacles
import ./src/piece
import ./src/planner
import ./src/rules

// All times are in ticks.
pub const ticks_per_beat = beats.ticks_per_beat
pub type Ticks = beats.Ticks
pub type Length = beats.Length

pub type Part = music.Part
pub type Singer = music.Singer
pub type Neighbors = music.Neighbors
pub type Choir = music.Choir
pub type Window = music.Window
pub type Stretch = music.Stretch
pub type Phrase = music.Phrase
pub type Plan = music.Plan

pub type NoPlan = planner.NoPlan
pub type Cause = planner.Cause
pub type Obstacle = obstacles.Obstacle

pub type Piece = piece.Piece
pub type BadLine = piece.BadLine

// Plans a phrase that everyone starts on full lungs. The search gives up after `steps`.
pub fn plan(choir: Choir, phrase: Phrase, steps: Size = planner.default_steps) -> Plan
    fails NoPlan {
  claim if succeeds { rules.keeps_the_rules(choir, phrase, result) }
  claim if succeeds { rules.spoils_no_hold(choir, phrase, result) }
  claim if succeeds { rules.strands_nobody(choir, phrase, result) } by {
    rules.short_rests_give_no_air(choir, phrase, result)
  }

  claim if fails NoPlan(failure) { failure.phrase == phrase.name }
  claim if fails NoPlan(failure) and failure.cause is :impossible(_) {
    rules.is_impossible(choir, phrase)
  }

  planner.plan(choir, phrase, steps)
}

// Checks a plan from elsewhere. Each singer's breaths have to be listed in order.
pub fn is_valid(choir: Choir, phrase: Phrase, proposed: Plan) -> Bool {
  claim result == rules.keeps_the_rules(choir, phrase, proposed)
  claim terminates
  claim never panics

  check.is_valid(choir, phrase, proposed)
}

// Reads a director's file.
pub fn parse(text: Str) -> Piece fails BadLine {
  claim if succeeds {
    every line in text.lines() { entry.parse(line) succeeds }
  }

  claim if succeeds { meaning.says(meaning.entries_of(text.lines()), result) }

  piece.parse(text)
}

// Writes a time as a number of beats, such as "7.5".
pub fn in_beats(time: Ticks) -> Text { beats.format(time) }
