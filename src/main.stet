// breaths [--effort N] [--absent NAME]... FILE
//
// Reads a director's file, and prints each singer's breaths, phrase by phrase.
import cli
import error
import io
import printf
import system
import ./beats
import ./lineup { Lineup }
import ./music { Phrase }
import ./piece { Piece }
import ./planner
import ./report
import ./rules { is_impossible, keeps_usual_breaths, suits }

const steps_per_effort = 1_000_000

// The upper limit keeps the number of steps in range.
type Effort = Int where 1 <= it <= 1_000_000_000

// Plans when each singer in a choir breathes.
data Options {
  file: cli.FileOrDash,  // the director's file, or - for standard input
  // millions of steps to spend on a phrase
  effort: Effort = planner.default_steps / steps_per_effort,
  absent: List<Text> = [],  // a singer who is away tonight
}

Options is cli.Cli {
  file as "FILE", effort as "--effort N", absent as "--absent NAME"
}

table Outcome | exit_code: u8 {
  planned     | 0
  impossible  | 1
  bad_input   | 2
  gave_up     | 3
}

fn read_concert(options: Options) -> (Lineup, List<Phrase>) {
  reader = io.reader_or_stdin(options.file.path())
  text = reader.read_all().into_text() else fail error.other("the file isn't UTF-8")
  (music, rows) = piece.parse_with_rows(text)
  if music.phrases.is_empty() { fail error.other("the file has no phrases") }
  Piece { choir, phrases } = take music
  (Lineup(choir, rows, options.absent), phrases)
}

// A phrase with no plan doesn't stop the others, so that one run shows all that needs changing.
fn print_plans(tonight: Lineup, phrases: [Phrase], effort: Effort) -> Outcome {
  // Each phrase is printed once, in order, under its own number, and for the same singers.
  claim before print_phrase(index, singers, phrase, _) {
    index == print_phrase.calls.size and phrases.get(index) == phrase and singers == tonight
  }

  claim print_phrase.calls.size == phrases.size
  claim result is not :bad_input
  claim (result is :planned) == every print_phrase(_, _, _, _) returned each { each is :planned }
  claim (result is :impossible) == (print_phrase returned :impossible)
  claim if result is :impossible {
    any phrase in phrases { is_impossible(tonight.present, phrase) }
  }

  var outcome = Outcome.planned
  for index, phrase in phrases {
    if index > 0 { Console.print("") }
    printed = print_phrase(index, tonight, phrase, effort)
    if outcome is :planned or printed is :impossible { outcome = printed }
  }

  outcome
}

fn title(index: Int, phrase: Phrase) -> Text {
  "Phrase {index + 1}, {printf.replace_control_chars(phrase.name)}"
}

fn heading(index: Int, phrase: Phrase) -> Text {
  "{title(index, phrase)} ({beats.format(phrase.length)} beats)"
}

fn print_phrase(index: Int, tonight: Lineup, phrase: Phrase, effort: Effort) -> Outcome {
  claim if result is :impossible { is_impossible(tonight.present, phrase) }
  claim if result is :planned {
    any planner.plan_for(_, _, _) returned revision {
      plan = revision.plan
      usual = planner.plan(tonight.choir, phrase, effort * steps_per_effort) catch _ { none }
      remark = if keeps_usual_breaths(tonight, usual, plan) { "" } else { ", planned afresh" }
      suits(tonight, phrase, plan)
        and io.printed()
          == "{heading(index, phrase)}{remark}\n" + as_lines(report.breaths(tonight, phrase, plan))
    }
  } else {
    io.printed() == "{heading(index, phrase)}\n  no plan\n"
  }

  revision = planner.plan_for(tonight, phrase, effort * steps_per_effort) catch failure {
    Console.print(heading(index, phrase))
    Console.print("  no plan")
    complain("{title(index, phrase)}: {failure.cause}")
    return if failure.cause is :impossible(_) { :impossible } else { :gave_up }
  }

  remark = if revision.is_afresh { ", planned afresh" } else { "" }
  Console.print("{heading(index, phrase)}{remark}")
  print_lines(report.breaths(tonight, phrase, revision.plan))
  :planned
}

spec fn as_lines(text: Str) -> [u8] { text.lines().flat_map(line => "{line}\n".bytes) }

fn print_lines(text: Str) {
  claim io.printed() == as_lines(text)

  for line in text.lines() { Console.print(line) }
}

fn complain(message: Str) { Log.line("breaths: {system.unquoted_line(message)}") }

fn run(options: Options) -> Outcome {
  // The piece that's planned is the one that was read, and a mistake in it prints nothing.
  claim before print_plans(tonight, phrases, _) {
    (last piece.parse_with_rows(_) returned read and read.0.phrases == phrases)
      and last Lineup.new(_, _, _) returned made
      and made == tonight
  }

  claim before Lineup.new(choir, rows, absent) {
    absent == options.absent
      and last piece.parse_with_rows(_) returned read
      and read.0.choir == choir
      and read.1 == rows
  }

  claim before piece.parse_with_rows(text) {
    last io.Reader.read_all(_) returned contents and contents == text.bytes
  }

  claim if result is :bad_input {
    Console.print never called
  } else {
    last print_plans(_, _, _) returned outcome and outcome == result
  }

  (tonight, phrases) = read_concert(options) catch e {
    complain("{e}")
    return :bad_input
  }

  print_plans(tonight, phrases, options.effort)
}

fn main() -> u8 {
  claim never uses Stdout except [print_plans, cli.read, cli.report]
  claim if result == 0 { cli.report called or print_plans returned :planned }
  claim if result == 1 {
    any piece.parse_with_rows(_) returned read {
      any Lineup.new(_, _, _) returned tonight {
        any phrase in read.0.phrases { is_impossible(tonight.present, phrase) }
      }
    }
  }

  options = cli.read<Options>("breaths") catch e { return cli.report(e) }
  run(options).exit_code
}
