// breaths [--effort N] FILE
//
// Reads a director's file, and prints each singer's breaths, phrase by phrase.
import cli
import error
import io
import printf
import system
import ./beats
import ./piece { Piece }
import ./planner
import ./report

const steps_per_effort = 1_000_000

// The upper limit keeps the number of steps in range.
type Effort = Int where 1 <= it <= 1_000_000_000

// Plans when each singer in a choir breathes.
data Options {
  file: cli.FileOrDash,  // the director's file, or - for standard input
  // millions of steps to spend on a phrase
  effort: Effort = planner.default_steps / steps_per_effort,
}

Options is cli.Cli { file as "FILE", effort as "--effort N" }

table Outcome | exit_code: u8 {
  planned     | 0
  impossible  | 1
  bad_input   | 2
  gave_up     | 3
}

fn read_piece(file: cli.FileOrDash) -> Piece {
  reader = io.reader_or_stdin(file.path())
  text = reader.read_all().into_text() else fail error.other("the file isn't UTF-8")
  music = piece.parse(text)
  if music.phrases.is_empty() { fail error.other("the file has no phrases") }
  music
}

// A phrase with no plan doesn't stop the others, so that one run shows all that needs changing.
fn print_plans(music: Piece, effort: Effort) -> Outcome {
  var outcome = Outcome.planned
  for index, phrase in music.phrases {
    title = "Phrase {index + 1}, {printf.replace_control_chars(phrase.name)}"
    if index > 0 { Console.print("") }
    Console.print("{title} ({beats.format(phrase.length)} beats)")
    plan = planner.plan(music.choir, phrase, effort * steps_per_effort) catch failure {
      Console.print("  no plan")
      complain("{title}: {failure.cause}")
      if failure.cause is :impossible(_) { outcome = :impossible }
      if outcome is :planned { outcome = :gave_up }
      continue
    }

    for line in report.breaths(music.choir, plan).lines() { Console.print(line) }
  }

  outcome
}

fn complain(message: Str) { Log.line("breaths: {system.unquoted_line(message)}") }

fn run(options: Options) -> Outcome {
  music = read_piece(options.file) catch e {
    complain("{e}")
    return :bad_input
  }

  print_plans(music, options.effort)
}

fn main() -> u8 {
  options = cli.read<Options>("breaths") catch e { return cli.report(e) }
  run(options).exit_code
}
