// breaths [--effort N] FILE
//
// Reads a director's file, and prints each singer's breaths, phrase by phrase.
import cli
import error
import io
import printf
import system
import ./beats
import ./music { Choir, Phrase }
import ./piece { Piece }
import ./planner
import ./report
import ./rules { is_impossible, keeps_the_rules }

const steps_per_effort = 1_000_000

// The upper limit keeps the number of steps in range.
type Effort = Int where 1 <= it <= 1_000_000_000

// Plans when each singer in a choir breathes.
data Options {
  file: cli.FileOrDash,  // the director's file, or - for standard input
  // millions of steps to spend on a phrase
  effort: Effort = planner.default_steps / steps_per_effort,
}

Options is cli.Cli { file as "FILE", effort as "--effort N" }

table Outcome | exit_code: u8 {
  planned     | 0
  impossible  | 1
  bad_input   | 2
  gave_up     | 3
}

fn read_piece(file: cli.FileOrDash) -> Piece {
  reader = io.reader_or_stdin(file.path())
  text = reader.read_all().into_text() else fail error.other("the file isn't UTF-8")
  music = piece.parse(text)
  if music.phrases.is_empty() { fail error.other("the file has no phrases") }
  music
}

// A phrase with no plan doesn't stop the others, so that one run shows all that needs changing.
fn print_plans(music: Piece, effort: Effort) -> Outcome {
  // Each phrase is printed once, in order, under its own number, and for the file's choir.
  claim before print_phrase(index, choir, phrase, _) {
    index == print_phrase.calls.size and music.phrases.get(index) == phrase and choir == music.choir
  }

  claim print_phrase.calls.size == music.phrases.size
  claim result is not :bad_input
  claim (result is :planned) == every print_phrase(_, _, _, _) returned each { each is :planned }
  claim (result is :impossible) == (print_phrase returned :impossible)
  claim if result is :impossible {
    any phrase in music.phrases { is_impossible(music.choir, phrase) }
  }

  var outcome = Outcome.planned
  for index, phrase in music.phrases {
    if index > 0 { Console.print("") }
    printed = print_phrase(index, music.choir, phrase, effort)
    if outcome is :planned or printed is :impossible { outcome = printed }
  }

  outcome
}

fn title(index: Int, phrase: Phrase) -> Text {
  "Phrase {index + 1}, {printf.replace_control_chars(phrase.name)}"
}

fn heading(index: Int, phrase: Phrase) -> Text {
  "{title(index, phrase)} ({beats.format(phrase.length)} beats)"
}

fn print_phrase(index: Int, choir: Choir, phrase: Phrase, effort: Effort) -> Outcome {
  claim if result is :impossible { is_impossible(choir, phrase) }
  claim if result is :planned {
    any planner.plan(_, _, _) returned plan {
      keeps_the_rules(choir, phrase, plan)
        and io.printed()
          == "{heading(index, phrase)}\n" + as_lines(report.breaths(choir, phrase, plan))
    }
  } else {
    io.printed() == "{heading(index, phrase)}\n  no plan\n"
  }

  Console.print(heading(index, phrase))
  plan = planner.plan(choir, phrase, effort * steps_per_effort) catch failure {
    Console.print("  no plan")
    complain("{title(index, phrase)}: {failure.cause}")
    return if failure.cause is :impossible(_) { :impossible } else { :gave_up }
  }

  print_lines(report.breaths(choir, phrase, plan))
  :planned
}

spec fn as_lines(text: Str) -> [u8] { text.lines().flat_map(line => "{line}\n".bytes) }

fn print_lines(text: Str) {
  claim io.printed() == as_lines(text)

  for line in text.lines() { Console.print(line) }
}

fn complain(message: Str) { Log.line("breaths: {system.unquoted_line(message)}") }

fn run(options: Options) -> Outcome {
  // The piece that's planned is the one that was read, and a mistake in it prints nothing.
  claim before print_plans(music, _) { last piece.parse(_) returned read and read == music }
  claim before piece.parse(text) {
    last io.Reader.read_all(_) returned contents and contents == text.bytes
  }

  claim if result is :bad_input {
    Console.print never called
  } else {
    last print_plans(_, _) returned outcome and outcome == result
  }

  music = read_piece(options.file) catch e {
    complain("{e}")
    return :bad_input
  }

  print_plans(music, options.effort)
}

fn main() -> u8 {
  claim never uses Stdout except [print_plans, cli.read, cli.report]
  claim if result == 0 { cli.report called or print_plans returned :planned }
  claim if result == 1 {
    any piece.parse(_) returned music {
      any phrase in music.phrases { is_impossible(music.choir, phrase) }
    }
  }

  options = cli.read<Options>("breaths") catch e { return cli.report(e) }
  run(options).exit_code
}
