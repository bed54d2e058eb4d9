// These tests run the real main on a simulated machine. They cover its input, output and exit
// codes, and those in command/ use the same helpers for one subject each.
import random
import server/scenarios { CommandResult, run_command, start_command, write_file }
import ./director
import ./model

pub const ann_and_bea = """
  part alto: at least 1
  singer Ann: alto, lasts 8, breathes 1
  singer Bea: alto, lasts 10, breathes 1
  row: Ann, Bea

  """

const short_amen = "Amen (2 beats)\n  Ann  alto  no breath\n  Bea  alto  no breath\n"

const impossible = "phrase Gloria: 10.5\nprotect: 0.5 to 10\n"

// Runs a scene on a machine that has the command, and a short file named "in".
pub fn with_tool(scene: fn()) {
  scenarios.run(main, autostart: false, files: [("in", "{ann_and_bea}phrase Amen: 2")], scene)
}

// Gives the command a file on standard input, and expects just this answer.
pub fn expect_run(input: Str, exit_code: u8, stdout: Str, stderr: Str = "", options: Str = "") {
  with_tool(() => {
    expect run_command("{options} -", input: input) == CommandResult { exit_code, stdout, stderr }
  })
}

test "a file is read by name or from standard input" with scenarios {
  with_tool(() => {
    expect run_command("in") == CommandResult { stdout: "Phrase 1, {short_amen}" }
    expect run_command("-", input: "{ann_and_bea}phrase Amen: 2") == run_command("in")
  })
}

test "a file from Windows, with accents and quarter beats, is planned" with scenarios {
  lines = """
    part alto: at least 1
    singer Ann Lee: alto, lasts 2.25, breathes 0.75
    singer Zoë: alto, lasts 3.25, breathes 0.25
    row: Ann Lee, Zoë
    phrase Psalm 23:4: 5.25
      protect: 0 to 3.25

    """

  output = """
    Phrase 1, Psalm 23:4 (5.25 beats)
      Ann Lee  alto  2.25 to 3
      Zoë      alto  3.25 to 3.5

    """

  with_tool(() => {
    write_file("psalm.txt", "\u{feff}" + lines.replace("\n", "\r\n"))
    expect run_command("psalm.txt") == CommandResult { stdout: output }
  })
}

test "each singer's breaths are printed" with scenarios {
  // Ann has to breathe in the window, which leaves Bea just the beat after it.
  expect_run(
    "{ann_and_bea}phrase Kyrie: 17\nprotect: 0 to 10",
    0,
    "Phrase 1, Kyrie (17 beats)\n  Ann  alto  8 to 9\n  Bea  alto  10 to 11\n",
  )
}

test "each printed plan keeps the rules that the director meant, or there is none" (seed: u64)
    with scenarios {
  var rng = random.new(seed)
  music = director.small_piece(edit rng)
  input = director.write(music, edit rng)
  with_tool(() => {
    printed = run_command("-", input: input)
    blocks = printed.stdout.split_text("\n\n").list()
    expect blocks.size == music.phrases.size
    for index, phrase in music.phrases {
      lines = blocks[index].lines()
      expect lines[0] == "Phrase {index + 1}, Amen ({F64(phrase.length) / 4.0} beats)"
      has_plan = model.has_plan(music.choir, phrase)
      expect printed.stderr.contains("Phrase {index + 1}, Amen: impossible") == not has_plan
      if has_plan {
        expect model.accepts(
          music.choir,
          phrase,
          director.read_plan(music.choir, phrase, lines[1..]),
        )
      } else {
        expect lines[1..] == ["  no plan"]
      }
    }

    expect printed.exit_code == if printed.stderr.is_empty() { 0 } else { 1 }
  })
}

test "an impossible phrase is named, and the others are still planned" with scenarios {
  with_tool(() => {
    expect run_command("-", input: "{ann_and_bea}{impossible}phrase Amen: 2") == CommandResult {
      exit_code: 1,
      stdout: "Phrase 1, Gloria (10.5 beats)\n  no plan\n\nPhrase 2, {short_amen}",
      stderr: "breaths: Phrase 1, Gloria: impossible: "
        + "there is no way to fit in the breaths of Ann and Bea\n",
    }
  })
}

test "giving up has its own message and exit code" with scenarios {
  endless = "phrase Drone: 1000000000\n"
  with_tool(() => {
    expect run_command("--effort 1 -", input: ann_and_bea + endless) == CommandResult {
      exit_code: 3,
      stdout: "Phrase 1, Drone (1000000000 beats)\n  no plan\n",
      stderr: "breaths: Phrase 1, Drone: the search gave up, so there may still be a plan\n",
    }

    for phrases in [endless + impossible, impossible + endless] {
      expect run_command("--effort 1 -", input: ann_and_bea + phrases).exit_code == 1
    }
  })
}

test "the phrases after one that gave up are still planned" with scenarios {
  expect_run(
    "{ann_and_bea}phrase Drone: 1000000000\nphrase Amen: 8\n",
    3,
    "Phrase 1, Drone (1000000000 beats)\n  no plan\n\n"
      + "Phrase 2, Amen (8 beats)\n  Ann  alto  no breath\n  Bea  alto  no breath\n",
    "breaths: Phrase 1, Drone: the search gave up, so there may still be a plan\n",
    options: "--effort 1",
  )
}

test "a phrase that's impossible and one that gave up are both reported" with scenarios {
  expect_run(
    "{ann_and_bea}phrase Chord: 12\n  protect: 0 to 12\nphrase Drone: 1000000000\n",
    1,
    "Phrase 1, Chord (12 beats)\n  no plan\n\nPhrase 2, Drone (1000000000 beats)\n  no plan\n",
    "breaths: Phrase 1, Chord: impossible: "
      + "Ann and Bea stand together, and neither can last the window from 0 to 12\n"
      + "breaths: Phrase 2, Drone: the search gave up, so there may still be a plan\n",
    options: "--effort 1",
  )
}

test "a name can't send control characters to the terminal" with scenarios {
  input = "part a\u{1b}: at least 1\nsinger b\u{1b}: a\u{1b}, lasts 1, breathes 1\n"
    + "phrase c\u{1b}: 1\nphrase d\u{1b}: 2"
  with_tool(() => {
    printed = run_command("-", input: input)
    expect printed.exit_code == 1 and not (printed.stdout + printed.stderr).has(0x1b)
  })
}

test "a reader that goes away ends the tool with 141" with scenarios {
  with_tool(() => {
    process = start_command("in")
    process.close_output()
    expect process.wait_for_exit(1m) == 141
  })
}
