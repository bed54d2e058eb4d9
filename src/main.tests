// These tests run the real main on a simulated machine.
import random
import server/scenarios { CommandResult, run_command, start_command, write_file }
import ./director
import ./model

const duet = """
  part alto: at least 1
  singer Ann: alto, lasts 2, breathes 1
  singer Bea: alto, lasts 3, breathes 1
  row: Ann, Bea

  """

fn with_tool(scene: fn()) {
  scenarios.run(main, autostart: false, files: [("in", "{duet}phrase Amen: 2")], scene)
}

const short_amen = "Amen (2 beats)\n  Ann  alto  no breath\n  Bea  alto  no breath\n"

test "a file is read by name or from standard input" with scenarios {
  with_tool(() => {
    expect run_command("in") == CommandResult { stdout: "Phrase 1, {short_amen}" }
    expect run_command("-", input: "{duet}phrase Amen: 2") == run_command("in")
  })
}

test "each singer's breaths are printed" with scenarios {
  // Ann has to breathe in the window, which leaves Bea just the beat after it.
  with_tool(() => {
    expect run_command("-", input: "{duet}phrase Kyrie: 5\nprotect: 0 to 3") == CommandResult {
      stdout: "Phrase 1, Kyrie (5 beats)\n  Ann  alto  2 to 3\n  Bea  alto  3 to 4\n",
    }
  })
}

test "each printed plan keeps the rules that the director meant, or there is none" (seed: u64)
    with scenarios {
  var rng = random.new(seed)
  music = director.small_piece(edit rng)
  input = director.write(music, edit rng)
  with_tool(() => {
    printed = run_command("-", input: input)
    blocks = printed.stdout.split_text("\n\n").list()
    expect blocks.size == music.phrases.size
    for index, phrase in music.phrases {
      lines = blocks[index].lines()
      expect lines[0] == "Phrase {index + 1}, Amen ({F64(phrase.length) / 4.0} beats)"
      has_plan = model.has_plan(music.choir, phrase)
      expect printed.stderr.contains("Phrase {index + 1}, Amen: impossible") == not has_plan
      if has_plan {
        expect model.accepts(
          music.choir,
          phrase,
          director.read_plan(music.choir, phrase, lines[1..]),
        )
      } else {
        expect lines[1..] == ["  no plan"]
      }
    }

    expect printed.exit_code == if printed.stderr.is_empty() { 0 } else { 1 }
  })
}

const impossible = "phrase Gloria: 3.5\nprotect: 0.5 to 3\n"

test "an impossible phrase is named, and the others are still planned" with scenarios {
  with_tool(() => {
    expect run_command("-", input: "{duet}{impossible}phrase Amen: 2") == CommandResult {
      exit_code: 1,
      stdout: "Phrase 1, Gloria (3.5 beats)\n  no plan\n\nPhrase 2, {short_amen}",
      stderr: "breaths: Phrase 1, Gloria: impossible: "
        + "there is no way to fit in the breaths of Ann and Bea\n",
    }
  })
}

test "giving up has its own message and exit code" with scenarios {
  endless = "phrase Drone: 1000000000\n"
  with_tool(() => {
    expect run_command("--effort 1 -", input: duet + endless) == CommandResult {
      exit_code: 3,
      stdout: "Phrase 1, Drone (1000000000 beats)\n  no plan\n",
      stderr: "breaths: Phrase 1, Drone: the search gave up, so there may still be a plan\n",
    }

    for phrases in [endless + impossible, impossible + endless] {
      expect run_command("--effort 1 -", input: duet + phrases).exit_code == 1
    }
  })
}

test "bad input prints no plans" with scenarios {
  with_tool(() => {
    expect run_command("x")
      == CommandResult { exit_code: 2, stderr: "breaths: \"x\": no such file or folder\n" }
    expect run_command("-", input: "{duet}phrase Amen: 2\noops")
      == CommandResult { exit_code: 2, stderr: "breaths: line 6: expected a colon\n" }
    expect run_command("-", input: duet)
      == CommandResult { exit_code: 2, stderr: "breaths: the file has no phrases\n" }
    write_file("latin1", [0xeb])
    expect run_command("latin1")
      == CommandResult { exit_code: 2, stderr: "breaths: the file isn't UTF-8\n" }
    expect run_command("--effort 0 in").exit_code == 2
  })
}

test "a name can't send control characters to the terminal" with scenarios {
  input = "part a\u{1b}: at least 1\nsinger b\u{1b}: a\u{1b}, lasts 1, breathes 1\n"
    + "phrase c\u{1b}: 1\nphrase d\u{1b}: 2"
  with_tool(() => {
    printed = run_command("-", input: input)
    expect printed.exit_code == 1 and not (printed.stdout + printed.stderr).has(0x1b)
  })
}

test "a reader that goes away ends the tool with 141" with scenarios {
  with_tool(() => {
    process = start_command("in")
    process.close_output()
    expect process.wait_for_exit(1m) == 141
  })
}
