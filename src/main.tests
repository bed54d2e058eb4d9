// These tests run the real main on a simulated machine.
import random
import server/scenarios { CommandResult, run_command, start_command, write_file }
import ./director
import ./model

const ann_and_bea = """
  part alto: at least 1
  singer Ann: alto, lasts 8, breathes 1
  singer Bea: alto, lasts 10, breathes 1
  row: Ann, Bea

  """

fn expect_run(input: Str, exit_code: u8, stdout: Str, stderr: Str = "", options: Str = "") {
  with_tool(() => {
    expect run_command("{options} -", input: input) == CommandResult { exit_code, stdout, stderr }
  })
}

fn with_tool(scene: fn()) {
  scenarios.run(main, autostart: false, files: [("in", "{ann_and_bea}phrase Amen: 2")], scene)
}

const short_amen = "Amen (2 beats)\n  Ann  alto  no breath\n  Bea  alto  no breath\n"

test "a file is read by name or from standard input" with scenarios {
  with_tool(() => {
    expect run_command("in") == CommandResult { stdout: "Phrase 1, {short_amen}" }
    expect run_command("-", input: "{ann_and_bea}phrase Amen: 2") == run_command("in")
  })
}

test "each singer's breaths are printed" with scenarios {
  // Ann has to breathe in the window, which leaves Bea just the beat after it.
  expect_run(
    "{ann_and_bea}phrase Kyrie: 17\nprotect: 0 to 10",
    0,
    "Phrase 1, Kyrie (17 beats)\n  Ann  alto  8 to 9\n  Bea  alto  10 to 11\n",
  )
}

test "each printed plan keeps the rules that the director meant, or there is none" (seed: u64)
    with scenarios {
  var rng = random.new(seed)
  music = director.small_piece(edit rng)
  input = director.write(music, edit rng)
  with_tool(() => {
    printed = run_command("-", input: input)
    blocks = printed.stdout.split_text("\n\n").list()
    expect blocks.size == music.phrases.size
    for index, phrase in music.phrases {
      lines = blocks[index].lines()
      expect lines[0] == "Phrase {index + 1}, Amen ({F64(phrase.length) / 4.0} beats)"
      has_plan = model.has_plan(music.choir, phrase)
      expect printed.stderr.contains("Phrase {index + 1}, Amen: impossible") == not has_plan
      if has_plan {
        expect model.accepts(
          music.choir,
          phrase,
          director.read_plan(music.choir, phrase, lines[1..]),
        )
      } else {
        expect lines[1..] == ["  no plan"]
      }
    }

    expect printed.exit_code == if printed.stderr.is_empty() { 0 } else { 1 }
  })
}

const impossible = "phrase Gloria: 10.5\nprotect: 0.5 to 10\n"

test "an impossible phrase is named, and the others are still planned" with scenarios {
  with_tool(() => {
    expect run_command("-", input: "{ann_and_bea}{impossible}phrase Amen: 2") == CommandResult {
      exit_code: 1,
      stdout: "Phrase 1, Gloria (10.5 beats)\n  no plan\n\nPhrase 2, {short_amen}",
      stderr: "breaths: Phrase 1, Gloria: impossible: "
        + "there is no way to fit in the breaths of Ann and Bea\n",
    }
  })
}

test "giving up has its own message and exit code" with scenarios {
  endless = "phrase Drone: 1000000000\n"
  with_tool(() => {
    expect run_command("--effort 1 -", input: ann_and_bea + endless) == CommandResult {
      exit_code: 3,
      stdout: "Phrase 1, Drone (1000000000 beats)\n  no plan\n",
      stderr: "breaths: Phrase 1, Drone: the search gave up, so there may still be a plan\n",
    }

    for phrases in [endless + impossible, impossible + endless] {
      expect run_command("--effort 1 -", input: ann_and_bea + phrases).exit_code == 1
    }
  })
}

test "bad input prints no plans" with scenarios {
  with_tool(() => {
    expect run_command("x")
      == CommandResult { exit_code: 2, stderr: "breaths: \"x\": no such file or folder\n" }
    expect run_command("-", input: "{ann_and_bea}phrase Amen: 2\noops")
      == CommandResult { exit_code: 2, stderr: "breaths: line 6: expected a colon\n" }
    expect run_command("-", input: ann_and_bea)
      == CommandResult { exit_code: 2, stderr: "breaths: the file has no phrases\n" }
    write_file("latin1", [0xeb])
    expect run_command("latin1")
      == CommandResult { exit_code: 2, stderr: "breaths: the file isn't UTF-8\n" }
    expect run_command("--effort 0 in").exit_code == 2
  })
}

test "a name can't send control characters to the terminal" with scenarios {
  input = "part a\u{1b}: at least 1\nsinger b\u{1b}: a\u{1b}, lasts 1, breathes 1\n"
    + "phrase c\u{1b}: 1\nphrase d\u{1b}: 2"
  with_tool(() => {
    printed = run_command("-", input: input)
    expect printed.exit_code == 1 and not (printed.stdout + printed.stderr).has(0x1b)
  })
}

test "a reader that goes away ends the tool with 141" with scenarios {
  with_tool(() => {
    process = start_command("in")
    process.close_output()
    expect process.wait_for_exit(1m) == 141
  })
}

test "parts that enter late or end early need no breath, and one that never sings rests"
    with scenarios {
  input = """
    part alto: at least 1
    part tenor: at least 2
    part bass: at least 1
    singer Ann: alto, lasts 8, breathes 1
    singer Tom: tenor, lasts 4, breathes 1
    singer Gus: bass, lasts 8, breathes 1
    phrase Fugue: 12
      rest tenor, bass: 0 to 4
      rest alto, tenor: 8 to 12
      rest tenor: 3 to 9
    """

  output = """
    Phrase 1, Fugue (12 beats)
      Ann  alto   no breath
      Tom  tenor  rests
      Gus  bass   no breath

    """

  expect_run(input, 0, output)
}

test "rests that touch are one rest, even in a window and a hold" with scenarios {
  input = """
    part alto: at least 2
    singer Ann: alto, lasts 8, breathes 1
    singer Bea: alto, lasts 10, breathes 1
    row: Ann, Bea
    phrase Amen: 17
      protect: 6 to 12
      rest: 8.5 to 9
      rest alto: 8 to 8.5
      hold: 7 to 10
    """

  output = """
    Phrase 1, Amen (17 beats)
      Ann  alto  no breath
      Bea  alto  no breath

    """

  expect_run(input, 0, output)
}

test "a breath may stretch a short rest, but not in a window beside a neighbor's" with scenarios {
  input = """
    part alto: at least 2
    singer Ann: alto, lasts 8.5, breathes 1
    singer Bea: alto, lasts 8, breathes 1
    singer Cleo: alto, lasts 8.5, breathes 0.5
    row: Ann, Bea
    row: Bea, Cleo
    phrase Kyrie: 17
      rest alto: 8 to 8.5
      hold alto: 0 to 7.5
      hold alto: 9 to 17
    phrase Christe: 17
      protect: 8 to 8.5
      rest alto: 8 to 8.5
      hold alto: 0 to 7.5
      hold alto: 9 to 17
    """

  output = """
    Phrase 1, Kyrie (17 beats)
      Ann   alto  7.5 to 8.5
      Bea   alto  8 to 9
      Cleo  alto  no breath

    Phrase 2, Christe (17 beats)
      no plan

    """

  expect_run(
    input,
    1,
    output,
    "breaths: Phrase 2, Christe: impossible: there is no way to fit in the breaths of Ann and Bea\n",
  )
}

test "a short rest gives no air, except at the phrase's ends" with scenarios {
  input = """
    part alto: at least 1
    singer Ann: alto, lasts 8, breathes 1
    phrase Inside: 8.5
      rest alto: 4 to 4.5
    phrase Ends: 8.5
      rest alto: 0 to 0.25
      rest alto: 8.25 to 8.5
    """

  output = """
    Phrase 1, Inside (8.5 beats)
      no plan

    Phrase 2, Ends (8.5 beats)
      Ann  alto  no breath

    """

  expect_run(
    input,
    1,
    output,
    "breaths: Phrase 1, Inside: impossible: "
      + "the alto part has too few spare voices for the breaths it needs by beat 8.5\n",
  )
}

test "a breath may end as a hold starts, or start as it ends" with scenarios {
  input = """
    part alto: at least 1
    part bass: at least 0
    singer Ann: alto, lasts 8, breathes 1
    singer Bea: alto, lasts 10, breathes 1
    singer Gus: bass, lasts 7.5, breathes 1
    row: Ann, Bea
    row: Gus
    phrase Amen: 16
      protect: 6 to 10
      hold alto: 0 to 8
      hold bass: 0 to 7.5
      hold: 11 to 16
    """

  output = """
    Phrase 1, Amen (16 beats)
      Ann  alto  8 to 9
      Bea  alto  10 to 11
      Gus  bass  7.5 to 8.5

    """

  expect_run(input, 0, output)
  expect_run(input.replace("row: Gus\n", ""), 2, "", in_no_row(5, "Gus"))
}

test "a hold can leave no plan, and a breath may run into a long rest" with scenarios {
  input = ann_and_bea + """
    phrase Chord: 9
      hold: 0.5 to 9
    phrase Sanctus: 20
      hold: 0 to 8
      rest alto: 8.5 to 12
    """

  output = """
    Phrase 1, Chord (9 beats)
      no plan

    Phrase 2, Sanctus (20 beats)
      Ann  alto  8 to 9
      Bea  alto  no breath

    """

  expect_run(
    input,
    1,
    output,
    "breaths: Phrase 1, Chord: impossible: there is no way to fit in the breaths of Ann\n",
  )
}

test "a mistake in a rest or a hold is reported with its line" with scenarios {
  amen = "{ann_and_bea}phrase Amen: 16\n"
  (line, problem) = each(
    ("rest alto, Ann: 0 to 4", `no part named "Ann" is listed above`),
    ("hold alto: 12 to 16.25", "the phrase ends at 16, before this does"),
  )
  expect_run("{amen}  {line}\n", 2, "", "breaths: line 6: {problem}\n")
}

test "a hold inside a rest doesn't make a small part impossible" with scenarios {
  input = "part bass: at least 2\nsinger Gus: bass, lasts 1, breathes 1\n"
    + "phrase Tacet: 4\nrest: 0 to 4\nhold: 1 to 2"
  expect_run(input, 0, "Phrase 1, Tacet (4 beats)\n  Gus  bass  rests\n")
}

test "a rest for every part covers one that's listed later, and is too small" with scenarios {
  input =
    "phrase Tacet: 4\nrest: 0 to 4\npart bass: at least 2\nsinger Gus: bass, lasts 1, breathes 8"
  expect_run(input, 0, "Phrase 1, Tacet (4 beats)\n  Gus  bass  rests\n")
}

const four_altos = """
  part alto: at least 2
  singer Ann: alto, lasts 8, breathes 1
  singer Bea: alto, lasts 10, breathes 1
  singer Cleo: alto, lasts 9, breathes 1
  singer Dot: alto, lasts 12, breathes 1
  row: Ann, Bea, Cleo, Dot

  """

const three_altos = """
  part alto: at least 1
  singer Ann: alto, lasts 8, breathes 1
  singer Bea: alto, lasts 10, breathes 1
  singer Cleo: alto, lasts 9, breathes 1
  row: Ann, Bea, Cleo

  """

const altos_and_basses = """
  part alto: at least 2
  part bass: at least 1
  singer Ann: alto, lasts 8, breathes 1
  singer Bea: alto, lasts 10, breathes 1
  singer Cleo: alto, lasts 9, breathes 1
  singer Dot: alto, lasts 12, breathes 1
  singer Gus: bass, lasts 10, breathes 1
  singer Hal: bass, lasts 12, breathes 1.5
  singer Ivor: bass, lasts 11, breathes 1
  row: Ann, Bea, Cleo, Dot
  row: Gus, Hal, Ivor

  """

test "an absent singer keeps their place, and the others keep their breaths" with scenarios {
  input = "{four_altos}phrase Amen: 16"
  output = """
    Phrase 1, Amen (16 beats)
      Ann   alto  8 to 9
      Bea   alto  absent
      Cleo  alto  9 to 10
      Dot   alto  7 to 8

    """

  expect_run(input, 0, output, options: "--absent Bea")
}

test "the singer at the end of a row may be absent" with scenarios {
  input = "{three_altos}phrase Amen: 16\nprotect: 6 to 10"
  output = """
    Phrase 1, Amen (16 beats)
      Ann   alto  8 to 9
      Bea   alto  10 to 11
      Cleo  alto  absent

    """

  expect_run(input, 0, output, options: "--absent Cleo")
}

test "several may be absent, and be named twice or in any case" with scenarios {
  input = "{altos_and_basses}phrase Kyrie: 24\nprotect: 18 to 24\nphrase Amen: 11\nprotect: 8 to 11"
  output = """
    Phrase 1, Kyrie (24 beats)
      Ann   alto  8 to 9, 16 to 17
      Bea   alto  10 to 11, 15 to 16
      Cleo  alto  absent
      Dot   alto  12 to 13
      Gus   bass  absent
      Hal   bass  12 to 13.5
      Ivor  bass  11 to 12, 16 to 17

    Phrase 2, Amen (11 beats)
      Ann   alto  6 to 7
      Bea   alto  5 to 6
      Cleo  alto  absent
      Dot   alto  no breath
      Gus   bass  absent
      Hal   bass  no breath
      Ivor  bass  no breath

    """

  expect_run(input, 0, output, options: "--absent cleo --absent GUS --absent Cleo")
}

test "an absent singer is shown as absent even where their part rests" with scenarios {
  input = "{altos_and_basses}phrase Fugue: 16\nrest bass: 0 to 4\nhold: 13 to 16\nphrase Duo: 8\nrest bass: 0 to 8"
  output = """
    Phrase 1, Fugue (16 beats)
      Ann   alto  8 to 9
      Bea   alto  10 to 11
      Cleo  alto  9 to 10
      Dot   alto  7 to 8
      Gus   bass  10 to 11
      Hal   bass  absent
      Ivor  bass  9 to 10

    Phrase 2, Duo (8 beats)
      Ann   alto  no breath
      Bea   alto  no breath
      Cleo  alto  no breath
      Dot   alto  no breath
      Gus   bass  rests
      Hal   bass  absent
      Ivor  bass  rests

    """

  expect_run(input, 0, output, options: "--absent Hal")
}

test "a phrase that's impossible without the absent singer is named, and the rest are kept"
    with scenarios {
  input = "{three_altos}phrase Chord: 9\nhold: 0.5 to 9\nphrase Amen: 12"
  output = """
    Phrase 1, Chord (9 beats)
      no plan

    Phrase 2, Amen (12 beats)
      Ann   alto  7 to 8
      Bea   alto  absent
      Cleo  alto  5 to 6

    """

  expect_run(
    input,
    1,
    output,
    "breaths: Phrase 1, Chord: impossible: there is no way to fit in the breaths of Ann\n",
    options: "--absent Bea",
  )
}

test "an absent name that isn't a singer's is a mistake" with scenarios {
  (options, unknown) = each(
    ("--absent Bea --absent Zoe", `"Zoe"`),
    ("--absent Bea --absent alto", `"alto"`),
    ("--absent Zoe --absent Al --absent zoe", `"Zoe" or "Al"`),
  )
  expect_run(
    "{four_altos}phrase Amen: 16",
    2,
    "",
    "breaths: there is no singer named {unknown}\n",
    options: options,
  )
}

test "an absent name can't send control characters to the terminal" with scenarios {
  with_tool(() => {
    printed = run_command("--absent Zoe\u{1b} in")
    expect printed.exit_code == 2
      and printed.stderr.contains("Zoe")
      and not printed.stderr.has(0x1b)
  })
}

test "a search for those who are there may give up too" with scenarios {
  expect_run(
    "{three_altos}phrase Drone: 1000000000",
    3,
    "Phrase 1, Drone (1000000000 beats)\n  no plan\n",
    "breaths: Phrase 1, Drone: the search gave up, so there may still be a plan\n",
    options: "--absent Bea --effort 1",
  )
}

test "only the phrase where two who close a gap would clash is planned afresh" with scenarios {
  // With Bea there, Cleo's breath in the Kyrie is 9 to 10, in the same window as Ann's.
  input = "{three_altos}phrase Kyrie: 14\nprotect: 5 to 10\nphrase Amen: 12"
  output = """
    Phrase 1, Kyrie (14 beats), planned afresh
      Ann   alto  8 to 9
      Bea   alto  absent
      Cleo  alto  4 to 5

    Phrase 2, Amen (12 beats)
      Ann   alto  7 to 8
      Bea   alto  absent
      Cleo  alto  5 to 6

    """

  expect_run(input, 0, output, options: "--absent Bea")
}

const altos_for_a_ring = """
  part alto: at least 1
  singer Ann: alto, lasts 20, breathes 1
  singer Bea: alto, lasts 8, breathes 1
  singer Cleo: alto, lasts 20, breathes 1
  singer Dot: alto, lasts 8, breathes 1

  """

const bea_and_dot_clash = "breaths: Phrase 1, Chord: impossible: "
  + "Dot and Bea stand together, and neither can last the window from 0 to 12\n"

test "a ring closes up over absent singers where it joins" with scenarios {
  input = "{altos_for_a_ring}singer Eve: alto, lasts 20, breathes 1\n"
    + "row: Ann, Bea, Cleo, Dot, Eve, Ann\nphrase Chord: 12\nprotect: 0 to 12"
  expect_run(
    input,
    1,
    "Phrase 1, Chord (12 beats)\n  no plan\n",
    bea_and_dot_clash,
    options: "--absent Ann --absent Eve",
  )
}

test "a rest under a phrase that's commented out is a mistake" with scenarios {
  expect_run(
    "{ann_and_bea}phrase Amen: 16\n# phrase Gloria: 12\n  rest: 7 to 9\n",
    2,
    "",
    "breaths: line 7: this line is under a commented-out phrase, "
      + "so comment it out too, or remove the comment\n",
  )
}

test "other comments change nothing, and a phrase's name may have a sharp or a number"
    with scenarios {
  phrases = """
    phrase Mass in F# minor: 16
    # phrase this gently
      protect: 6 to 10
    # phrase Gloria: 12
    #   rest: 7 to 9
    phrase Hymn #12: 16
      protect: 6 to 10
    """

  output = """
    Phrase 1, Mass in F# minor (16 beats)
      Ann  alto  8 to 9
      Bea  alto  10 to 11

    Phrase 2, Hymn #12 (16 beats)
      Ann  alto  8 to 9
      Bea  alto  10 to 11

    """

  expect_run(ann_and_bea + phrases, 0, output)
}

fn in_no_row(line: Int, name: Str) -> Text {
  "breaths: line {line}: {name} is in no row, "
    + "and someone who stands alone needs a row of their own, such as \"row: {name}\"\n"
}

test "a singer who is in no row is a mistake, absent or not" with scenarios {
  input = """
    part alto: at least 1
    singer Ann: alto, lasts 9, breathes 1
    singer Bea: alto, lasts 8, breathes 1
    singer Cleo: alto, lasts 12, breathes 1
    singer Dot: alto, lasts 8, breathes 1
    row: Ann, Cleo, Dot
    phrase Amen: 16
      protect: 6 to 10
    """

  expect_run(input, 2, "", in_no_row(3, "Bea"))
  expect_run(input, 2, "", in_no_row(3, "Bea"), options: "--absent Bea")
}

test "only a phrase that gets new breaths is headed as planned afresh" with scenarios {
  input = "{altos_for_a_ring}row: Ann, Bea, Cleo, Dot, Ann\n"
    + "phrase Chord: 12\nprotect: 0 to 12\nphrase Amen: 16\nprotect: 6 to 10\nphrase Kyrie: 12"
  output = """
    Phrase 1, Chord (12 beats)
      no plan

    Phrase 2, Amen (16 beats), planned afresh
      Ann   alto  absent
      Bea   alto  5 to 6, 11 to 12
      Cleo  alto  no breath
      Dot   alto  8 to 9

    Phrase 3, Kyrie (12 beats)
      Ann   alto  absent
      Bea   alto  7 to 8
      Cleo  alto  no breath
      Dot   alto  6 to 7

    """

  expect_run(input, 1, output, bea_and_dot_clash, options: "--absent Ann")
}

test "a phrase that had no plan with everyone there is headed as planned afresh" with scenarios {
  input = """
    part alto: at least 1
    singer Ann: alto, lasts 8, breathes 1
    singer Bea: alto, lasts 8, breathes 1
    singer Cleo: alto, lasts 20, breathes 1
    row: Ann, Bea, Cleo
    phrase Chord: 12
      protect: 0 to 12
    phrase Kyrie: 12
    """

  output = """
    Phrase 1, Chord (12 beats), planned afresh
      Ann   alto  absent
      Bea   alto  7 to 8
      Cleo  alto  no breath

    Phrase 2, Kyrie (12 beats)
      Ann   alto  absent
      Bea   alto  6 to 7
      Cleo  alto  no breath

    """

  expect_run(input, 0, output, options: "--absent Ann")
}

test "a plan is headed as planned afresh exactly when its breaths aren't the usual ones" (seed: u64)
    with scenarios {
  var rng = random.new(seed)
  music = director.small_piece(edit rng)
  input = director.write(music, edit rng)
  names = List.filled_by(rng.between(1, 2), _ => "singer {rng.below(music.choir.singers.size)}")
  options = names.map(name => "--absent '{name}'").join(" ")
  with_tool(() => {
    usual = run_command("-", input: input).stdout
    tonight = run_command("{options} -", input: input).stdout
    blocks = tonight.split_text("\n\n").list()
    expect blocks.size == music.phrases.size
    for index, block in usual.split_text("\n\n").list() {
      before = block.lines()
      after = blocks[index].lines()
      has_moved = after[1] != "  no plan"
        and (before[1] == "  no plan"
          or after[1..].any(line => not line.ends_with("absent") and not before.has(line)))
      expect after[0] == before[0] + if has_moved { ", planned afresh" } else { "" }
    }
  })
}

test "a remark can't give a phrase the length that its line lacks" with scenarios {
  line = each("phrase Amen 16 # was: 8", "phrase Verse 1:16 #was: 8")
  expect_run(
    "{ann_and_bea}{line}\n",
    2,
    "",
    "breaths: line 5: a word in a phrase's name can't start with #, unless a digit comes next, "
      + "and a comment needs a line of its own\n",
  )
}
