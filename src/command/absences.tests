// What the command prints when singers are absent.
import random
import server/scenarios { run_command }
import ../director
import ../main { expect_run, with_tool }

const three_altos = """
  part alto: at least 1
  singer Ann: alto, lasts 8, breathes 1
  singer Bea: alto, lasts 10, breathes 1
  singer Cleo: alto, lasts 9, breathes 1
  row: Ann, Bea, Cleo

  """

const four_altos = """
  part alto: at least 2
  singer Ann: alto, lasts 8, breathes 1
  singer Bea: alto, lasts 10, breathes 1
  singer Cleo: alto, lasts 9, breathes 1
  singer Dot: alto, lasts 12, breathes 1
  row: Ann, Bea, Cleo, Dot

  """

const altos_and_basses = """
  part alto: at least 2
  part bass: at least 1
  singer Ann: alto, lasts 8, breathes 1
  singer Bea: alto, lasts 10, breathes 1
  singer Cleo: alto, lasts 9, breathes 1
  singer Dot: alto, lasts 12, breathes 1
  singer Gus: bass, lasts 10, breathes 1
  singer Hal: bass, lasts 12, breathes 1.5
  singer Ivor: bass, lasts 11, breathes 1
  row: Ann, Bea, Cleo, Dot
  row: Gus, Hal, Ivor

  """

const altos_for_a_ring = """
  part alto: at least 1
  singer Ann: alto, lasts 20, breathes 1
  singer Bea: alto, lasts 8, breathes 1
  singer Cleo: alto, lasts 20, breathes 1
  singer Dot: alto, lasts 8, breathes 1

  """

const altos_for_two_rows = """
  part alto: at least 1
  singer Ann: alto, lasts 8, breathes 1
  singer Bea: alto, lasts 20, breathes 1
  singer Cleo: alto, lasts 8, breathes 1
  singer Dot: alto, lasts 20, breathes 1

  """

const bea_and_dot_clash = "breaths: Phrase 1, Chord: impossible: "
  + "Dot and Bea stand together, and neither can last the window from 0 to 12\n"

// Naming those who are absent.

test "several may be absent, and be named twice or in any case" with scenarios {
  input = "{altos_and_basses}phrase Kyrie: 24\nprotect: 18 to 24\nphrase Amen: 11\nprotect: 8 to 11"
  output = """
    Phrase 1, Kyrie (24 beats)
      Ann   alto  8 to 9, 16 to 17
      Bea   alto  10 to 11, 15 to 16
      Cleo  alto  absent
      Dot   alto  12 to 13
      Gus   bass  absent
      Hal   bass  12 to 13.5
      Ivor  bass  11 to 12, 16 to 17

    Phrase 2, Amen (11 beats)
      Ann   alto  6 to 7
      Bea   alto  5 to 6
      Cleo  alto  absent
      Dot   alto  no breath
      Gus   bass  absent
      Hal   bass  no breath
      Ivor  bass  no breath

    """

  expect_run(input, 0, output, options: "--absent cleo --absent GUS --absent Cleo")
}

test "an absent name that isn't a singer's is a mistake" with scenarios {
  (options, unknown) = each(
    ("--absent Bea --absent Zoe", `"Zoe"`),
    ("--absent Bea --absent alto", `"alto"`),
    ("--absent Zoe --absent Al --absent zoe", `"Zoe" or "Al"`),
  )
  expect_run(
    "{four_altos}phrase Amen: 16",
    2,
    "",
    "breaths: there is no singer named {unknown}\n",
    options: options,
  )
}

test "an absent name can't send control characters to the terminal" with scenarios {
  with_tool(() => {
    printed = run_command("--absent Zoe\u{1b} in")
    expect printed.exit_code == 2
      and printed.stderr.contains("Zoe")
      and not printed.stderr.has(0x1b)
  })
}

// Breaths that are kept.

test "an absent singer keeps their place, and the others keep their breaths" with scenarios {
  input = "{four_altos}phrase Amen: 16"
  output = """
    Phrase 1, Amen (16 beats)
      Ann   alto  8 to 9
      Bea   alto  absent
      Cleo  alto  9 to 10
      Dot   alto  7 to 8

    """

  expect_run(input, 0, output, options: "--absent Bea")
}

test "the singer at the end of a row may be absent" with scenarios {
  input = "{three_altos}phrase Amen: 16\nprotect: 6 to 10"
  output = """
    Phrase 1, Amen (16 beats)
      Ann   alto  8 to 9
      Bea   alto  10 to 11
      Cleo  alto  absent

    """

  expect_run(input, 0, output, options: "--absent Cleo")
}

test "an absent singer is shown as absent even where their part rests" with scenarios {
  input = "{altos_and_basses}phrase Fugue: 16\nrest bass: 0 to 4\nhold: 13 to 16\nphrase Duo: 8\nrest bass: 0 to 8"
  output = """
    Phrase 1, Fugue (16 beats)
      Ann   alto  8 to 9
      Bea   alto  10 to 11
      Cleo  alto  9 to 10
      Dot   alto  7 to 8
      Gus   bass  10 to 11
      Hal   bass  absent
      Ivor  bass  9 to 10

    Phrase 2, Duo (8 beats)
      Ann   alto  no breath
      Bea   alto  no breath
      Cleo  alto  no breath
      Dot   alto  no breath
      Gus   bass  rests
      Hal   bass  absent
      Ivor  bass  rests

    """

  expect_run(input, 0, output, options: "--absent Hal")
}

test "a gap doesn't close from one row to another" with scenarios {
  input =
    "{altos_for_two_rows}row: Ann, Bea\nrow: Bea, Cleo, Dot\nphrase Amen: 17\nprotect: 0 to 17"
  output = """
    Phrase 1, Amen (17 beats)
      Ann   alto  8 to 9
      Bea   alto  absent
      Cleo  alto  8 to 9
      Dot   alto  no breath

    """

  expect_run(input, 0, output, options: "--absent Bea")
}

// Phrases that have no plan for those who are there.

test "a phrase that's impossible without the absent singer is named, and the rest are kept"
    with scenarios {
  input = "{three_altos}phrase Chord: 9\nhold: 0.5 to 9\nphrase Amen: 12"
  output = """
    Phrase 1, Chord (9 beats)
      no plan

    Phrase 2, Amen (12 beats)
      Ann   alto  7 to 8
      Bea   alto  absent
      Cleo  alto  5 to 6

    """

  expect_run(
    input,
    1,
    output,
    "breaths: Phrase 1, Chord: impossible: there is no way to fit in the breaths of Ann\n",
    options: "--absent Bea",
  )
}

test "a search for those who are there may give up too" with scenarios {
  expect_run(
    "{three_altos}phrase Drone: 1000000000",
    3,
    "Phrase 1, Drone (1000000000 beats)\n  no plan\n",
    "breaths: Phrase 1, Drone: the search gave up, so there may still be a plan\n",
    options: "--absent Bea --effort 1",
  )
}

test "a gap closes in the second of an absent singer's rows too" with scenarios {
  expect_run(
    "{altos_for_two_rows}row: Dot, Bea\nrow: Ann, Bea, Cleo\nphrase Amen: 17\nprotect: 0 to 17",
    1,
    "Phrase 1, Amen (17 beats)\n  no plan\n",
    "breaths: Phrase 1, Amen: impossible: "
      + "Ann and Cleo stand together, and neither can last the window from 0 to 17\n",
    options: "--absent Bea",
  )
}

test "a ring closes up over absent singers where it joins" with scenarios {
  input = "{altos_for_a_ring}singer Eve: alto, lasts 20, breathes 1\n"
    + "row: Ann, Bea, Cleo, Dot, Eve, Ann\nphrase Chord: 12\nprotect: 0 to 12"
  expect_run(
    input,
    1,
    "Phrase 1, Chord (12 beats)\n  no plan\n",
    bea_and_dot_clash,
    options: "--absent Ann --absent Eve",
  )
}

// Phrases that are planned afresh.

test "only the phrase where two who close a gap would clash is planned afresh" with scenarios {
  // With Bea there, Cleo's breath in the Kyrie is 9 to 10, in the same window as Ann's.
  input = "{three_altos}phrase Kyrie: 14\nprotect: 5 to 10\nphrase Amen: 12"
  output = """
    Phrase 1, Kyrie (14 beats), planned afresh
      Ann   alto  8 to 9
      Bea   alto  absent
      Cleo  alto  4 to 5

    Phrase 2, Amen (12 beats)
      Ann   alto  7 to 8
      Bea   alto  absent
      Cleo  alto  5 to 6

    """

  expect_run(input, 0, output, options: "--absent Bea")
}

test "only a phrase that gets new breaths is headed as planned afresh" with scenarios {
  input = "{altos_for_a_ring}row: Ann, Bea, Cleo, Dot, Ann\n"
    + "phrase Chord: 12\nprotect: 0 to 12\nphrase Amen: 16\nprotect: 6 to 10\nphrase Kyrie: 12"
  output = """
    Phrase 1, Chord (12 beats)
      no plan

    Phrase 2, Amen (16 beats), planned afresh
      Ann   alto  absent
      Bea   alto  5 to 6, 11 to 12
      Cleo  alto  no breath
      Dot   alto  8 to 9

    Phrase 3, Kyrie (12 beats)
      Ann   alto  absent
      Bea   alto  7 to 8
      Cleo  alto  no breath
      Dot   alto  6 to 7

    """

  expect_run(input, 1, output, bea_and_dot_clash, options: "--absent Ann")
}

test "a phrase that had no plan with everyone there is headed as planned afresh" with scenarios {
  input = """
    part alto: at least 1
    singer Ann: alto, lasts 8, breathes 1
    singer Bea: alto, lasts 8, breathes 1
    singer Cleo: alto, lasts 20, breathes 1
    row: Ann, Bea, Cleo
    phrase Chord: 12
      protect: 0 to 12
    phrase Kyrie: 12
    """

  output = """
    Phrase 1, Chord (12 beats), planned afresh
      Ann   alto  absent
      Bea   alto  7 to 8
      Cleo  alto  no breath

    Phrase 2, Kyrie (12 beats)
      Ann   alto  absent
      Bea   alto  6 to 7
      Cleo  alto  no breath

    """

  expect_run(input, 0, output, options: "--absent Ann")
}

test "a plan is headed as planned afresh exactly when its breaths aren't the usual ones" (seed: u64)
    with scenarios {
  var rng = random.new(seed)
  music = director.small_piece(edit rng)
  input = director.write(music, edit rng)
  names = List.filled_by(rng.between(1, 2), _ => "singer {rng.below(music.choir.singers.size)}")
  options = names.map(name => "--absent '{name}'").join(" ")
  with_tool(() => {
    usual = run_command("-", input: input).stdout
    tonight = run_command("{options} -", input: input).stdout
    blocks = tonight.split_text("\n\n").list()
    expect blocks.size == music.phrases.size
    for index, block in usual.split_text("\n\n").list() {
      before = block.lines()
      after = blocks[index].lines()
      has_moved = after[1] != "  no plan"
        and (before[1] == "  no plan"
          or after[1..].any(line => not line.ends_with("absent") and not before.has(line)))
      expect after[0] == before[0] + if has_moved { ", planned afresh" } else { "" }
    }
  })
}
