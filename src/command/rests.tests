// What the command prints for phrases with rests and holds.
import server/scenarios
import ../main { ann_and_bea, expect_run }
import ./mistakes { in_no_row }

test "parts that enter late or end early need no breath, and one that never sings rests"
    with scenarios {
  input = """
    part alto: at least 1
    part tenor: at least 2
    part bass: at least 1
    singer Ann: alto, lasts 8, breathes 1
    singer Tom: tenor, lasts 4, breathes 1
    singer Gus: bass, lasts 8, breathes 1
    phrase Fugue: 12
      rest tenor, bass: 0 to 4
      rest alto, tenor: 8 to 12
      rest tenor: 3 to 9
    """

  output = """
    Phrase 1, Fugue (12 beats)
      Ann  alto   no breath
      Tom  tenor  rests
      Gus  bass   no breath

    """

  expect_run(input, 0, output)
}

test "rests that touch are one rest, even in a window and a hold" with scenarios {
  input = """
    part alto: at least 2
    singer Ann: alto, lasts 8, breathes 1
    singer Bea: alto, lasts 10, breathes 1
    row: Ann, Bea
    phrase Amen: 17
      protect: 6 to 12
      rest: 8.5 to 9
      rest alto: 8 to 8.5
      hold: 7 to 10
    """

  output = """
    Phrase 1, Amen (17 beats)
      Ann  alto  no breath
      Bea  alto  no breath

    """

  expect_run(input, 0, output)
}

test "a breath may stretch a short rest, but not in a window beside a neighbor's" with scenarios {
  input = """
    part alto: at least 2
    singer Ann: alto, lasts 8.5, breathes 1
    singer Bea: alto, lasts 8, breathes 1
    singer Cleo: alto, lasts 8.5, breathes 0.5
    row: Ann, Bea
    row: Bea, Cleo
    phrase Kyrie: 17
      rest alto: 8 to 8.5
      hold alto: 0 to 7.5
      hold alto: 9 to 17
    phrase Christe: 17
      protect: 8 to 8.5
      rest alto: 8 to 8.5
      hold alto: 0 to 7.5
      hold alto: 9 to 17
    """

  output = """
    Phrase 1, Kyrie (17 beats)
      Ann   alto  7.5 to 8.5
      Bea   alto  8 to 9
      Cleo  alto  no breath

    Phrase 2, Christe (17 beats)
      no plan

    """

  expect_run(
    input,
    1,
    output,
    "breaths: Phrase 2, Christe: impossible: there is no way to fit in the breaths of Ann and Bea\n",
  )
}

test "a short rest gives no air, except at the phrase's ends" with scenarios {
  input = """
    part alto: at least 1
    singer Ann: alto, lasts 8, breathes 1
    phrase Inside: 8.5
      rest alto: 4 to 4.5
    phrase Ends: 8.5
      rest alto: 0 to 0.25
      rest alto: 8.25 to 8.5
    """

  output = """
    Phrase 1, Inside (8.5 beats)
      no plan

    Phrase 2, Ends (8.5 beats)
      Ann  alto  no breath

    """

  expect_run(
    input,
    1,
    output,
    "breaths: Phrase 1, Inside: impossible: "
      + "the alto part has too few spare voices for the breaths it needs by beat 8.5\n",
  )
}

test "a part that's too small is impossible, except where it rests throughout" with scenarios {
  input = """
    part alto: at least 1
    part bass: at least 2
    singer Ann: alto, lasts 8, breathes 1
    singer Gus: bass, lasts 8, breathes 1
    phrase Kyrie: 4
    phrase Solo: 4
      rest bass: 0 to 4
    """

  output = """
    Phrase 1, Kyrie (4 beats)
      no plan

    Phrase 2, Solo (4 beats)
      Ann  alto  no breath
      Gus  bass  rests

    """

  expect_run(
    input,
    1,
    output,
    "breaths: Phrase 1, Kyrie: impossible: the bass part has fewer singers than its minimum\n",
  )
}

test "a rest for every part covers one that's listed later, and is too small" with scenarios {
  input =
    "phrase Tacet: 4\nrest: 0 to 4\npart bass: at least 2\nsinger Gus: bass, lasts 1, breathes 8"
  expect_run(input, 0, "Phrase 1, Tacet (4 beats)\n  Gus  bass  rests\n")
}

test "a breath may end as a hold starts, or start as it ends" with scenarios {
  input = """
    part alto: at least 1
    part bass: at least 0
    singer Ann: alto, lasts 8, breathes 1
    singer Bea: alto, lasts 10, breathes 1
    singer Gus: bass, lasts 7.5, breathes 1
    row: Ann, Bea
    row: Gus
    phrase Amen: 16
      protect: 6 to 10
      hold alto: 0 to 8
      hold bass: 0 to 7.5
      hold: 11 to 16
    """

  output = """
    Phrase 1, Amen (16 beats)
      Ann  alto  8 to 9
      Bea  alto  10 to 11
      Gus  bass  7.5 to 8.5

    """

  expect_run(input, 0, output)
  expect_run(input.replace("row: Gus\n", ""), 2, "", in_no_row(5, "Gus"))
}

test "a hold can leave no plan, and a breath may run into a long rest" with scenarios {
  input = ann_and_bea + """
    phrase Chord: 9
      hold: 0.5 to 9
    phrase Sanctus: 20
      hold: 0 to 8
      rest alto: 8.5 to 12
    """

  output = """
    Phrase 1, Chord (9 beats)
      no plan

    Phrase 2, Sanctus (20 beats)
      Ann  alto  8 to 9
      Bea  alto  no breath

    """

  expect_run(
    input,
    1,
    output,
    "breaths: Phrase 1, Chord: impossible: there is no way to fit in the breaths of Ann\n",
  )
}

test "a long last chord can leave too few spare voices just before it" with scenarios {
  input = """
    part alto: at least 2
    singer Ann: alto, lasts 8, breathes 1
    singer Bea: alto, lasts 8, breathes 1
    singer Cleo: alto, lasts 8, breathes 1
    phrase Amen: 21
      hold: 14 to 21
    """

  expect_run(
    input,
    1,
    "Phrase 1, Amen (21 beats)\n  no plan\n",
    "breaths: Phrase 1, Amen: impossible: "
      + "the alto part has too few spare voices for the breaths it needs by beat 21\n",
  )
}

test "a hold inside a rest doesn't make a small part impossible" with scenarios {
  input = "part bass: at least 2\nsinger Gus: bass, lasts 1, breathes 1\n"
    + "phrase Tacet: 4\nrest: 0 to 4\nhold: 1 to 2"
  expect_run(input, 0, "Phrase 1, Tacet (4 beats)\n  Gus  bass  rests\n")
}
