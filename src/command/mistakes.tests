// How the command reports a mistake in the file. piece.tests tries many more lines.
import server/scenarios { CommandResult, run_command, write_file }
import ../main { ann_and_bea, expect_run, with_tool }

pub fn in_no_row(line: Int, name: Str) -> Text {
  "breaths: line {line}: {name} is in no row, "
    + "and someone who stands alone needs a row of their own, such as \"row: {name}\"\n"
}

test "bad input prints no plans" with scenarios {
  with_tool(() => {
    expect run_command("x")
      == CommandResult { exit_code: 2, stderr: "breaths: \"x\": no such file or folder\n" }
    expect run_command("-", input: "{ann_and_bea}phrase Amen: 2\noops")
      == CommandResult { exit_code: 2, stderr: "breaths: line 6: expected a colon\n" }
    expect run_command("-", input: ann_and_bea)
      == CommandResult { exit_code: 2, stderr: "breaths: the file has no phrases\n" }
    write_file("latin1", [0xeb])
    expect run_command("latin1")
      == CommandResult { exit_code: 2, stderr: "breaths: the file isn't UTF-8\n" }
    expect run_command("--effort 0 in").exit_code == 2
  })
}

test "a time that's between two quarter beats is reported with its line" with scenarios {
  expect_run(
    "{ann_and_bea}phrase Amen: 16\n  protect: 6 to 10.1\n",
    2,
    "",
    "breaths: line 6: expected 0 to 1,000,000,000 beats in steps of 0.25, and not \"10.1\"\n",
  )
}

test "a mistake in a rest or a hold is reported with its line" with scenarios {
  amen = "{ann_and_bea}phrase Amen: 16\n"
  (line, problem) = each(
    ("rest alto, Ann: 0 to 4", `no part named "Ann" is listed above`),
    ("hold alto: 12 to 16.25", "the phrase ends at 16, before this does"),
  )
  expect_run("{amen}  {line}\n", 2, "", "breaths: line 6: {problem}\n")
}

test "a rest under a phrase that's commented out is a mistake" with scenarios {
  expect_run(
    "{ann_and_bea}phrase Amen: 16\n# phrase Gloria: 12\n  rest: 7 to 9\n",
    2,
    "",
    "breaths: line 7: this line is under a commented-out phrase, "
      + "so comment it out too, or remove the comment\n",
  )
}

test "other comments change nothing, and a phrase's name may have a sharp or a number"
    with scenarios {
  phrases = """
    phrase Mass in F# minor: 16
    # phrase this gently
      protect: 6 to 10
    # phrase Gloria: 12
    #   rest: 7 to 9
    phrase Hymn #12: 16
      protect: 6 to 10
    """

  output = """
    Phrase 1, Mass in F# minor (16 beats)
      Ann  alto  8 to 9
      Bea  alto  10 to 11

    Phrase 2, Hymn #12 (16 beats)
      Ann  alto  8 to 9
      Bea  alto  10 to 11

    """

  expect_run(ann_and_bea + phrases, 0, output)
}

test "a remark can't give a phrase the length that its line lacks" with scenarios {
  line = each("phrase Amen 16 # was: 8", "phrase Verse 1:16 #was: 8")
  expect_run(
    "{ann_and_bea}{line}\n",
    2,
    "",
    "breaths: line 5: a word in a phrase's name can't start with #, unless a digit comes next, "
      + "and a comment needs a line of its own\n",
  )
}

test "a singer who is in no row is a mistake, absent or not" with scenarios {
  input = """
    part alto: at least 1
    singer Ann: alto, lasts 9, breathes 1
    singer Bea: alto, lasts 8, breathes 1
    singer Cleo: alto, lasts 12, breathes 1
    singer Dot: alto, lasts 8, breathes 1
    row: Ann, Cleo, Dot
    phrase Amen: 16
      protect: 6 to 10
    """

  expect_run(input, 2, "", in_no_row(3, "Bea"))
  expect_run(input, 2, "", in_no_row(3, "Bea"), options: "--absent Bea")
}
