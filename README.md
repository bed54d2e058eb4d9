# Staggered breath scheduler

A long phrase can sound unbroken if a choir's singers take turns breathing. This program plans those turns for a director. Nobody is asked to outlast their breath, no part drops below its minimum, and two neighbors never breathe in the same exposed passage. It's a Stet library, with a small command.

## Planning a piece

The director describes the choir and the phrases in a text file. This one is examples/trio.txt:

    # Three altos in one row. All times are in beats.
    part alto: at least 1
    singer Ann: alto, lasts 8, breathes 1
    singer Bea: alto, lasts 10, breathes 1
    singer Cleo: alto, lasts 9, breathes 1
    row: Ann, Bea, Cleo

    phrase Kyrie: 14
      protect: 5 to 10

    phrase Amen: 12

Build the command, and give it the file:

    stet build
    tmp/main examples/trio.txt

It prints the beats at which each singer's breaths start and end:

    Phrase 1, Kyrie (14 beats)
      Ann   alto  8 to 9
      Bea   alto  4 to 5
      Cleo  alto  9 to 10

    Phrase 2, Amen (12 beats)
      Ann   alto  7 to 8
      Bea   alto  6 to 7
      Cleo  alto  5 to 6

Ann and Cleo both breathe in the Kyrie's protected window, so Bea, who stands between them, breathes before it. examples/evensong.txt has a larger choir, and examples/fugue.txt has staggered entries. To read from standard input, give `-` as the file.

A phrase with no plan is named on standard error, and the others are still planned. The exit code says how the run went.

| Exit code | Meaning |
|-|-|
| 0 | Every phrase has a plan. |
| 1 | A phrase is impossible. The message names the part or the singers in the way. |
| 2 | The file or the command line is wrong, or an absent name isn't a singer's. |
| 3 | The search gave up on a phrase, and none was found impossible. |
| 101 | The output couldn't be written, or the program panicked. |

## The director's file

Each line says one thing, and a line that starts with `#` is a comment.

- `part` gives the fewest voices that a part needs at any moment.
- `singer` gives a singer's part, how long they can sing on one breath, and how long breathing takes them.
- `row` lists singers in the order that they stand, and makes each a neighbor of the next. Use as many rows as you like, such as one for a pair who stand one behind the other. A row that starts and ends with the same singer is a ring, as in `row: Ann, Bea, Cleo, Ann`.
- `phrase` gives a phrase's length. Each phrase is planned by itself, and everyone starts it on full lungs. So phrases with no break between them have to be written as one.
- `protect` marks a window in the phrase above it, where a gap would be easy to hear. Two neighbors never both breathe in one window.
- `rest tenor, bass: 0 to 8` has those parts silent for some of the phrase above it. Their minimums don't apply there, and a rest that's as long as a singer's breathing time refills them. So does any rest that opens the phrase, and nobody has to last through one that closes it. A breath may overlap a rest, to lengthen a short one. A singer whose part rests for the whole phrase is shown as `rests`.
- `hold alto: 12 to 16` keeps those parts' breaths out of some of the phrase above it, such as an entry or a last chord.

A rest or a hold that names no part, as in `rest: 8 to 9`, is for every part. Windows, rests and holds include their start and not their end, and may overlap.

Times count from 0 at the start of the phrase, in steps of 0.25, up to a billion beats. List a part or a singer before the lines that name it.

## When someone is absent

Leave the file as it is, and name the singer who is away:

    tmp/main --absent Bea examples/trio.txt

Ann and Cleo now stand together, so the Kyrie needs new breaths, and the Amen keeps its own:

    Phrase 1, Kyrie (14 beats), planned afresh
      Ann   alto  8 to 9
      Bea   alto  absent
      Cleo  alto  4 to 5

    Phrase 2, Amen (12 beats)
      Ann   alto  7 to 8
      Bea   alto  absent
      Cleo  alto  5 to 6

Repeat the option for each absent singer, and put quotes around a name that has a space, as in `--absent "Ann Lee"`.

- A name matches as it does in the file, whatever its case. One that isn't a singer's is named on standard error, and no plans are printed.
- An absent singer keeps their place in each table, with `absent` where their breaths would be.
- The others close up the gap in each `row` line, so those on either side of it become neighbors. A ring closes up all the way round. Each part's minimum stays the same.
- A gap doesn't close from one `row` line to another, so write a whole row or ring on one line.
- A phrase keeps the breaths that it gets without the option, if they still keep the rules. If they'd leave a part short, or have two new neighbors breathe in one window, or if the phrase had no plan, the whole phrase is planned afresh, as if the absent singers had been deleted from the file, and each ring written from its first singer who is there. Anyone's breaths in that phrase may then move, and it takes a second search.
- If such a phrase gets a plan, its heading says so, as in `Phrase 1, Amen (16 beats), planned afresh`. Only those phrases need new pencil marks. The comparison is always with the same file and effort and nobody absent, and not with another night's absences.

## When the search gives up

A search that gives up hasn't shown that the phrase is impossible, so there may still be a plan. It stops after a fixed number of steps on each phrase, and not after a fixed time. For an ordinary choir that takes a few seconds, but a very large part can take much longer. One part of 5,000 singers with only four voices to spare has taken from 10 to 17 seconds. `--effort 20000` allows ten times as many steps.

A part that needs nearly all of its spare voices all the time is the likeliest to end this way, even with only a few singers. A long hold can make a part that tight, since everyone has to breathe close to it.

## Slips in the file

These slips are mistakes in the file. Each is reported with its line, and no plans are printed.

- **A line that's left under a commented-out phrase.** A comment ends the phrase above it if, without its leading `#` signs and blanks, it would be a correct `phrase` line. From there to the next real phrase, comment out each `protect`, `rest` and `hold` too. Other comments change nothing, so after `# phrase Gloria` or `# phrase Gloria: 12 (cut)`, or if the `phrase` line is deleted, those lines still go to the phrase above.
- **A singer who is in no row,** if the file has any, whether or not they're absent. Someone who stands alone needs a row of their own, such as `row: Bea`. A singer who is in one row can still be missing from another, and in a file with no rows nobody has neighbors.
- **A remark in a phrase's name.** A word there can't start with `#`, unless a digit comes right after it. So `phrase Amen 16 # was: 8` is refused, and `Mass in F# minor` and `Hymn #12` are names. A line that lacks its own length can still take one from a remark that's written another way: `phrase Amen 16 #2: 8` and `phrase Amen 16 // was: 8` are 8 beats, as their headings show.

## The library

In your own project, run `stet add FOLDER choir/breaths` with this project's folder, and write `import choir/breaths`. breaths.stet has all that you can call.

`breaths.plan(choir, phrase)` returns a `Plan`, or fails with a `NoPlan` that has the phrase's name and the cause. src/music.stet describes the types, `breaths.parse` reads a director's file, and `breaths.is_valid` checks a plan from elsewhere. Times are in ticks, four to a beat. A phrase's `rests` and `holds` are lists of `Stretch`, and may be left out. examples/duet.stet is a whole program that calls it.

To plan with singers absent:

    (music, rows) = breaths.parse_with_rows(text)
    tonight = breaths.line_up(music.choir, rows, ["Cleo", "Ann Lee"])
    plan = breaths.plan_for(tonight, music.phrases[0])

`line_up` fails with `UnknownSingers` if a name isn't a singer's. For a choir that you built yourself, give each row as a list of positions in its singers. Every singer keeps their position in the plan, the absent have no breaths, and `tonight.is_absent(position)` says who those are. `breaths.is_valid_for` checks such a plan.

`line_up` closes gaps only along the rows that it's given, whatever the choir's neighbors are. Two neighbors who are both there stay neighbors, but those on either side of an absent singer don't meet unless one row has all three. With no rows, no gap is closed.

## Finding your way in the code

The planner, in src/planner.stet, first looks for plain obstacles, such as a part with too few spare voices. It then combines an exhaustive search, which can show that a phrase is impossible, with a negotiation among the singers, which finds plans for large choirs. Last, it smooths the plan by spreading the breaths out. src/budget.stet says how many of the steps each stage gets.

src/rules.stet states the rules for the proofs, and nothing in it or in src/proofs runs. Each module's tests are beside it, and the command's are in src/main.tests and src/command. To check a change, run `stet prove --thorough` and then `stet test --thorough --scripts`. NOTES.md has the finer rules.

## What's proved and what's tested

A plan is *valid* if it keeps these rules. src/rules.stet states them for the proofs.

- No singer is asked to outlast their breath. They start each phrase on full lungs, and a rest in the middle of it refills them only if it's long enough to breathe in.
- No part drops below its minimum at any moment outside its rests.
- No breath overlaps a hold on its singer's part.
- Two neighbors never breathe within the same protected window.
- Each singer's breaths are inside the phrase, are listed in order, and don't overlap each other.

With singers absent, a valid plan gives them no breaths, and keeps those rules for the singers who are there.

**Checked on every call, by a check that's proved.** Every plan that the library returns is valid. The searches aren't proved to propose valid plans. If one didn't, the program would stop with a panic and not return it.

**Proved.** These hold for choirs and phrases of any size.

- A phrase is called impossible only if it has no valid plan in quarter beats, counting all that its rests allow.
- When planning fails, the failure has the phrase's name.
- `breaths.is_valid` and `breaths.is_valid_for` accept every valid plan and no other. `is_valid` also always ends, and never panics.
- The singers who are named are absent, and nobody else is. None of them is given a breath. The names are refused if, and only if, one isn't a singer's.
- With someone absent, neighbors who are both there stay neighbors. Two singers in one `row` line are also neighbors if everyone between them is absent, which in a ring may be either way round. Nobody else is.
- If the breaths that `breaths.plan` gives a phrase are still valid for those who are there, `breaths.plan_for` gives them the same ones, at the same effort.
- If a file is accepted, no part, singer, row, pair of neighbors, phrase, window, rest or hold is lost or made up (src/proofs/meaning.stet). Each singer is in the part that they name, each rest and hold is for the parts that it names, and each window, rest and hold is on the phrase above it. Only empty lines and comments are passed over. If the file has any row, every singer is in one, and no window, rest or hold is under a commented-out phrase. Reading the words and numbers within a line is only tested, and so is telling which comments are phrases.
- The command prints each of the file's phrases once, in order. Under its heading is either "no plan", or the table of a plan that's valid for the singers who are there. A plan's heading says "planned afresh" if, and only if, `breaths.plan` at the same effort gives one of them other breaths, or finds no plan.
- A table lists every singer. It says "absent" for those who are, and gives the exact start and end of everyone else's breaths. For a singer with none, it says "rests" if their part rests throughout, and otherwise "no breath". Lining up the columns is only tested.
- If the command plans a file and exits with 0, every phrase got a plan. If it exits with 1, some phrase of the file has no valid plan for those who are there.

The proofs are about runs that finish, and take the claims of Stet's own libraries as given.

**Only tested.** Tests try these, but nothing proves them.

- The planner doesn't panic, and usually finds a plan or shows that there is none. The proofs would let it give up on any phrase. Small cases are compared with a model that tries every plan, larger ones are built around a known plan, and a script runs up to 20,000 singers.
- The part or the singers that a refusal names are the ones in the way. Small cases are compared with the model.
- Plans have no needless breaths, use short rests, are spread out, keep away from entries and endings, and are in whole beats when the director's numbers are.
- A phrase that's planned afresh gets the answer that it would with the absent singers deleted.
- The command passes `--absent` and `--effort` on as they were typed, and keeps the same breaths as the library.
- src/rules.stet says what SPEC.md and NOTES.md do. The check is compared with the model, which shares no code with it.
- A correct file is accepted, and each line's words and numbers are read rightly. Generated files are run through the command, and the printed plans are read back and given to the model.
- A remark after a correct line, or an unusual line break, is refused or changes nothing. A word in a phrase's name that starts with `#` is refused, unless a digit comes next.
- Names match whatever their case, in the file and in `--absent`. Accents count, and Turkish İ and ı don't match i and I.
- A heading has the right number, name and length, the messages on standard error are right and give the right lines, and exit codes 2 and 3 mean what the table says.
