# Staggered breath scheduler

Plans when each choir singer breathes, so that long phrases sound unbroken and neighbors never breathe in the same exposed passage. It's a Stet library, with a small command.

    stet build
    tmp/main examples/evensong.txt

## The director's file

    # Lines that start with # are comments. All times are in beats.
    part alto: at least 1
    singer Ann: alto, lasts 8, breathes 1
    singer Bea: alto, lasts 10, breathes 1
    row: Ann, Bea

    phrase Amen: 16
      protect: 6 to 10

For that file, the command prints when each breath starts and ends:

    Phrase 1, Amen (16 beats)
      Ann  alto  8 to 9
      Bea  alto  10 to 11

- `part` gives the fewest voices that a part needs at any moment.
- `singer` gives a singer's part, how long they can sing on one breath, and how long breathing takes them.
- `row` lists singers in the order that they stand, and makes each a neighbor of the next. Use as many rows as you like, such as one for a pair who stand one behind the other.
- `phrase` gives a phrase's length. Everyone starts it on full lungs.
- `protect` marks a window in the phrase above it.

Times count from 0 at the start of the phrase, in steps of 0.25, up to a billion beats. List a part or a singer before the lines that name it. A file named `-` is standard input.

A phrase with no plan is named on standard error, and the others are still planned.

| Exit code | Meaning |
|-|-|
| 0 | Every phrase has a plan. |
| 1 | A phrase is impossible. The message names the part or the singers in the way. |
| 2 | The file or the command line is wrong. |
| 3 | The search gave up on a phrase, and none was found impossible. |

The search gives up after a few seconds on a phrase. `--effort 20000` makes it try ten times as long. A large choir that only just has no plan is the likeliest to end this way.

## The library

`planner.plan(choir, phrase)` returns a `Plan`, or fails with a `NoPlan` that has the phrase's name and the cause. src/music.stet has the types, `piece.parse` reads a director's file, and `check.is_valid` checks a plan from elsewhere. examples/duet.stet is a whole program that calls it.

The planner first looks for plain obstacles, such as a part with too few spare voices. It then combines an exhaustive search, which can show that a phrase is impossible, with a negotiation among the singers, which finds plans for large choirs. Last, it spreads the breaths out.

## What's proved and what's tested

**Checked on every call, by a check that's proved.** In every plan that the library returns:

- No singer is asked to outlast their breath.
- No part drops below its minimum at any moment.
- Two neighbors never breathe within the same protected window.
- Each singer's breaths are inside the phrase, and don't overlap each other.

The searches themselves aren't proved. If one proposed a plan that broke a rule, the program would stop with a panic and not return it.

**Proved.** When planning fails, the failure has the phrase's name.

**Only tested.**

- A phrase is called impossible only if it has no plan. Small cases are compared with a model that tries every plan, and larger ones are built around a known plan.
- The search finds plans, for up to 20,000 singers, and they have no needless breaths.
- Reading the file and printing the plan. A script checks the printed plans against the rules.
