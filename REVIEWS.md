# Reviews

## 2027-01-06, at 68e7491

**No bug found.**

### What was tried

- 12,000 random files with windows, rests, holds, rings and singers in several rows. Each was run whole, with `--absent`, and with those singers deleted. A separate checker found every plan valid, with no needless breath. Breaths were kept whenever they were still valid, and otherwise the plan or the message was that of the shortened file.
- 2,000 four-part choirs of 8 to 88 singers, with one or two absent. Every plan was valid. Three searches gave up, each within 3 seconds.
- 20,000 singers, 20,000 parts, 12,000 windows, and phrases of up to a billion beats, all with absences. Each took under 2 seconds. With ordinary lungs, a million beats were planned, and ten million gave up.
- Odd names, numbers and options, control characters, a byte order mark, CR LF, UTF-16, an empty file, and a file's contents twice.
- The library from another project, with an empty choir, everyone absent, rows that were reversed, missing or out of range, and the fewest and most steps.

### For the owner to decide

These look deliberate, but could hurt a user. The worst is first.

1. **A gap isn't closed between two `row` lines, or where a ring joins.** Take `row: Ann, Bea, Cleo, Dot, Ann` and a phrase of 16 beats with `protect: 6 to 10`. Bea and Dot last 8 and sing different parts, and the others last 20. With `--absent Ann`, Bea and Dot now stand together, but both breathe from 8 to 9, with no warning. The same ring written from Bea keeps them apart. `row: Dot, Ann` with `row: Ann, Bea` leaves the same hole.
2. **One absence can move nearly everyone's breaths, and the output doesn't say that they moved.** Of the 2,000 choirs, 342 got new breaths. Typically 36% of the singers moved, and at worst 99%. The ticket set out to save their pencil marks, and a director has to compare two printouts to find which are out of date.
3. **An absence can leave no plan, and the cure can move breaths too.** In examples/evensong.txt, any one absence makes the first phrase impossible, since the minimums stay. A minimum can only be lowered in the file, which changes the plan that `--absent` tries to keep. Lowering one by 1 changed 67 of 479 plans that were still valid. `--effort 20000` changed 3.
4. **A library caller's rows aren't compared with the choir's neighbors.** With neighbors Ann–Bea and Bea–Cleo, `line_up(choir, [], ["Bea"])` closes no gap. Ann and Cleo then breathe in one window, and `is_valid_for` accepts it. A pair who are in a row but not in `neighbors` are kept apart only when someone, anyone, is absent. A position that's out of range panics.
5. **A remark can become a phrase's length.** `phrase Amen 16 # was: 8` and `phrase Verse 1:16 # was: 8` are planned as 8 beats, with exit code 0. Only the heading shows it.
6. **Every phrase starts on full lungs.** A singer who lasts 8 gets no breath in two phrases of 8. That strands them if there's no break between the two, and only NOTES.md says to write such phrases as one.
7. **Nobody may drop out at the end for less than a whole breath.** Two singers who last 8 and breathe for 1, with a minimum of 1, are told that 8.5 beats with `hold: 0 to 7` is impossible. One could breathe from 7 to 8, and the other stop at 8.
8. **Some capitals don't match.** `--absent IŞIK` doesn't find Işık, nor `ipek` İpek, nor `ΝΙΚΟΣ` Νίκος. Each is refused by name, so no wrong plan is printed.

## 2027-01-06, at e09af85

**No bug found.** This review looked where the one above didn't.

### What was tried

- **Refusals and preferences.** 30,000 small files, against a separate solver that tries every plan. The singers or the part that a refusal names had no plan by themselves, and "by beat N" was true. The solver left under 1% of the refusals unsettled. In the plans, no singer could have taken fewer breaths or made more use of a short rest.
- **Known answers.** 3,000 choirs of up to 40 singers, each built around a plan and given the least breath that it allows. Every one got a valid plan, within 2 seconds.
- **The program from before `--absent` (7759083).** It gave the same output on those 33,000 files, and took the same time on five large ones.
- **Searches cut short.** 21,000 phrases through the library, each at about 40 budgets from 0 to 30 million steps. There was no panic, invalid plan or needless breath, and no phrase was both planned and called impossible. Under 100,000 steps, a larger budget sometimes gave up where a smaller one had answered. That never happened with `--effort` from 1 to 30, on 1,500 choirs.
- **Hard and lopsided inputs.** Odd rings of up to 1,001 singers, tight parts of up to 20,000, 20,000 windows on a row of 20,000, 5,000 rests, and a breath of a billion beats. Each ended within 4 seconds and 70 MB.
- **Files.** Links, pipes, folders, odd file names, a full disk, closed input and output, the output fed back in, two files joined, and both examples cut at every byte.

### For the owner to decide

None of these breaks a stated rule, but each could hurt a user. They add to the eight above, and the worst is first.

1. **Commenting out a `phrase` line gives its rests, holds and windows to the phrase above.** Ann lasts 8 and Bea 10, and the file ends with `phrase Amen: 16`, `# phrase Gloria: 12` and `rest: 7 to 9`. Both are told "no breath" for Amen's 16 beats, with exit code 0. The output doesn't show a phrase's rests, so nothing gives it away.
2. **A singer who is in no row has no neighbors, with no warning.** Altos Ann, Bea, Cleo and Dot last 9, 8, 12 and 8, and breathe for 1, with a minimum of 1. The phrase is 16 beats with `protect: 6 to 10`. If Bea is forgotten, as in `row: Ann, Cleo, Dot`, she breathes from 7 to 8 and Ann from 9 to 10, in one window.
3. **A second absence can move breaths that the first one's plan could keep.** Take that choir with Ann lasting 12, and all four in the row. `--absent Cleo` moves Dot to 5 to 6 and 11 to 12. Adding `--absent Bea` moves her back to 8 to 9, though the breaths that she has just pencilled in are still valid. Only the plan with nobody absent is ever kept. In random choirs, 13 of 15 such plans changed.
4. **A search that gives up doesn't say which part is tight.** Of about 1,200 four-part choirs with windows, rests and holds, and often few spare voices, 59 gave up. All had 24 to 48 singers. `--effort 20000` planned 7 of them and refused 4, and listing the singers in reverse planned 5. In 17 of the 20 that were looked at, a single part got no plan even by itself, but the director has to guess which minimum to lower.
5. **A file that's cut short is often planned as if it were whole.** examples/evensong.txt, cut inside `phrase Lighten our darkness: 24`, gives a phrase of 2 beats and exit code 0. The heading shows that, but a lost `protect` or `hold` line leaves no sign.
