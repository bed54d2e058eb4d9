# Reviews

## 2027-01-06, at 68e7491

**No bug found.**

### What was tried

- 12,000 random files with windows, rests, holds, rings and singers in several rows. Each was run whole, with `--absent`, and with those singers deleted. A separate checker found every plan valid, with no needless breath. Breaths were kept whenever they were still valid, and otherwise the plan or the message was that of the shortened file.
- 2,000 four-part choirs of 8 to 88 singers, with one or two absent. Every plan was valid. Three searches gave up, each within 3 seconds.
- 20,000 singers, 20,000 parts, 12,000 windows, and phrases of up to a billion beats, all with absences. Each took under 2 seconds. With ordinary lungs, a million beats were planned, and ten million gave up.
- Odd names, numbers and options, control characters, a byte order mark, CR LF, UTF-16, an empty file, and a file's contents twice.
- The library from another project, with an empty choir, everyone absent, rows that were reversed, missing or out of range, and the fewest and most steps.

### For the owner to decide

These look deliberate, but could hurt a user. The worst is first.

1. **A gap isn't closed between two `row` lines, or where a ring joins.** Take `row: Ann, Bea, Cleo, Dot, Ann` and a phrase of 16 beats with `protect: 6 to 10`. Bea and Dot last 8 and sing different parts, and the others last 20. With `--absent Ann`, Bea and Dot now stand together, but both breathe from 8 to 9, with no warning. The same ring written from Bea keeps them apart. `row: Dot, Ann` with `row: Ann, Bea` leaves the same hole.
2. **One absence can move nearly everyone's breaths, and the output doesn't say that they moved.** Of the 2,000 choirs, 342 got new breaths. Typically 36% of the singers moved, and at worst 99%. The ticket set out to save their pencil marks, and a director has to compare two printouts to find which are out of date.
3. **An absence can leave no plan, and the cure can move breaths too.** In examples/evensong.txt, any one absence makes the first phrase impossible, since the minimums stay. A minimum can only be lowered in the file, which changes the plan that `--absent` tries to keep. Lowering one by 1 changed 67 of 479 plans that were still valid. `--effort 20000` changed 3.
4. **A library caller's rows aren't compared with the choir's neighbors.** With neighbors Ann–Bea and Bea–Cleo, `line_up(choir, [], ["Bea"])` closes no gap. Ann and Cleo then breathe in one window, and `is_valid_for` accepts it. A pair who are in a row but not in `neighbors` are kept apart only when someone, anyone, is absent. A position that's out of range panics.
5. **A remark can become a phrase's length.** `phrase Amen 16 # was: 8` and `phrase Verse 1:16 # was: 8` are planned as 8 beats, with exit code 0. Only the heading shows it.
6. **Every phrase starts on full lungs.** A singer who lasts 8 gets no breath in two phrases of 8. That strands them if there's no break between the two, and only NOTES.md says to write such phrases as one.
7. **Nobody may drop out at the end for less than a whole breath.** Two singers who last 8 and breathe for 1, with a minimum of 1, are told that 8.5 beats with `hold: 0 to 7` is impossible. One could breathe from 7 to 8, and the other stop at 8.
8. **Some capitals don't match.** `--absent IŞIK` doesn't find Işık, nor `ipek` İpek, nor `ΝΙΚΟΣ` Νίκος. Each is refused by name, so no wrong plan is printed.
