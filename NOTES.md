# Notes

## Open questions
None.

## Rules that must always hold
1. No singer is asked to outlast their breath. A rest that's too short for them never refills them.
2. No part drops below its minimum, at any moment of a phrase that's outside its rests.
3. Two neighbors never breathe within the same protected window, even at different moments, and even if they sing different parts.
4. No breath overlaps a hold on its singer's part.
5. When planning fails, the director is told which phrase it was. It's called impossible only if it has no plan, counting all that its rests allow. A search that stops early says that it gave up.
6. An absent singer is never given a breath. Rules 1 to 5 hold of the singers who are there, as they stand once the gaps are closed. Neighbors in a ring never breathe in the same window, whoever is absent and wherever the ring is written from.
7. A phrase keeps the breaths that it gets with nobody absent, unless those would break one of these rules. A plan's heading says "planned afresh" exactly when those who are there don't keep them.
8. A window, a rest or a hold under a commented-out phrase line is never given to another phrase.
9. A file that has any row is refused unless every singer is in one.

## Other rules

### Breaths
- A breath takes exactly that singer's breathing time. It may be at the very start or end of a phrase, or straight after another, if that's what it takes. "Impossible" means that there is no plan of such breaths.
- A breath that only partly overlaps a protected window is within it. One singer may breathe more than once in a window, and windows that overlap are each protected separately.
- If the times of a phrase, its windows, rests and holds, and all the singers, absent or not, are whole beats, or half beats, so are the breaths.
- Where there's a choice, each singer takes as few breaths as the others leave room for. Next, those use a rest that's too short for the singer, even inside a protected window, near the phrase's ends or along with others of their part, and by leaving early sooner than by entering late. Otherwise they're kept apart from the rest of the part's, out of windows, and away from the entries and endings that the part's rests and the phrase's ends make. These are preferences, and the result may not be the best possible.
- A part with fewer singers than its minimum makes a phrase impossible, unless it rests for all of it. It isn't a mistake in the file.
- The same file, absent singers and effort always give the same answer, on any machine.

### Rests and holds
- A part's rests that touch or overlap are one rest. One that doesn't refill a singer counts as time on the same breath.
- A rest isn't a breath, so it isn't printed, neighbors may rest in the same window, and a rest inside a hold still works.
- A breath that overlaps a rest is printed whole. It counts against the minimum only outside the rest, but against neighbors in any window that it overlaps.
- A rest or a hold that names no part is even for a part that's listed further down the file.

### Absences
- When a phrase is planned afresh, each of the two searches gets the whole effort, and a failure is always about those who are there.
- A singer who is twice in a row, with only absent singers between, isn't their own neighbor.
- Every absent name that isn't a singer's is reported, once.

### The file
- Names of parts and singers have to be unique, and can't have a comma or a colon. Phrases may share a name, so the command numbers them.
- A time that isn't a whole number of quarter beats is refused, and never rounded.
- A comment needs a line of its own.
- Lines end with LF or CR LF. Any other line break between a line's words, such as a lone CR or U+2028, is a mistake, even in a comment.
- A phrase's name may have colons, but none with a number after it, so `phrase Amen: 16 # was: 8` is refused. A colon right between two digits is always part of the name, so `phrase Psalm 23:4: 16` is accepted, and `phrase Psalm 23:4` is refused.
- Any Unicode space, such as a no-break one, starts a new word in a phrase's name, and counts as a blank before a commented-out phrase. A digit of any script may follow a `#`.
- A window, a rest or a hold with no real phrase anywhere above it is reported as that, even under a commented-out one.
- A file with no phrases is a mistake. A singer who is in no row is only reported once every line is correct.

### The library
- A caller's own choir needn't have rows for everyone, and its singers may share a name. Such a name marks all of them absent.
- A position in a `Stretch` that isn't one of the choir's parts applies to nobody.
