# Notes

## Open questions
The ticket on rests and holds leaves these open. Each has the answer that the program gives today.

- **Which comes first, using a short rest or the other preferences?** The short rest. A singer uses one if the rules allow it without an extra breath, even inside a protected window, near the phrase's ends, or along with others of their part.
- **How often may a choir with holds give up?** About as often as one that's equally tight without them. A hold of several beats can push a part with few spare voices to its limit, and there the search may give up, as it does at any limit. Doing better would take a stronger search.
- **Does "callers work unchanged" cover a pattern that lists all of `Phrase`'s fields?** No. `Phrase` has two more, so such a pattern needs `..`. Building a phrase, reading its fields and matching on a failure are as they were.

## Rules that must always hold
1. No singer is asked to outlast their breath. A rest that's too short for them never refills them.
2. No part drops below its minimum, at any moment of a phrase that's outside its rests.
3. Two neighbors never breathe within the same protected window, even at different moments, and even if they sing different parts.
4. A phrase is called impossible only if it has no plan, counting all that its rests allow. A search that stops early says that it gave up.
5. When planning fails, the director is told which phrase it was.
6. No breath overlaps a hold on its singer's part.

## Other rules
- Each phrase starts on full lungs, and is planned by itself. Phrases with no break between them have to be written as one.
- A breath that only partly overlaps a protected window is within it. One that ends as the window opens, or starts as it closes, is not.
- A breath takes exactly that singer's breathing time, and lies wholly inside the phrase. "Impossible" means that there is no plan of such breaths.
- A part's rests that touch or overlap are one rest. A singer ends a rest on full lungs if it's at least as long as their breathing time, or opens the phrase, and needn't last through one that closes it. Any other rest counts as time on the same breath.
- A rest isn't a breath, so it isn't printed, and neighbors may rest in the same window. A rest inside a hold still works.
- A breath may overlap a rest, and is printed whole. It counts against the minimum only outside the rest, but against neighbors in any window that it overlaps.
- A rest or a hold that names no part is for every part, even one that's listed further down the file.
- In the library, a position in a `Stretch` that isn't one of the choir's parts applies to nobody.
- A time that isn't a whole number of quarter beats is refused, and never rounded.
- If the times of a phrase, its windows, rests and holds, and all the singers are whole beats, or half beats, so are the breaths.
- Nobody is given a breath that they could simply leave out, counting what rests give them.
- Where there's a choice, each singer takes as few breaths as the others leave room for. Those use a rest that's too short for the singer, if they can, and by leaving early sooner than by entering late. Otherwise they're kept apart from the rest of the part's, out of windows, and away from the part's entries and endings. Each rest makes an ending and an entry, as the phrase's ends do. This is a preference, and the result may not be the best possible.
- A breath may be at the very start or end of a phrase, or straight after another, if that's what it takes.
- One singer may breathe more than once in a window. Windows may overlap, and each is protected separately.
- A part with fewer singers than its minimum makes a phrase impossible, unless it rests for all of it. It isn't a mistake in the file.
- Names of parts and singers ignore case, have to be unique, and can't have a comma or a colon. Phrases may share a name, so the command numbers them.
- A comment needs a line of its own.
- Lines end with LF or CR LF. Any other line break between a line's words, such as a lone CR or U+2028, is a mistake, even in a comment.
- A phrase's name may have colons, but none with a number after it, so `phrase Amen: 16 # was: 8` is refused. A colon right between two digits is always part of the name, so `phrase Psalm 23:4: 16` is accepted, and `phrase Psalm 23:4` is refused. A line with no length of its own can still take one from a remark: `phrase Amen 16 # was: 8` is a phrase of 8 beats, as its heading shows.
- A mistake in the file is reported with its line, and no plans are printed. A file with no phrases is a mistake.
- The same file and effort always give the same answer, on any machine.
