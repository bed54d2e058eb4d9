# Notes

## Open questions
SPEC.md leaves these open. Each has the answer that the program gives today.

- **Does everyone breathe between phrases?** Yes. Each phrase starts on full lungs, and is planned by itself. Phrases with no rest between them have to be written as one.
- **Is a breath that only partly overlaps a protected window within it?** Yes, since the gap would be heard. One that ends as the window opens, or starts as it closes, is not.
- **May a singer rest for longer than a breath, or breathe across the phrase's start or end?** No. A breath takes exactly that singer's breathing time, and lies wholly inside the phrase. "Impossible" means that there is no plan of such breaths.
- **May a phrase's name have a colon?** Yes, for names such as `Psalm 23:4`. The price is that a line with no length of its own can take one from a remark: `phrase Amen 16 # was: 8` and `phrase Verse 1:16 # was: 8` are phrases of 8 beats, as their headings show.

## Rules that must always hold
1. No singer is asked to outlast their breath.
2. No part drops below its minimum, at any moment of a phrase.
3. Two neighbors never breathe within the same protected window, even at different moments, and even if they sing different parts.
4. A phrase is called impossible only if it has no plan. A search that stops early says that it gave up.
5. When planning fails, the director is told which phrase it was.

## Other rules
- A time that isn't a whole number of quarter beats is refused, and never rounded.
- If the times of a phrase, its windows and all the singers are whole beats, or half beats, so are the breaths.
- Nobody is given a breath that they could simply leave out.
- Where there's a choice, each singer takes as few breaths as the others leave room for. Those are kept apart from the rest of the part's, out of windows, and away from the phrase's ends. This is a preference, and the result may not be the best possible.
- A breath may be at the very start or end of a phrase, or straight after another, if that's what it takes.
- One singer may breathe more than once in a window. Windows may overlap, and each is protected separately.
- A part with fewer singers than its minimum makes every phrase impossible. It isn't a mistake in the file.
- Names of parts and singers ignore case, have to be unique, and can't have a comma or a colon. Phrases may share a name, so the command numbers them.
- A comment needs a line of its own.
- Lines end with LF or CR LF. Any other line break between a line's words, such as a lone CR or U+2028, is a mistake, even in a comment.
- A phrase's name may have colons, but none with a number after it, so `phrase Amen: 16 # was: 8` is refused. A colon right between two digits is always part of the name, so `phrase Psalm 23:4: 16` is accepted, and `phrase Psalm 23:4` is refused.
- A mistake in the file is reported with its line, and no plans are printed. A file with no phrases is a mistake.
- The same file and effort always give the same answer, on any machine.
