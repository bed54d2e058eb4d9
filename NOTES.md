# Notes

## Open questions
SPEC.md leaves these open. Each has the answer that the program gives today.

- **Does everyone breathe between phrases?** Yes. Each phrase starts on full lungs, and is planned by itself. Phrases with no rest between them have to be written as one.
- **Is a breath that only partly overlaps a protected window within it?** Yes, since the gap would be heard. One that ends as the window opens, or starts as it closes, is not.
- **May a singer rest for longer than a breath, or breathe across the phrase's start or end?** No. A breath takes exactly that singer's breathing time, and lies wholly inside the phrase. "Impossible" means that there is no plan of such breaths.

## Rules that must always hold
1. No singer is asked to outlast their breath.
2. No part drops below its minimum, at any moment of a phrase.
3. Two neighbors never breathe within the same protected window, even at different moments, and even if they sing different parts.
4. A phrase is called impossible only if it has no plan. A search that stops early says that it gave up.
5. When planning fails, the director is told which phrase it was.
