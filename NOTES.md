# Notes

## Open questions
- **What makes a tag a spoiler?** SPEC.md doesn't say. Here it's a tag that the importing program marks, or one with "spoiler" in its text. A mark hides the tag on every book. A member's "spoiler: the dog dies" doesn't hide a plain "the dog dies", or anyone could hide "cozy" from everybody.
- **How close is "within tolerance"?** Here, each number of an update is within 1/10,000 of the plain version's, measured against the largest number in its row before or after the update.

## Rules that must always hold
1. A book's theme shares are never negative, and total exactly 100.
2. If I give a book the same tag again, however I spell it, it still counts once.
3. I'm never shown a spoiler tag, in a theme, a book's description or a suggestion.
4. Each fast update gives what the plain version gives, within tolerance.
5. When I ask for a book with less gloom and more adventure, every answer is another book that has less gloom and more adventure.
6. I'm never told to add a tag that the book already has.
