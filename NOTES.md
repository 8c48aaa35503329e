# Notes

## Open questions
SPEC.md is a brief, so these were decided here.
- **Which mark does a trim shorten?** The one being made or resized. A span that's already there is never cut to make room, since that would undo someone's work unasked.
- **Can marks with different labels merge?** No, since one of the labels would be lost.
- **How rough may a drag be?** It takes every word that it touches, however slightly.
- **What makes two phrases identical?** The same bytes, so case, accents and spacing all count.

## Rules that must always hold
1. Every span has at least one word. It starts where a word starts, and ends where a word ends.
2. No two spans overlap in a way that the rules forbid.
3. No link points at a span that's gone.
4. No work is lost: a refused edit changes nothing, and an accepted one changes only the span that it's about and those that it reports as merged.
5. Two bars in one lane never overlap.
6. A suggestion counts for nothing until it's accepted, and then it obeys the same rules as any mark.
