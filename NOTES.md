# Notes

## Open questions
None.

## Rules that must always hold
1. Every span has at least one word. It starts where a word starts, and ends where a word ends.
2. No two spans overlap in a way that the rules forbid.
3. No link points at a span that's gone.
4. No work is lost: a refused edit changes nothing, and an accepted one, unless it's a correction or a rename, changes only the span that it's about and those that it reports as merged. A correction reports each span that it removes. A removal, a merge or a correction reports each link that it drops, and no edit invents one.
5. Two bars in one lane never overlap.
6. A suggestion counts for nothing until it's accepted, and then it obeys the same rules as any mark. It never labels a phrase other than the one that it was listed for.
7. An id is never used again once its span is gone.
8. A saved document restores, under the same words and rules, to the same spans and links and no others.
9. A click on a word gives that word and no other, whichever way the text runs, and however the line's boxes were listed.
10. A handle lies on its own bar, at the box where its span really starts or ends.
11. A span stays on the text that it labeled. If no correction touches it and its word boundaries are unchanged, it has exactly the phrase that it had.
12. Only a correction changes the words, and no call changes the rules.
13. A rename changes only labels, and only on spans that had the old name. It loses no span and no link.
14. A rename is never half done.
15. A rename that would break the rules is refused whole. It neither merges spans nor carries the old name's rules over.
16. A span keeps a word that's corrected by a deletion within it and an insertion at the same place, whichever is listed first.
17. Saving time or memory changes no answer.

## Other rules
- A drag takes every word that it touches, however slightly.
- A drag of no length takes the word at its caret, or the later of two that touch. A drag that only covers a gap is refused.
- An end that's dragged to or past its span's other end is refused, and doesn't flip the span.
- A trim shortens only the mark being made or resized. A span that's already there is never cut to make room.
- Only equal labels merge.
- Spans that only sit side by side don't conflict, so they never merge.
- A new mark that merges takes the id of the oldest span that it absorbs. A resized span keeps its own.
- An end that moves inward never merges.
- Where a label nests in itself, a step that may merge can absorb a span around its own, and go on past that span's end, if there's no nearer place to stop.
- A mark that trims to a copy of an existing span is refused, unless it may merge.
- The rules don't limit links, except that a span can't be linked to itself. A link that's made twice is kept once.
- A link that a merge moves keeps its place in the order. Two that become the same take the earlier one's place.
- Links need no index. README.md gives the cost.
- Of two stacked spans with the same length, a click picks the newer first.
- A pointer goes to the nearest caret in its box, or to the right-hand one of two that are equally near.
- Where boxes overlap, the leftmost of those that a point is in gives its caret and its word, even if that box has no word there.
- Of boxes with the same left edge, the narrower counts as further left. Those in the very same place follow their text, with any right-to-left ones first.
- A box may hold several words. A span on any of them is underlined for the box's whole width.
- A span's start handle is at the edge where reading begins, of the box that holds its first character. Its end handle is at the edge where reading stops, of the box that holds its last. If several of a bar's boxes hold that character, the leftmost decides.
- A wrapped span keeps its lane even if the lanes nearer the text are empty. It changes lanes only when another bar has taken its place, which mixed text directions or overlapping boxes can cause.
- Where a span's words aren't next to each other on a line, as in text of mixed directions, it gets a bar for each run.
- A line or a lane is from 1 to 2^32 - 1 units high.
- Identical phrases have the same bytes, so case, accents and spacing all count.
- A suggestion can be accepted, with the label that it was listed with, after its source is removed or relabeled, or its label is renamed.
- Suggestions are listed by where they start, then the longer first, and then by their source's id. If several spans would suggest the same mark, its source is the first of them in the text.
- The package doesn't remember rejected suggestions. An app that hides them keeps its own set.
- After a correction, a span takes only the words that share a character with its text, and not one that just sits beside it.
- A span that's lost counts for nothing in a correction's conflicts.
- A correction reports a changed span as it is now, and compares phrases by their bytes. So replacing a word by itself reports nothing.
- A suggestion doesn't move with a correction. If its passage holds its phrase again, it can be accepted, even if that's another occurrence.
- A suggestion whose phrase has changed is refused for that, before its boundaries or conflicts are looked at.
- A refused rename names both sides of each conflict, as a correction does, so that an app can show which spans to mend.
- Saved spans are refused on a text whose checksum differs. That's enough to tell one text from another.
