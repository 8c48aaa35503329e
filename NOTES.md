# Notes

## Open questions
None.

## Rules that must always hold
1. Every span has at least one word. It starts where a word starts, and ends where a word ends.
2. No two spans overlap in a way that the rules forbid.
3. No link points at a span that's gone.
4. No work is lost. An edit is made whole, or else is refused and changes nothing.
   - A rename changes only the label of each span that had the old name. If that would break the rules it's refused, and neither merges spans nor carries the old name's rules over.
   - A correction reports each span that it removes.
   - Any other edit changes only the span that it's about, and those that it reports as merged.
   - A removal, a merge or a correction reports each link that it drops. A rename drops none, and no edit invents one.
5. Two bars in one lane never overlap.
6. A suggestion counts for nothing until it's accepted, and then it obeys the same rules as any mark. It never labels a phrase other than the one that it was listed for.
7. An id is never used again once its span is gone.
8. A saved document restores, under the same words and rules, to the same spans and links and no others.
9. A click on a word gives that word and no other, whichever way the text runs, and however the line's boxes were listed. But a box's bytes are taken to be equally wide, so in a box with several words, the answer may not be the word on the screen.
10. A handle lies on its own bar, at the box where its span really starts or ends.
11. A span stays on the text that it labeled. If no correction touches it and its word boundaries are unchanged, it has exactly the phrase that it had. It keeps a word that's corrected by a deletion within it and an insertion at the same place, whichever is listed first.
12. Only a correction changes the words, and no call changes the rules.

## Other rules
### Editing
- A drag of no length between two words that touch takes the later one. A drag that only covers a gap is refused.
- An end that's dragged to or past its span's other end is refused, and doesn't flip the span.
- A trim never cuts a span that's already there to make room.
- A mark that trims to a copy of an existing span is refused, unless it may merge.
- Spans that only sit side by side don't conflict, so they never merge.
- A new mark that merges takes the id of the oldest span that it absorbs. A resized span keeps its own.
- An end that moves inward never merges.
- Where a label nests in itself, a step that may merge can absorb a span around its own, and go on past that span's end, if there's no nearer place to stop.

### Links
- The rules don't limit links. A link that's made twice is kept once, in its first place.
- A link that a merge moves keeps its place in the order. Two that become the same take the earlier one's place.

### Drawing
- A pointer goes to the nearest caret in its box, or to the right-hand one of two that are equally near.
- Where boxes overlap, the leftmost of those that a point is in gives its caret and its word, even if that box has no word there. If several of a bar's boxes hold one end of its span, the leftmost has the handle.
- Of boxes with the same left edge, the narrower counts as further left. Those in the very same place follow their text, with any right-to-left ones first.
- A wrapped span keeps its lane even if the lanes nearer the text are empty. It changes lanes only when another bar has taken its place, which mixed text directions or overlapping boxes can cause.
- Where a span's words aren't next to each other on a line, as in text of mixed directions, it gets a bar for each run.
- A line or a lane is from 1 to 2^32 - 1 units high.

### Suggestions
- Identical phrases have the same bytes, so case, accents and spacing all count.
- Suggestions on one passage are listed by their source's id. If several spans would suggest the same mark, its source is the first of them in the text.
- A suggestion can be accepted, with the label that it was listed with, after its source is removed or relabeled, or its label is renamed.
- The package doesn't remember rejected suggestions. An app that hides them keeps its own set.
- A suggestion doesn't move with a correction. If its passage holds its phrase again, it can be accepted, even if that's another occurrence.
- A suggestion whose phrase has changed is refused for that, before its boundaries or conflicts are looked at.

### Correcting and saving
- After a correction, a span takes only the words that share a character with its text, and not one that just sits beside it.
- A span that's lost counts for nothing in a correction's conflicts.
- A correction reports a changed span as it is now, and compares phrases by their bytes. So replacing a word by itself reports nothing.
- Two texts with the same checksum count as the same text when spans are restored.
