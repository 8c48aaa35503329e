# spans
A Stet package for labeling passages of text, as when coding interviews. You supply the words, the rules about which labels may overlap, and where each line's words are drawn. It snaps drags to words, trims, merges or refuses conflicting marks, links spans, stacks their bars in lanes, suggests marks on identical phrases, and keeps the spans on their text when it's corrected. It draws nothing and does no input or output.

    I first met Ada Lovelace on the night shift. She said the
                [Person----]        [Work-----]           [Q-
    machines were never the problem, the silence was. After Ada
    -Quote-----------------------------------------]        [P-
                                     [Isolation----------------

That's from demo/main.stet, which `stet build demo/main.stet -o tmp/demo` builds.

## Starting
Add the package with `stet add PATH_TO_THIS_FOLDER local/spans`.

```stet
import local/spans { Document, Drag, Line, Link, Rules, TextBox, Words }

fn main() {
  var rules = Rules.new()
  rules.set("Person", :inside, "Quote")

  // If you have a tokenizer, pass its passages to Words.new.
  words = Words.split_where("Ada said hello, and Ada left", char => char is ' ' | ',')
  var document = Document.new(words, rules)

  person = document.mark("Person", Drag { from: 1, to: 2 }).span.id  // Ada
  quote = document.mark("Quote", Drag { from: 0, to: 6 }, :trim).span.id  // Ada said
  _ = document.step(quote, :end, :later)  // Ada said hello
  document.link(Link { from: quote, kind: "said by", to: person })
  for suggestion in document.suggestions() {  // the other Ada
    // It may conflict with one that was just accepted.
    _ = document.accept(suggestion) catch _ { continue }
  }

  _ = document.mark("Place", Drag { from: 9, to: 12 }) catch refusal {
    Console.print("Refused: {refusal}")
  }

  // One line of text, in which each character is 8 wide.
  boxes = words.list.map(word => TextBox { passage: word, left: word.start * 8, right: word.end * 8 })
  for row in document.layout([Line { height: 16, boxes }], lane_height: 4).rows {
    for lane, bars in row.lanes {
      for bar in bars {
        Console.print("{bar.span.label}: x {bar.left} to {bar.right}, y {row.lane_top(lane)}")
      }
    }
  }
}
```
It prints:

    Refused: the rules don't allow that overlap with 1 span
    Quote: x 0 to 112, y 16
    Person: x 160 to 184, y 16
    Person: x 0 to 24, y 20

**Offsets count UTF-8 bytes,** and a passage stops before its `end`. Convert any that come from JavaScript or Python. The text and its words only change if you correct them.

## Rules
Any text can be a label. `Rules.new()` keeps all spans apart, and `Rules.new(:overlapping)` lets different labels overlap freely, as qualitative coding usually does. `rules.set(first, relation, second)` makes an exception, which may be for a label and itself.

| Relation | The two spans may share text |
|-|-|
| `:apart` | never |
| `:inside`, `:around` | if the first lies within the second, or the second within the first |
| `:nested` | if either lies within the other |
| `:overlapping` | in any way |

Spans on the same passage count as within each other, but one label can't be on one passage twice.

## Editing
An edit that can't be made fails with a `Refusal`, which names any spans that are in the way.

| Call on a `Document` | What it does |
|-|-|
| `mark(label, drag, on_conflict)` | Labels the words that a drag touches. `words.snap(drag)` previews them. |
| `add(mark)` | Adds an exact passage, as from an import. |
| `resize(id, side, offset, on_conflict)` | Drags one end of a span. |
| `step(id, side, direction, on_conflict)` | Moves one end by a word, for the keyboard. If it can't stop there, it goes on to the nearest place where it can. |
| `relabel(id, label)`, `remove(id)` | Changes a span's label, or removes the span and its links. |
| `rename_label(from, to)` | Gives every span with one label another, and returns those spans as they are now, in reading order. |
| `link(link)`, `unlink(link)` | Adds or removes a link, which has a direction and a kind. |
| `spans()`, `get(id)`, `phrase(id)`, `overlapping(passage)`, `links()`, `links_of(id)` | Read what's there. |
| `pick(offset, selected)` | Chooses the shortest span at an offset, or the next one after `selected`, so that repeated clicks go through a stack. |
| `suggestions()`, `suggestions_from(id)`, `accept(suggestion)` | List the repeats of labeled phrases that the rules would allow, and make one a span. That's refused if its passage no longer holds its `phrase`. |
| `save()`, `Document.restore(words, rules, saved)` | Give and take a value for `json.encode`. Restoring checks everything, so it's also the way to change the rules. |

| `on_conflict` | A mark that breaks the rules |
|-|-|
| `:refuse` (the default) | is refused. |
| `:trim` | is cut to the permitted part that starts nearest where the drag began, and the longest such. A resized span keeps its other end. |
| `:merge` | absorbs the spans of its own label that it conflicts with, and takes over their links. |
| `:merge_and_trim` | is merged, and then trimmed. It only absorbs the spans that it still reaches. |

If that doesn't make it fit, it's refused. Otherwise the `Outcome` has the span, and says what was trimmed, merged or dropped.

**Two listed suggestions can conflict with each other,** as "Ada Lovelace" and the "Ada" inside it do if both are a Person. Each is allowed when it's listed, but once you accept one, the other is refused. So to accept them all, skip those that are refused, as the first example does.

## Renaming a label
`document.rename_label("Lonely", "Isolation")` keeps each span's id, passage and links. Names match by their exact bytes. The new name may be in use already, which makes two codes one, and spans that had it aren't returned. If no span has the old name, or the two are the same, nothing changes and the list is empty. Link kinds and suggestions that were already listed stay as they are, and a later mark may use the old name.

**The rules aren't renamed.** If the spans would break them under the new name, or put one label on one passage twice, none is renamed. The call fails with `:conflict(ids)`, which names both sides of each conflict. Nothing is trimmed or merged to make room. So if a Person may only lie inside a Quote by an exception, give the new name that exception too, and restore the document under those rules before you rename.

A rename checks every span, so it takes one or two restores however many have the label. That's about 80 ms for 100,000 spans in 300,000 words (test/codebook.stet).

## Correcting the text
`document.correct(corrections, words, on_lost)` changes the text and keeps its labels. A `Correction` is a passage of the old text and its replacement, so an empty passage inserts and an empty replacement deletes. List them in the order of the text. They may touch but not overlap, and insertions at one place go in as listed. `words` has the corrected text.

```stet
import local/spans { Correction, Document, Drag, Passage, Rules, Words }

fn words_of(text: Str) -> Words { Words.split_where(text, char => char == ' ') }

fn main() {
  var document = Document.new(words_of("I met Ada on the nite shift"), Rules.new())
  _ = document.mark("Person", Drag { from: 6, to: 9 })  // Ada
  _ = document.mark("Work", Drag { from: 17, to: 27 })  // nite shift

  typo = Correction { passage: Passage { start: 17, end: 21 }, replacement: "night" }
  report = document.correct([typo], words_of("I met Ada on the night shift"))
  for span in report.changed {
    Console.print("Reread {span.label}: {document.phrase(span.id) else ""}")
  }
}
```
It prints `Reread Work: night shift`.

**Keep a correction as narrow as the change.** Each is taken as given, even if its replacement repeats old text. Replacing "the nite" by "the night" would leave Work on just "shift", and replacing the whole sentence would lose both spans.

A span keeps its id, its label, its links and whatever of its text wasn't replaced. It gains a replacement whose passage lay wholly within it, and an insertion that's strictly inside it. A correction that reaches past its edge takes away the part that they shared. The span then takes every new word that its text touches, and sheds any gap at its ends. So an empty list moves the spans onto new word boundaries in the same text. A span that touches no new word is lost.

**A word may be deleted and inserted, as a diff gives it,** in either order. A span gains every insertion at one of its ends if the same call has a deletion that lies wholly within the span and reaches that end. A deletion replaces some text by nothing. Such an insertion is taken for a replacement, even if it was meant to lie outside the span. If two spans gain the same insertion, the overlap rules apply as usual.

The call is all or nothing, and fails with the first `CorrectionError` that applies.

| Error | Why |
|-|-|
| `:bad_correction(index)` | It's the first that's backward, is outside the text, splits a character, or starts before the previous one ends. |
| `:wrong_text` | The text isn't what the corrections produce. |
| `:lost(ids)` | These spans would be lost. Pass `:remove` as `on_lost` to remove them and their links instead. |
| `:conflict(ids)` | Where these spans end up, they'd break the rules or put one label on one passage twice. Nothing is trimmed or merged to make room. |

Otherwise it returns a `Corrected`, with the spans whose phrase has `changed`, the `removed` spans as they were, and the `dropped_links` in the order they were made. Spans, here and in errors, are in their old reading order.

Afterward, lay out again and list the suggestions again. Save the corrected text along with the spans, since what was saved earlier has the earlier text's checksum, and is refused on this one. A call takes about as long as a restore, however many corrections it has, so put them all in one. That's about 60 ms for 5,000 of them, in 300,000 words with 100,000 spans (test/anonymize.stet). A refusal is as quick, even if wrong words put thousands of different labels on one passage (test/labels.stet). Only spans that share text and don't conflict are compared in pairs, which takes about a second for 10,000 of them on one word.

## Drawing
`document.layout(lines, lane_height)` takes each line's height, and a box for each word or piece of a word, in whole units of your choice. It returns a row for each line, stacked from y = 0 with room for its lanes. A span keeps its lane as it wraps. If you place the lines yourself, just use `row.lanes`. Lay out again after each edit.

A layout shows the document as it was, and only keeps a copy of the text and words that are in its boxes. So a layout for each page of a book takes about the memory of one for the whole book (test/pages.stet).

A bar that has its span's start (`has_start`) gives that handle's x as `start_x`, and likewise `end_x`. A bar without that end gives none. Use these and not the bar's edges, since right-to-left text starts on the right, and in mixed text an end may be in the middle. Set `is_right_to_left` on the boxes of such text.

A box may hold several words, but a bar is as wide as its boxes, and its handles are at their edges. A height that's out of range, such as 0, panics unless you check it with `Height.of`.

`layout.pick(point, selected)` handles a click on a bar or on the text, and `layout.offset_at(point)` gives the offset for a drag or a resize.

To mark a word that's clicked, use `layout.word_at(point)`, since the nearest offset may be where the next word starts:

```stet
if layout.word_at(point) is some(word) {
  _ = document.mark("Place", Drag { from: word.start, to: word.end })
}
```
That also serves a drag so short that both of its ends give the same offset. Pass the point where it began.

`word_at` gives the whole word, even from one piece of it. A box includes its left and top edges, but not its right and bottom ones. Within a box it goes by the character under the point, taking the bytes to be equally wide, and reading a right-to-left box from its right. It gives none between boxes, in a lane, on a blank line, off the layout, and on a character that's in no word.

On a text of 300,000 words with 100,000 spans (test/book.stet), an ordinary edit takes microseconds, laying out every line takes about 80 ms, and listing every suggestion about 500 ms, even if the labeled passages begin alike (test/transcript.stet). `remove`, `unlink`, `links_of` and a merge each look at every link, so calling one for every span takes about a second with 20,000 links. Joining those spans in pairs takes less than removing them (test/network.stet). A merge also has to move each link of the spans that it absorbs.

## What's proved
These hold for every document, including a restored one. All but the last assume that the call doesn't panic.
- **Spans.** Every span is nonempty, starts where a word starts, and ends where a word ends. No two break the rules, and every link joins two different spans that exist. Only a correction changes the words, and nothing changes the rules.
- **Ids.** Once a span is removed or merged away, its id never names a span again, even if the document is then saved and restored. Going back to an earlier save does free the ids that were given out after it.
- **No lost work.** A refused edit changes nothing. Apart from a correction or a rename, an accepted edit changes only its own span and those that it absorbs, which had its label and now lie within it. It reports those as `merged`, except the one whose id a new mark takes over.
- **Links.** A link is lost only if it's unlinked, if one of its spans is removed, or if its two spans merge. A removal, a merge or a correction reports exactly the links that it drops. A merge moves the others along with their spans, and two that become the same are kept as one, with no report. Only `link` makes a new one.
- **Marking and resizing.** A drag snaps to exactly the words that it touches, or to the word at its caret if it has no length. If the span would conflict with nothing there, that's where it goes, unless one end was dragged to or past the other, or it's new and all 2^63 ids are used up. It gets more than those words only if it may merge, and then only text that already had its label. It gets fewer only if it may trim, and the trim is reported. A resize never moves the other end inward.
- **Stepping.** An accepted step moves the end the way that was asked. If a move of one word conflicts with nothing, that's the move that it makes. The other end moves only if the step may merge, and then outward, over text that already had the label.
- **Renaming.** A rename is accepted exactly when no two spans would conflict afterward. Then every span with the old name has the new one. If it's refused, none is renamed. No id, passage, link or other label changes, and no span is lost or new. It returns exactly the spans that changed, once each and as they are now, by where they start and then the longer first.
- **Corrections.** A call is accepted exactly when its corrections are well placed and produce the given text, no span would be lost unless that's allowed, and no two spans conflict where they end up. Each span then has its id and label, and exactly the new words that touch the text it kept or gained. If there are none it's reported as removed, as it was. No span is new, and those reported as changed are exactly the survivors whose phrase differs. A span that no correction touches keeps its phrase, if it still starts and ends on word boundaries.
- **Picking.** `document.pick` chooses a span whenever one covers the offset. It takes the shortest, or the next after the selected one, and the newer of two with the same length.
- **Clicks.** `word_at` gives the document's word that's at the point, or none if there's no word there or the point isn't in a box. Where boxes overlap, the leftmost decides. It takes a box's bytes to be equally wide, so in a box with several words, its answer may not be the word on the screen.
- **Bars.** Rows are stacked from y = 0, each starting where the one above it ends. Two bars in one lane never overlap. Each box has a bar under its whole width for every span that has text in it, and every bar belongs to a span of the document.
- **Handles.** A bar has `start_x` exactly when it `has_start`. That x is an edge of a box that's over the bar and holds the span's first character: the edge where reading begins. Every box that holds that character has a bar under it with the start. The same goes for the end, at the edge where reading stops.
- **Suggestions.** A suggestion repeats its source's label and phrase, on whole words where the rules allow it, and holds that text as its `phrase`. They're listed in reading order. Listing them can't change a document, since those calls only read it. Accepting one adds exactly its mark, and succeeds exactly when `add` would and its passage still holds its phrase.
- **Saving.** Under the same words and rules, what `save` gives is never refused, and restores to the same spans and links and no others. Any other `Saved` is refused if its checksum isn't the text's, or it has a bad id or a span or link that breaks a rule, and otherwise comes back whole. The proof stops at that value, and doesn't cover its JSON.
- **Crashes and hangs.** Every call ends, and no index, lookup or sum in the package can fail, apart from a count that would overflow after 2^63 calls of `link`. That leaves five calls of `panic`. Four are checks on the package's own work, and it's only tested that they're never reached. The fifth is in `lane_top`, for a lane so far down that its position doesn't fit in an Int. Your own code also panics if it passes a height that's out of range, such as 0.

The laws about several calls are in proved.stet, and the other claims are beside their code.

## What's only tested
- Whether a conflicting mark is accepted after a trim or a merge, which part a trim keeps, which spans a merge absorbs, where a step lands if one word doesn't fit, which refusal an edit gets, and the order of spans and links. These are compared with a plain model, on random edits under random rules (tests/edits.tests). Steps are also compared with drags of the same end (tests/harms.tests).
- That merging is no slower than removing (test/network.stet), and that the first example's loop leaves nothing to suggest (tests/readme.tests).
- Which spans a refused rename names. That's compared with the same model. A rename's speed is compared with a restore's (test/codebook.stet).
- Which error a refused correction gets, which correction or spans it names, and that errors and reports list each span or link once and in order. Random corrections are compared with a plain version that follows each byte, and a deletion and an insertion with the replacement that they stand for (tests/corrections.tests). Bad ones are tried by example. Their speed is compared with a restore's (test/anonymize.stet and test/labels.stet).
- That a bar reaches no further than its span's boxes, that their order doesn't matter, which lane it takes, which box has a handle if several hold the same end, and what `layout.pick` chooses. These are compared with a plain version, under random boxes (tests/lanes.tests).
- That each lane is as high as you asked, and is where `lane_top` says (src/layout.tests).
- That left-to-right text uses no more lanes than its deepest stack.
- That no suggestion is missed or repeated, and that its source is the first matching span. These are compared with a search of every passage.
- Which box counts as the leftmost, and that marking what `word_at` gives labels the word that was clicked. Clicks on random text and boxes are compared with what's drawn there (tests/clicks.tests).
- Pointer offsets, a layout's memory, which boxes are refused, splitting a text into words, and the saved JSON.
