# spans
This is a Stet package for labeling passages of text, as researchers do when they code interviews. Your app supplies the words, the rules about which labels may overlap, and the place where each word is drawn. The package keeps the labeled passages, which it calls *spans*. It snaps drags to whole words, enforces the rules, links spans, suggests repeats of labeled phrases, and stacks the spans as bars under each line. It draws nothing itself, and does no input or output.

    I first met Ada Lovelace on the night shift. She said the
                [Person----]        [Work-----]           [Q-
    machines were never the problem, the silence was. After Ada
    -Quote-----------------------------------------]        [P-
                                     [Isolation----------------

That picture is from demo/main.stet, which you can try with `stet run demo/main.stet`.

## Labeling a text
Add the package with `stet add PATH_TO_THIS_FOLDER local/spans`. Then make a `Document` from your words and rules, mark it as the user drags, and lay it out to learn where the bars go.

```stet
import local/spans { Document, Drag, Line, Link, Rules, TextBox, Words }

fn main() {
  var rules = Rules.new()
  rules.set("Person", :inside, "Quote")

  // If you have a tokenizer, pass its passages to Words.new.
  words = Words.split_where("Ada said hello, and Ada left", char => char is ' ' | ',')
  var document = Document.new(words, rules)

  person = document.mark("Person", Drag { from: 1, to: 2 }).span.id       // Ada
  quote = document.mark("Quote", Drag { from: 0, to: 6 }, :trim).span.id  // Ada said
  _ = document.step(quote, :end, :later)                                  // Ada said hello
  document.link(Link { from: quote, kind: "said by", to: person })
  for suggestion in document.suggestions() {  // the other Ada
    // It may conflict with one that was just accepted.
    _ = document.accept(suggestion) catch _ { continue }
  }

  _ = document.mark("Place", Drag { from: 9, to: 12 }) catch refusal {
    Console.print("Refused: {refusal}")
  }

  // One line of text, in which each character is 8 wide.
  boxes =
    words.list.map(word => TextBox { passage: word, left: word.start * 8, right: word.end * 8 })
  for row in document.layout([Line { height: 16, boxes }], lane_height: 4).rows {
    for lane, bars in row.lanes {
      for bar in bars {
        Console.print("{bar.span.label}: x {bar.left} to {bar.right}, y {row.lane_top(lane)}")
      }
    }
  }
}
```
It prints:

    Refused: the rules don't allow that overlap with 1 span
    Quote: x 0 to 112, y 16
    Person: x 160 to 184, y 16
    Person: x 0 to 24, y 20

**Offsets count UTF-8 bytes,** so convert any that come from JavaScript or Python. A passage stops before its `end`. *Reading order* goes by where passages start, and puts the longer of two first.

## Rules
Any text can be a label. `Rules.new()` keeps all spans apart, and `Rules.new(:overlapping)` lets different labels overlap freely. `rules.set(first, relation, second)` makes an exception, which may be for a label and itself.

| Relation | What it allows |
|-|-|
| `:apart` | The two spans share no text. |
| `:inside`, `:around` | The first may lie within the second, or the second within the first. |
| `:nested` | Either may lie within the other. |
| `:overlapping` | They may overlap in any way. |

Spans on the same passage count as within each other, but one label can't be on one passage twice. Two spans that break any of this are in *conflict*.

## Editing
An edit that can't be made changes nothing, and fails with a `Refusal`, which names any spans that are in the way.

| Call on a `Document` | What it does |
|-|-|
| `mark(label, drag, on_conflict)` | It labels the words that a drag touches. `words.snap(drag)` previews them. |
| `add(mark)` | It adds an exact passage, as from an import. |
| `resize(id, side, offset, on_conflict)` | It drags one end of a span. |
| `step(id, side, direction, on_conflict)` | It moves one end by a word, for the keyboard, or else on to the nearest place where it can stop. |
| `relabel(id, label)`, `remove(id)` | They change a span's label, or remove the span and its links. |
| `link(link)`, `unlink(link)` | They add or remove a link, which has a direction and a kind. |
| `spans()`, `get(id)`, `phrase(id)`, `overlapping(passage)`, `links()`, `links_of(id)` | They read what's there. Spans are in reading order, and links in the order they were made. |
| `pick(offset, selected)` | It chooses the shortest span at an offset, or the next after `selected`, so that repeated clicks go through a stack. |
| `suggestions()`, `suggestions_from(id)`, `accept(suggestion)` | They list the repeats of labeled phrases that the rules would allow, and make one a span. |
| `save()`, `Document.restore(words, rules, saved)` | They give and take a value for `json.encode`. Restoring checks everything, so it's also the way to change the rules. |

`on_conflict` says what to do with a mark that breaks the rules. If that doesn't make it fit, it's refused. Otherwise the `Outcome` has the span, and says what was trimmed, merged or dropped.

| `on_conflict` | What happens to the mark |
|-|-|
| `:refuse` | It's refused. This is the default. |
| `:trim` | It's cut to the permitted part that starts nearest where the drag began, and the longest such. A resized span keeps its other end. |
| `:merge` | It absorbs the spans of its own label that it conflicts with, and takes over their links. |
| `:merge_and_trim` | It's merged and then trimmed, and only absorbs the spans that it still reaches. |

**Two listed suggestions can conflict with each other,** as "Ada Lovelace" and the "Ada" inside it do if both are a Person. So to accept them all, skip those that are refused, as the example does.

## Drawing and clicks
`document.layout(lines, lane_height)` takes each line's height, and a box for each word or piece of a word, in whole units of your choice. Set `is_right_to_left` on the boxes of text that runs that way. You get a row for each line, stacked from y = 0 with room for its lanes of bars, and a span keeps its lane as it wraps. If you place the lines yourself, just use `row.lanes`. A layout shows the document as it was, so lay out again after each edit.

Draw a span's handles at a bar's `start_x` and `end_x`, which are none if that end is in another bar. Don't use the bar's edges, since right-to-left text starts on the right, and in mixed text an end may be in the middle.

- `layout.pick(point, selected)` chooses a span for a click on a bar or on the text.
- `layout.offset_at(point)` gives the offset for a drag or a resize.
- `layout.word_at(point)` gives the whole word under a point, even from one piece of it. It gives none between boxes, in a lane, on a blank line, off the layout, and on a character that's in no word. A box includes its left and top edges, but not its right and bottom ones. Use this to mark a clicked word, or the one where a very short drag began, since the nearest offset may be where the next word starts.

## Renaming a label
`document.rename_label("Lonely", "Isolation")` renames every span whose label has exactly those bytes, and returns the spans that changed. The new name may be in use already, which makes two codes one. If no span has the old name, or the two are the same, nothing changes. Link kinds and suggestions that were already listed stay as they are, and a later mark may use the old name.

If spans would conflict under the new name, none is renamed, trimmed or merged. The call fails with `:conflict(ids)`, which names both sides of each conflict.

## Correcting the text
`document.correct(corrections, words, on_lost)` changes the text and keeps its labels, and `words` has the corrected text. A `Correction` is a passage of the old text and its replacement, as in `Correction { passage: Passage { start: 17, end: 21 }, replacement: "night" }`. An empty passage inserts, and an empty replacement deletes. List corrections in the order of the text. They may touch but not overlap, and insertions at one place go in as listed.

A span keeps whatever of its text wasn't replaced, and loses any part that it shared with a correction that reaches past its edge. It gains a replacement whose passage lay wholly within it, and an insertion that's strictly inside it. It also gains every insertion at an end that's reached by a deletion wholly within it, so a word may be deleted and inserted in either order, as a diff gives it. The span then takes every new word that its text touches, and sheds any gap at its ends. It's *lost* if it touches none. An empty list of corrections moves the spans onto new word boundaries in the same text.

The call is all or nothing, and fails with the first `CorrectionError` that applies.

| Error | What it means |
|-|-|
| `:bad_correction(index)` | This is the first that's backward, is outside the text, splits a character, or starts before the previous one ends. |
| `:wrong_text` | The text isn't what the corrections produce. |
| `:lost(ids)` | These spans would be lost. Pass `:remove` as `on_lost` to remove them and their links instead. |
| `:conflict(ids)` | These spans would conflict where they end up. Nothing is trimmed or merged to make room. |

Otherwise it returns the spans whose phrase has `changed`, the `removed` spans as they were, and the `dropped_links` in the order they were made. Spans, here and in errors, are in their old reading order. Afterward, lay out again, list the suggestions again, and save the new text with the spans, since an earlier save is refused on it.

## Limits
- A renamed span follows the new name's rules, so the old name's exceptions stop applying to it. To keep one, give it to the new name too, and restore the document under those rules before you rename.
- A correction is taken as given, even if it repeats old text, so keep it as narrow as the change. With a span on "nite shift", replacing "the nite" by "the night" leaves it on just "shift".
- An insertion at a span's deleted end goes to that span, even if it was meant to lie outside. If two spans gain the same one, they may conflict.
- A bar's lane, and so its row's height, can depend on which other lines are laid out.
- Where boxes touch and the direction changes, one x stands for two offsets. So `offset_at` at a handle may not give that span's own end.
- A box may hold several words, but a bar is as wide as its boxes, and its handles are at their edges. A box's bytes are taken to be equally wide, so in such a box `word_at` may not give the word on the screen.
- Going back to an earlier save frees the ids that were given out after it.
- A height that's out of range, such as 0, panics unless you check it with `Height.of`. So does `lane_top`, for a lane whose position doesn't fit in an Int. A count would also overflow after 2^63 calls of `link`.

## Costs
These are rough times for a text of 300,000 words with 100,000 spans.

| Job | Cost |
|-|-|
| An ordinary edit | It takes microseconds. |
| Laying out every line | It takes 80 ms. A layout keeps only the text in its boxes, so one for each page takes about the memory of one for the whole book. |
| Listing every suggestion | It takes 500 ms, even if the labeled passages begin alike. |
| A rename | It takes 80 ms, or one or two restores, however many spans have the label. |
| A call of `correct` | It takes 60 ms, or about a restore, whether it has one correction or 5,000, so put them all in one call. A refusal is as quick. |

A rename or a correction compares spans in pairs if they share text and don't conflict, which takes about a second for 10,000 on one word.

`remove`, `unlink`, `links_of` and a merge each look at every link, so with 20,000 links, calling one for every span takes about a second. A merge also moves each link of the spans that it absorbs, but joining those spans in pairs takes less time than removing them.

## What's proved
`stet prove` shows that these hold for every document, including a restored one. All but the last assume that the call doesn't panic. The laws about several calls are in proved.stet, and the other claims are beside their code.
- **Spans.** Every span is one or more whole words, and no two conflict. Every link joins two different spans that exist. Only a correction changes the words, and nothing changes the rules.
- **Ids.** Once a span is gone, its id never names a span again, even after a save and a restore.
- **No lost work.** A refused edit changes nothing. Apart from a correction or a rename, an accepted edit changes only its own span and those that it absorbs, which had its label and now lie within it. It reports those as `merged`, except the one whose id a new mark takes over.
- **Links.** Only `link` makes a link. One is lost only if it's unlinked, one of its spans is removed, or its two spans merge, and the last two are reported exactly. A merge moves the others with their spans, and keeps two that become the same as one, with no report.
- **Marking and resizing.** A drag snaps to exactly the words that it touches, or to the word at its caret if it has no length. The span goes there if it conflicts with nothing, unless one end was dragged to or past the other, or it's new and all 2^63 ids are used up. It gets more words only if it may merge, and then only text that already had its label. It gets fewer only if it may trim, and the trim is reported. A resize never moves the other end inward.
- **Stepping.** An accepted step goes the way that was asked, and by one word if that conflicts with nothing. The other end moves only if the step may merge, and then outward, over text that already had the label.
- **Renaming.** A rename is accepted exactly when no spans would conflict afterward. Every span with the old name then has the new one, and no id, passage, link or other label changes. It returns exactly the spans that changed, as they are now, once each and in reading order.
- **Corrections.** A call is accepted exactly when none of the four errors applies. Each span then has its id, its label and exactly the new words that touch the text it kept or gained, or else is reported as removed. No span is new, and exactly those whose phrase differs are reported as changed. An untouched span keeps its phrase, if it still starts and ends on word boundaries.
- **Picking.** `document.pick` chooses a span whenever one covers the offset. It takes the shortest, or the next after the selected one, and the newer of two with the same length.
- **Clicks.** `word_at` gives the document's word at the point, taking a box's bytes to be equally wide, or none if the point isn't on a word in a box. Where boxes overlap, the leftmost decides.
- **Bars.** Rows are stacked from y = 0, each starting where the one above it ends. Two bars in one lane never overlap. Each box has a bar under its whole width for every span that has text in it, and every bar belongs to a span of the document.
- **Handles.** Every box that holds a span's first character has a bar under it that `has_start`. A bar has `start_x` exactly when it `has_start`, and that x is where reading begins in such a box over the bar. The same goes for the end, where reading stops.
- **Suggestions.** A suggestion repeats its source's label and phrase, on whole words where the rules allow it. They're listed in reading order, by calls that only read the document. Accepting one adds exactly its mark, and succeeds exactly when `add` would and its passage still holds its `phrase`.
- **Saving.** Under the same words and rules, what `save` gives restores to the same spans and links. Any other `Saved` is refused if its checksum isn't the text's, or it has a bad id, span or link, and otherwise comes back whole.
- **Crashes and hangs.** Every call ends. Apart from the panics under Limits, nothing can crash but four checks on the package's own work.

## What's only tested
`stet test --scripts` runs all of these.
- Random edits are compared with a plain model. That checks whether a mark fits after a trim or a merge, which part a trim keeps, which spans a merge absorbs, where a longer step lands, which refusal an edit or a rename gets and whom it names, and the order of spans and links.
- Random corrections are compared with a version that follows each byte. That checks which error a call gets, and that errors and reports list each span or link once and in order. Badly placed corrections are tried by example.
- Random boxes are compared with a plain layout. That checks that a bar reaches no further than its span's boxes, which lane it takes, which box is the leftmost or has a handle, that the boxes' order doesn't matter, what `layout.pick` chooses, and that marking a clicked word labels it.
- Suggestions are compared with a search of every passage. That checks that none is missed or repeated, and that its source is the first matching span.
- Other tests cover pointer offsets, the height and number of lanes, which boxes are refused, splitting a text into words, the saved JSON, the wording of errors, the example in this file, and that those four checks never fail.
- The costs are measured, and not proved. The scripts check some of them by comparing one job's time or memory with another's.

## Where things are
- spans.stet lists what the package offers, and NOTES.md has its finer rules.
- src/ has the code, with each file's own tests beside it.
- tests/ has the tests that call the package as a user would, most of them on random input, and the plain models.
- test/ has the scripts, which are built programs that check answers, speed and memory on a book-length text.
- demo/ has the example, and the program that draws the picture at the top.
