# Reviews

## 2027-01-09, at 6681ed6
One bug, which is of speed. I found no wrong answer, lost data or panic that the documents don't already allow.

### What I tried
All of it was from a separate program that added the package with `stet add`.
- README.md's two whole programs, which print what it says.
- 60,000 random documents under random rules, with Hebrew, Chinese, emoji, combining accents, touching words, CR LF and an empty label. Trims and suggestions were compared with a search of every passage, steps with drags, and `:merge_and_trim` with each half alone. Word-for-word corrections were compared with their known answer, and then renamed, saved as JSON and restored. Wrapped lines, running each way, were checked for lanes, handles and clicks.
- An empty text, and the least and greatest Int as offsets, box edges and points. Saved JSON that's cut at every byte, written twice, or has a missing, null or repeated field, all of which is refused.
- 300,000 words, with 100,000 overlapping codes, with 200 labels on the whole text, and with one word repeated. No call took more than 8 s. Laying it all out as a single right-to-left line took 18 s, but no screen has such a line.

### Bug 1: merging in a document with many links takes over ten times what README.md says
- **Input.** The text is "w0 w1 … w299999", split at spaces, under `Rules.new()`. Add a Term on each of the first n words. For each i from 0 to n - 1, link span i + 1 to span (i + 3) % n + 1. Then join the Terms in pairs: for each even i below n, `mark("Term", drag, :merge)` over words i and i + 1.
- **Right answer.** About a second or less for n = 20,000. README.md says that `remove`, `unlink`, `links_of` and a merge each look at every link, "so calling one for every span takes about a second with 20,000 links", and this is only one merge for every two spans.
- **What it did.** The spans and links came out in the right numbers, but it took 12 to 13 s. The other three calls took 0.6 to 1.6 s for every span, and the same merges with no links took 0.01 s. For n = 100,000, which is as many links as test/book.stet has, the merges took 7 minutes, against 0.06 s with no links.

### For the owner to decide
These follow README.md or NOTES.md, but could hurt a user. I saw each one.
1. **A rename silently takes spans out from under their rules.** Start from `Rules.new(:overlapping)`, with Person `:apart` from Place. A Place on a Person is refused. Rename Person to People, which is accepted, and the same Place is now accepted too. NOTES.md's open question only covers the case where the rename is refused.
2. **Two codes can't be made one if they overlap anywhere,** as codes that mean the same thing are likely to. Under `Rules.new(:overlapping)`, with Lonely on "felt alone" and Isolation on "alone at night", renaming Lonely to Isolation is refused. This is NOTES.md's open question.
3. **A box with several words gives wrong clicks.** Draw "Иван met Ada" as one box from x = 0 to 120, so that each character is 10 wide, with a Person on "Ada". `word_at` gives "Иван" on the m of "met" (x = 55), and none on its e (x = 65), though NOTES.md's rule 9 says that a click gives that word and no other. `layout.pick` selects the Person anywhere in the box. Resizing to the offset at its start handle, without moving, makes it the whole phrase.
4. **A suggestion from before a correction can label another occurrence.** In "May saw May in May", mark the first as Person, and keep the suggestion on 8–11. Delete 4–11, and accept it. The month is now a Person.
5. **Going back to an earlier save uses ids again,** which matters if an app undoes that way and keeps its own notes by id. Save, mark "Ada" as span 1, remove it, restore, and mark "Bo". That's span 1 too.
6. **An `Outcome` doesn't tell all that a merge did,** so an app that mirrors the document from it can go wrong. A mark that absorbs one span has that span's id and an empty `merged`, just as a new span has an empty one. If two merged spans each had the same kind of link to a third, one link is left and `dropped_links` is empty.
7. **Links are slow in bulk even without a merge.** In bug 1's document with n = 100,000, `links_of` for every span took 22 to 24 s, and removing every span took 50 s.
8. **A line of height 0 panics in the caller,** and an app may measure that for a blank or hidden line.

Spans saved for "the plumless boy" also restore onto "the buckeroo boy", which has the same checksum. The owner has already said that the checksum is enough.

## 2027-01-09, a second look, at f41dbeb
One more bug, also of speed. I found no wrong answer, lost data or panic that the documents don't already allow. The code hasn't changed since the review above, so its bug is still open.

### What I tried
I kept to what that review didn't try, from a separate program that added the package with `stet add`.
- 20,000 random sessions of up to 60 marks, resizes, steps, links, removals, relabels and renames, with words of up to 300 bytes. Each was also run on a copy that went through JSON after every edit, on the text moved right by up to 300 bytes, and on its mirror image. All four always agreed.
- Those documents in mixed directions, with gaps between the boxes. A line laid out alone gave the same clicks and offsets as in the whole layout, and the offset at every handle was its span's own end.
- Times and memory as one thing grows: the number of labels, the number of pages laid out, and the depth of nesting. With 2,000 replies nested in each other, or 5,000 labels on the word "she", no call took more than 10 s.
- Corrections as a diff would give them, accepting every suggestion, scrolling, restoring under new words or rules, and control characters in labels and link kinds.
- The demo, `stet release` in a scratch clone, and `stet prove deps` in the caller, all of which work.

### Bug 1: with many labels, refusing a correction can take minutes where README.md says about a restore
- **Input.** The text is "w0 w1 … w299999", split at spaces, under `Rules.new()`. For each i below 100,000, add the label "Code {i % k}" on word 3 * i. Then call `correct([], words)`, where `words` has the whole text as one word. That's test/anonymize.stet's refusal, but with k labels on the short spans in place of one.
- **How a user gets there.** It takes the wrong words, as when README.md's `words_of`, which splits at spaces, is given Chinese. So I also tried 300,000 Chinese characters, each a word, under `Rules.new(:overlapping)`. It had a span on the first 20 of every 100, with k labels in turn, and was corrected with `words_of` its own text.
- **Right answer.** `:conflict`, in some tens of milliseconds. README.md says that "a call takes about as long as a restore", and these documents restore in 16 to 32 ms, or 4 ms for the Chinese.
- **What it did.** It refused, and named the right number of spans, but only after these times. Twice the labels take four times as long.

| k | "w0 w1 …" | Chinese |
|-|-|-|
| 1 | 0.008 s | |
| 200 | 1.4 s | 0.55 s |
| 1,000 | 38 s | 19 s |
| 2,000 | 158 s | |

### For the owner to decide
These break nothing that README.md or NOTES.md says, but could hurt a user. I saw each one.
1. **Every `Layout` takes as much memory as the whole text,** however few lines it has, and README.md doesn't say so. Take bug 1's 2.3 MB document, at 12 words a line. One layout of all of it took 35 ms, and the program peaked at 69 MB. Keeping one for each 40-line page, to answer its clicks, took 1.4 GB. One for each 10-line paragraph took 5.5 GB. Laying out a line at a time, and keeping none, took 4 s.
2. **README.md's loop that accepts every suggestion stops partway on ordinary text.** In "Ada Lovelace met Bo and Ada and then Ada Lovelace left Bo", mark 0–12, 17–19 and 24–27 as Person. The loop accepts the second "Ada Lovelace", fails on the "Ada" inside it, and never reaches the last "Bo". README.md doesn't warn that two listed suggestions can conflict.
3. **A word that's corrected by a deletion and an insertion, as a diff gives it, can drop out of its span.** In "on the night shfit", with Work on 7–18, delete 13–18 and insert "shift" at 18. Work is left on just "night". It's listed in `changed`, as it would be if it had kept the word. Inserting first saves a last word, but loses a first one.
4. **Grabbing a handle without moving can resize its span, where boxes touch and the direction changes.** Draw "我说سلام了" with a box for each word, at x = 0–20, 20–40, 40–80 (right to left) and 80–100, and mark "说". Its `end_x` is 40, where `offset_at` gives 14 and not 6, so resizing to there adds the Arabic word. The same happens in English and Hebrew if the boxes include their spaces.
5. **Bars change lanes, and rows change height, as the user scrolls,** if the app lays out only the lines on screen. In "aa bb cc dd ee ff" at two words a line, put A on 0–5 and B on 3–17, overlapping. On the second line B is in lane 1, but in lane 0 once the first line is left out.
6. **One step inward can take off nearly all of a span.** In "a b c d e f g h", let a Quote on all of it lie `:around` a Story on "b" to "h". One step of the Quote's end leaves it on just "a".
7. **A phrase isn't suggested where it runs over a line break,** as in a hard-wrapped transcript. "night shift" suggests nothing for those words with a newline or a no-break space between them.
