# Reviews

## 2027-01-09, at 6681ed6
One bug, which is of speed. I found no wrong answer, lost data or panic that the documents don't already allow.

### What I tried
All of it was from a separate program that added the package with `stet add`.
- README.md's two whole programs, which print what it says.
- 60,000 random documents under random rules, with Hebrew, Chinese, emoji, combining accents, touching words, CR LF and an empty label. Trims and suggestions were compared with a search of every passage, steps with drags, and `:merge_and_trim` with each half alone. Word-for-word corrections were compared with their known answer, and then renamed, saved as JSON and restored. Wrapped lines, running each way, were checked for lanes, handles and clicks.
- An empty text, and the least and greatest Int as offsets, box edges and points. Saved JSON that's cut at every byte, written twice, or has a missing, null or repeated field, all of which is refused.
- 300,000 words, with 100,000 overlapping codes, with 200 labels on the whole text, and with one word repeated. No call took more than 8 s. Laying it all out as a single right-to-left line took 18 s, but no screen has such a line.

### Bug 1: merging in a document with many links takes over ten times what README.md says
- **Input.** The text is "w0 w1 … w299999", split at spaces, under `Rules.new()`. Add a Term on each of the first n words. For each i from 0 to n - 1, link span i + 1 to span (i + 3) % n + 1. Then join the Terms in pairs: for each even i below n, `mark("Term", drag, :merge)` over words i and i + 1.
- **Right answer.** About a second or less for n = 20,000. README.md says that `remove`, `unlink`, `links_of` and a merge each look at every link, "so calling one for every span takes about a second with 20,000 links", and this is only one merge for every two spans.
- **What it did.** The spans and links came out in the right numbers, but it took 12 to 13 s. The other three calls took 0.6 to 1.6 s for every span, and the same merges with no links took 0.01 s. For n = 100,000, which is as many links as test/book.stet has, the merges took 7 minutes, against 0.06 s with no links.

### For the owner to decide
These follow README.md or NOTES.md, but could hurt a user. I saw each one.
1. **A rename silently takes spans out from under their rules.** Start from `Rules.new(:overlapping)`, with Person `:apart` from Place. A Place on a Person is refused. Rename Person to People, which is accepted, and the same Place is now accepted too. NOTES.md's open question only covers the case where the rename is refused.
2. **Two codes can't be made one if they overlap anywhere,** as codes that mean the same thing are likely to. Under `Rules.new(:overlapping)`, with Lonely on "felt alone" and Isolation on "alone at night", renaming Lonely to Isolation is refused. This is NOTES.md's open question.
3. **A box with several words gives wrong clicks.** Draw "Иван met Ada" as one box from x = 0 to 120, so that each character is 10 wide, with a Person on "Ada". `word_at` gives "Иван" on the m of "met" (x = 55), and none on its e (x = 65), though NOTES.md's rule 9 says that a click gives that word and no other. `layout.pick` selects the Person anywhere in the box. Resizing to the offset at its start handle, without moving, makes it the whole phrase.
4. **A suggestion from before a correction can label another occurrence.** In "May saw May in May", mark the first as Person, and keep the suggestion on 8–11. Delete 4–11, and accept it. The month is now a Person.
5. **Going back to an earlier save uses ids again,** which matters if an app undoes that way and keeps its own notes by id. Save, mark "Ada" as span 1, remove it, restore, and mark "Bo". That's span 1 too.
6. **An `Outcome` doesn't tell all that a merge did,** so an app that mirrors the document from it can go wrong. A mark that absorbs one span has that span's id and an empty `merged`, just as a new span has an empty one. If two merged spans each had the same kind of link to a third, one link is left and `dropped_links` is empty.
7. **Links are slow in bulk even without a merge.** In bug 1's document with n = 100,000, `links_of` for every span took 22 to 24 s, and removing every span took 50 s.
8. **A line of height 0 panics in the caller,** and an app may measure that for a blank or hidden line.

Spans saved for "the plumless boy" also restore onto "the buckeroo boy", which has the same checksum. The owner has already said that the checksum is enough.
