// Checks that merging spans costs no more than removing them, in a document with many links.
// Times are compared with each other, so the speed of the machine doesn't matter.

import spans { Document, Drag, Link, Mark, Rules, SpanId, Words }

const span_count = 20_000

// Each of the first words is a Term, which is linked to the one three words on.
fn linked() -> Document {
  text = List.filled_by(300_000, at => "w{at}").join(" ")
  var document = Document.new(Words.split_where(text, char => char == ' '), Rules.new())
  for at in 0..span_count {
    _ = document.add(Mark { label: "Term", passage: document.words.list[at] })
  }

  for at in 0..span_count {
    document.link(Link {
      from: SpanId(at + 1),
      kind: "next",
      to: SpanId((at + 3) % span_count + 1),
    })
  }

  document
}

fn time_to_remove(take document: Document) -> Duration {
  start = Clock.monotonic()
  for at in 0..span_count { document.remove(SpanId(at + 1)) }
  Clock.monotonic() - start
}

fn time_to_merge_pairs(take document: Document) -> Duration {
  words = copy document.words.list
  start = Clock.monotonic()
  for at in 0..span_count by 2 {
    _ = document.mark("Term", Drag { from: words[at].start, to: words[at + 1].end }, :merge)
  }

  elapsed = Clock.monotonic() - start
  if document.spans().size != span_count / 2 or document.links().size != span_count {
    panic("expected half the spans, and every link")
  }

  elapsed
}

fn main() {
  document = linked()
  removals = time_to_remove(document)
  merges = time_to_merge_pairs(document)
  Console.print("removals: {removals}, merges: {merges}")
  if merges > removals + 200ms { panic("merging is slower than removing") }
}
