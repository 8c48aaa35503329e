// Checks that merging spans costs no more than removing them, in a document with many links,
// however they're linked and whichever edit merges them. Times are compared with each other, so the
// speed of the machine doesn't matter.

import spans { Document, Drag, Link, Mark, Rules, SpanId, Words }
import unix { Process }

const span_count = 20_000

// Each span is linked to the one three words on, to the first, or to the one that it'll merge with.
table Shape | links_left: Int {
  ring      | 20_000
  star      | 9_999
  pairs     | 0
}

type Way = mark | resize | step

// Each of the first words is a Term.
fn linked(shape: Shape) -> Document {
  text = List.filled_by(300_000, at => "w{at}").join(" ")
  var document = Document.new(Words.split_where(text, char => char == ' '), Rules.new())
  for at in 0..span_count {
    _ = document.add(Mark { label: "Term", passage: document.words.list[at] })
  }

  for at in 0..span_count {
    to = match shape {
      :ring => (at + 3) % span_count
      :star => 0
      :pairs => at ^ 1
    }

    if to != at {
      document.link(Link { from: SpanId(at + 1), kind: "next", to: SpanId(to + 1) })
    }
  }

  document
}

// Other scripts run beside this one, and would disturb a time by the clock.
fn processor_time() -> Duration {
  :ok(user, system, _) = Process.resource_usage() else panic("the system reports its time")
  Duration.from_ms((user + system) / 1_000)
}

fn time_to_remove(take document: Document) -> Duration {
  start = processor_time()
  for at in reverse 0..span_count { document.remove(SpanId(at + 1)) }
  processor_time() - start
}

fn time_to_merge_pairs(take document: Document, way: Way, links_left: Int) -> Duration {
  words = copy document.words.list
  start = processor_time()
  for at in 0..span_count by 2 {
    _ = match way {
      :mark => document.mark("Term", Drag { from: words[at].start, to: words[at + 1].end }, :merge)
      :resize => document.resize(SpanId(at + 1), :end, words[at + 1].end, :merge)
      :step => document.step(SpanId(at + 2), :start, :earlier, :merge)
    }
  }

  elapsed = processor_time() - start
  if document.spans().size != span_count / 2 or document.links().size != links_left {
    panic("expected half the spans, and {links_left} links")
  }

  elapsed
}

fn main() {
  for shape in Shape.all {
    document = linked(shape)
    removals = time_to_remove(document)
    for way in Way.all {
      merges = time_to_merge_pairs(copy document, way, shape.links_left)
      Console.print("{shape}, by {way}: {merges}, against {removals} for removals")
      if merges > removals + 200ms { panic("merging is slower than removing") }
    }
  }
}
