// Checks that merging spans costs no more than removing them, in a document with many links,
// however they're linked and whichever edit merges them. A shared machine can halve its speed from
// one second to the next, so the two jobs take short turns, and any such change slows both alike.

import spans { Document, Drag, Link, Rules, SpanId }
import unix { Process }
import ./long_text { label_word, numbered_words }

const term_count = 20_000
const spans_per_turn = 100

// Each span is linked to the one three words on, to the first, or to the one that it'll merge with.
table Shape | links_left: Int {
  ring      | 20_000
  star      | 9_999
  pairs     | 0
}

type Way = mark | resize | step

// Each of the first words is a Term.
fn linked(shape: Shape) -> Document {
  var document = Document.new(numbered_words(), Rules.new())
  for at in 0..term_count { label_word(edit document, "Term", at) }
  for at in 0..term_count {
    to = match shape {
      :ring => (at + 3) % term_count
      :star => 0
      :pairs => at ^ 1
    }

    if to != at {
      document.link(Link { from: SpanId(at + 1), kind: "next", to: SpanId(to + 1) })
    }
  }

  document
}

// Other scripts run beside this one, and would disturb a time by the clock.
fn processor_micros() -> Int {
  :ok(user, system, _) = Process.resource_usage() else panic("the system reports its time")
  user + system
}

// Joins the span on a word with the one on the next.
fn merge_pair(edit document: Document, at: Int, way: Way) {
  pair = document.words.list[at].joined(document.words.list[at + 1])
  _ = match way {
    :mark => document.mark("Term", Drag { from: pair.start, to: pair.end }, :merge)
    :resize => document.resize(SpanId(at + 1), :end, pair.end, :merge)
    :step => document.step(SpanId(at + 2), :start, :earlier, :merge)
  }
}

fn check(shape: Shape, way: Way) {
  var merged = linked(shape)
  var emptied = copy merged
  var merges = 0, removals = 0
  for first in 0..term_count by spans_per_turn {
    start = processor_micros()
    for at in first..first + spans_per_turn by 2 { merge_pair(edit merged, at, way) }
    halfway = processor_micros()
    for at in first..first + spans_per_turn { emptied.remove(SpanId(term_count - at)) }
    merges += halfway - start
    removals += processor_micros() - halfway
  }

  if merged.spans().size != term_count / 2 or merged.links().size != shape.links_left {
    panic("expected half the spans, and {shape.links_left} links")
  }

  Console.print("{shape}, by {way}: {merges / 1_000}ms, against {removals / 1_000}ms for removals")
  if merges > removals { panic("merging is slower than removing") }
}

fn main() {
  for shape in Shape.all {
    for way in Way.all { check(shape, way) }
  }
}
