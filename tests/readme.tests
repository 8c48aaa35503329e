// Runs README.md's way to accept every suggestion, since callers copy it.

import random
import spans { Document, Mark, Passage, Rules, Span, SpanId }
import /src/samples { spaced }
import ./random_rules { random_rules }

const readme: [u8] = embed "../README.md"
const this_file: [u8] = embed "readme.tests"

fn accept_all(edit document: Document) {
  for suggestion in document.suggestions() {  // the other Ada
    // It may conflict with one that was just accepted.
    _ = document.accept(suggestion) catch _ { continue }
  }
}

test "the loop that's tested here is the one in README.md" {
  body = this_file.cut_bytes("document: Document) \{\n").1?.cut_bytes("\n}\n").0
  expect body is some(lines) and readme.contains(lines)
}

test "the loop skips a suggestion that conflicts with an earlier one, and goes on" {
  words = spaced("Ada Lovelace met Bo and Ada and then Ada Lovelace left Bo")
  var document = Document.new(words, Rules.new())
  for (start, end) in [(0, 12), (17, 19), (24, 27)] {
    _ = document.add(Mark { label: "Person", passage: Passage { start, end } })
  }

  listed = document.suggestions().map(suggestion => suggestion.mark.passage)
  expect listed.map(passage => (passage.start, passage.end)) == [(37, 49), (37, 40), (55, 57)]

  accept_all(edit document)
  expect document.spans()[3..] == [
    Span { id: SpanId(4), label: "Person", passage: listed[0] },
    Span { id: SpanId(5), label: "Person", passage: listed[2] },
  ]
}

// With only two words, most phrases repeat, and their suggestions overlap.
test "the loop runs to its end on any document, and leaves nothing to suggest" (seed: u64) {
  var rng = random.new(seed)
  labels: List<Text> = ["A", "B"]
  rules = random_rules(edit rng, labels)
  words = spaced(List.filled_by(30, _ => ["a", "b"][rng.below(2)]).join(" "))
  var document = Document.new(words, rules)
  for _ in 0..rng.below(6) {
    first = rng.below(words.list.size - 2)
    passage = words.list[first].joined(words.list[first + rng.below(3)])
    _ = document.add(Mark { label: labels[rng.below(2)], passage }) catch :conflict(_) { continue }
  }

  accept_all(edit document)
  expect document.suggestions() == []
}
