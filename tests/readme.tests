// Runs README.md's way to accept every suggestion, since callers copy it.

import spans { Document, Mark, Passage, Rules, Span, SpanId, Words }

const readme: [u8] = embed "../README.md"
const this_file: [u8] = embed "readme.tests"

fn accept_all(edit document: Document) {
  for suggestion in document.suggestions() { _ = document.accept(suggestion) }  // the other Ada
}

test "the loop that's tested here is the one in README.md" {
  body = this_file.cut_bytes("document: Document) \{\n").1?.cut_bytes("\n}\n").0
  expect body is some(lines) and readme.contains(lines)
}

fn spaced(text: Str) -> Words { Words.split_where(text, char => char == ' ') }

test "the loop skips a suggestion that conflicts with an earlier one, and goes on" {
  words = spaced("Ada Lovelace met Bo and Ada and then Ada Lovelace left Bo")
  var document = Document.new(words, Rules.new())
  for (start, end) in [(0, 12), (17, 19), (24, 27)] {
    _ = document.add(Mark { label: "Person", passage: Passage { start, end } })
  }

  listed = document.suggestions().map(suggestion => suggestion.mark.passage)
  expect listed.map(passage => (passage.start, passage.end)) == [(37, 49), (37, 40), (55, 57)]

  accept_all(edit document)
  expect document.spans()[3..] == [
    Span { id: SpanId(4), label: "Person", passage: listed[0] },
    Span { id: SpanId(5), label: "Person", passage: listed[2] },
  ]
}
