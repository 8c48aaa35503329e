// A small document, and ways to name its passages by their text.

import ./alignment { Correction }
import ./document { Document, Line, Link, Span, TextBox }
import ./marks { SpanId }
import ./passage { Passage }
import ./rules { Mark, Rules }
import ./words { Drag, Words }

// A Person may lie inside a Quote, a Theme may overlap a Quote, and Phrases nest in each other.
pub fn sample_rules() -> Rules {
  var rules = Rules.new()
  rules.set("Person", :inside, "Quote")
  rules.set("Theme", :overlapping, "Quote")
  rules.set("Phrase", :nested, "Phrase")
  rules
}

pub fn spaced(text: Str) -> Words { Words.split_where(text, char => char == ' ') }

pub fn sample(text: Str = "a b c d e f g h") -> Document {
  Document.new(spaced(text), sample_rules())
}

pub fn fix(start: Int, end: Int, replacement: Str) -> Correction {
  Correction { passage: Passage { start, end }, replacement }
}

pub fn span(id: Int, label: Str, start: Int, end: Int) -> Span {
  Span { id: SpanId(id), label, passage: Passage { start, end } }
}

pub fn next(from: Int, to: Int) -> Link {
  Link { from: SpanId(from), kind: "next", to: SpanId(to) }
}

pub fn text_box(start: Int, end: Int, left: Int, right: Int) -> TextBox {
  TextBox { passage: Passage { start, end }, left, right }
}

// The first place where the text has this phrase.
pub fn passage_of(document: Document, phrase: Str) -> Passage {
  start = document.words.text.find_bytes(phrase) else panic("the phrase is in the text")
  Passage { start, end: start + phrase.size }
}

pub fn over(document: Document, phrase: Str) -> Drag {
  passage = passage_of(document, phrase)
  Drag { from: passage.start, to: passage.end }
}

pub fn put(edit document: Document, label: Str, phrase: Str) -> ignorable SpanId {
  document.add(Mark { label, passage: passage_of(document, phrase) }).id
}

// Lists the spans, as in "Quote(a b) Person(b)".
pub fn summary(document: Document) -> Text {
  document.spans().map(span => "{span.label}({document.phrase(span.id) else "?"})").join(" ")
}

// Wraps the text after every few words. A byte is 10 wide, and a line is 20 high.
pub fn wrapped(document: Document, words_per_line: Int) -> List<Line> {
  document.words.list.chunks(words_per_line).map(words => {
    margin = words[0].start
    boxes = words.map(passage => {
      TextBox { passage, left: (passage.start - margin) * 10, right: (passage.end - margin) * 10 }
    })

    Line { height: 20, boxes }
  })
}
