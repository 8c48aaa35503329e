// The long coded text that the scripts work on. This file has no main, so it isn't run itself.

import spans { Document, Drag, Line, Link, Mark, Rules, SpanId, TextBox, Words }

pub const word_count = 300_000

// That's one for every third word.
pub const span_count = word_count / 3

const words_per_line = 12

// Joins the pieces with spaces, and makes a word of whatever lies between two spaces.
pub fn words_from(pieces: [Text]) -> Words {
  Words.split_where(pieces.join(" "), char => char == ' ')
}

pub fn long_text(word_at: fn(Int) -> Text) -> Words {
  words_from(List.filled_by(word_count, word_at))
}

// The text is "w0 w1 w2 …", with no word twice.
pub fn numbered_words() -> Words { long_text(at => "w{at}") }

pub fn label_word(edit document: Document, label: Str, at: Int) -> ignorable SpanId {
  document.add(Mark { label, passage: document.words.list[at] }).id
}

// Every third of the numbered words has a span, and `label_of` gives the label of the nth.
pub fn coded(rules: Rules, label_of: fn(Int) -> Text) -> Document {
  var document = Document.new(numbered_words(), rules)
  for nth in 0..span_count { label_word(edit document, label_of(nth), nth * 3) }
  document
}

// These labels may lie inside a Part, and all others stay apart.
pub fn inside_a_part(labels: [Str]) -> Rules {
  var rules = Rules.new()
  for label in labels { rules.set(label, :inside, "Part") }
  rules
}

// Span 1 is a Part that has the whole text, and every third word is a Term that's linked to it.
// Each Term is marked `stride` Terms on from the last, so a large prime marks them out of order.
pub fn linked_terms(take words: Words, take rules: Rules, stride: Int = 1) -> Document {
  var document = Document.new(words, rules)
  whole = document.mark("Part", Drag { from: 0, to: document.words.text.size }).span.id
  for nth in 0..span_count {
    term = label_word(edit document, "Term", nth * stride % span_count * 3)
    document.link(Link { from: term, kind: "in", to: whole })
  }

  document
}

// A byte is 1 wide, and a line is 20 high.
pub fn wrapped(words: Words) -> List<Line> {
  words.list.chunks(words_per_line).map(line => {
    margin = line[0].start
    boxes = line.map(passage => {
      TextBox { passage, left: passage.start - margin, right: passage.end - margin }
    })

    Line { height: 20, boxes }
  })
}

pub fn time_to_restore(document: Document) -> Duration {
  saved = document.save()
  start = Clock.monotonic()
  restored = Document.restore(document.words, document.rules, saved)
  elapsed = Clock.monotonic() - start
  if restored.spans() != saved.spans { panic("expected every span to come back") }
  elapsed
}
