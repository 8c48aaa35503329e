// Checks that refusing a correction costs about a restore, even with many different labels. Times
// are compared with each other, so the speed of the machine doesn't matter.

import spans { Document, Mark, Passage, Rules, SpanId, Words }

const word_count = 300_000
const span_count = word_count / 3

// Every third word has a span, and they take the labels in turn.
fn coded(label_count: Int) -> Document {
  text = List.filled_by(word_count, at => "w{at}").join(" ")
  var document = Document.new(Words.split_where(text, char => char == ' '), Rules.new())
  for at in 0..span_count {
    _ = document.add(Mark { label: "Code{at % label_count}", passage: document.words.list[at * 3] })
  }

  document
}

fn time_to_restore(document: Document) -> Duration {
  saved = document.save()
  start = Clock.monotonic()
  restored = Document.restore(document.words, document.rules, saved)
  elapsed = Clock.monotonic() - start
  if restored.spans() != saved.spans { panic("expected every span to come back") }
  elapsed
}

// The whole text is to be one word.
fn time_to_refuse(take document: Document) -> Duration {
  before = document.save()
  text = copy document.words.text
  words = Words.new(text, [Passage { start: 0, end: text.size }])
  start = Clock.monotonic()
  _ = document.correct([], words) catch :conflict(ids) {
    elapsed = Clock.monotonic() - start
    if ids != List.filled_by(span_count, at => SpanId(at + 1)) {
      panic("expected every span to be named, in order")
    }

    if document.save() != before or document.words.list.size != word_count {
      panic("expected the document to be as it was")
    }

    return elapsed
  }

  panic("expected a conflict")
}

fn main() {
  document = coded(1_000)
  restore = time_to_restore(document)
  refusal = time_to_refuse(document)
  Console.print("restore: {restore}, refusal: {refusal}")
  if refusal > restore * 4 + 200ms { panic("refusing is much slower than restoring") }
}
