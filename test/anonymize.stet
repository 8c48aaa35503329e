// Checks that correcting a long text costs about a restore, however many corrections there are.
// Times are compared with each other, so the speed of the machine doesn't matter.

import spans { Correction, Document, Drag, Link, Mark, Passage, Rules, Words }

const word_count = 300_000
const name_count = 5_000
const words_per_name = word_count / name_count

// The first few mentions of Ada are anonymized.
fn interview(anonymized: Int) -> Words {
  words = List.filled_by(word_count, at => {
    if at % words_per_name != 0 { return "w{at % 9_973}" }
    if at / words_per_name < anonymized { "Participant 1" } else { "Ada" }
  })

  Words.split_where(words.join(" "), char => char == ' ')
}

// One span has the whole text, and every third word is a Term that's linked to it.
fn coded(words: Words) -> Document {
  var rules = Rules.new()
  rules.set("Term", :inside, "Part")
  var document = Document.new(words, rules)
  whole = document.mark("Part", Drag { from: 0, to: words.text.size }).span.id
  for at in 0..word_count by 3 {
    term = document.add(Mark { label: "Term", passage: words.list[at] })
    document.link(Link { from: term.id, kind: "in", to: whole })
  }

  document
}

fn time_to_restore(document: Document) -> Duration {
  saved = document.save()
  start = Clock.monotonic()
  restored = Document.restore(document.words, document.rules, saved)
  elapsed = Clock.monotonic() - start
  if restored.spans() != saved.spans { panic("expected every span to come back") }
  elapsed
}

fn time_to_anonymize(take document: Document, count: Int) -> Duration {
  corrections = List.filled_by(count, at => {
    Correction { passage: document.words.list[at * words_per_name], replacement: "Participant 1" }
  })

  words = interview(count)
  before = document.save()
  start = Clock.monotonic()
  report = document.correct(corrections, words)
  elapsed = Clock.monotonic() - start

  if report.changed.count(span => document.phrase(span.id) == "Participant 1") != count
      or report.changed.size != count + 1 {
    panic("expected just the names and the whole text to change")
  }

  if document.spans().size != before.spans.size or document.links() != before.links {
    panic("expected every span and link to stay")
  }

  elapsed
}

// If the whole text is one word, every span conflicts with every other.
fn time_to_refuse(take document: Document) -> Duration {
  text = copy document.words.text
  words = Words.new(text, [Passage { start: 0, end: text.size }])
  start = Clock.monotonic()
  _ = document.correct([], words) catch :conflict(ids) {
    if ids.size != word_count / 3 { panic("expected every Term to be named") }
    return Clock.monotonic() - start
  }

  panic("expected a conflict")
}

fn main() {
  document = coded(interview(0))
  restore = time_to_restore(document)
  one = time_to_anonymize(document, 1)
  all = time_to_anonymize(document, name_count)
  refusal = time_to_refuse(document)
  Console.print("restore: {restore}, 1 correction: {one}, {name_count}: {all}, refusal: {refusal}")
  if all > one * 2 + 200ms { panic("many corrections are much slower than one") }
  if max(all, refusal) > restore * 4 + 200ms { panic("correcting is much slower than restoring") }
}
