// Checks that correcting a long text costs about a restore, however many corrections there are.
// Times are compared with each other, so the speed of the machine doesn't matter.

import spans { Correction, Document, Passage, Words }
import ./long_text {
  inside_a_part, linked_terms, long_text, span_count, time_to_restore, word_count,
}

const name_count = 5_000
const words_per_name = word_count / name_count

// The first few mentions of Ada are anonymized.
fn interview(anonymized: Int) -> Words {
  long_text(at => {
    if at % words_per_name != 0 { return "w{at % 9_973}" }
    if at / words_per_name < anonymized { "Participant 1" } else { "Ada" }
  })
}

fn time_to_anonymize(take document: Document, count: Int) -> Duration {
  corrections = List.filled_by(count, at => {
    Correction { passage: document.words.list[at * words_per_name], replacement: "Participant 1" }
  })

  words = interview(count)
  before = document.save()
  start = Clock.monotonic()
  report = document.correct(corrections, words)
  elapsed = Clock.monotonic() - start

  if report.changed.count(span => document.phrase(span.id) == "Participant 1") != count
      or report.changed.size != count + 1 {
    panic("expected just the names and the whole text to change")
  }

  if document.spans().size != before.spans.size or document.links() != before.links {
    panic("expected every span and link to stay")
  }

  elapsed
}

// If the whole text is one word, every span conflicts with every other.
fn time_to_refuse(take document: Document) -> Duration {
  text = copy document.words.text
  words = Words.new(text, [Passage { start: 0, end: text.size }])
  start = Clock.monotonic()
  _ = document.correct([], words) catch :conflict(ids) {
    if ids.size != span_count { panic("expected every Term to be named") }
    return Clock.monotonic() - start
  }

  panic("expected a conflict")
}

fn main() {
  document = linked_terms(interview(0), inside_a_part(["Term"]))
  restore = time_to_restore(document)
  one = time_to_anonymize(document, 1)
  all = time_to_anonymize(document, name_count)
  refusal = time_to_refuse(document)
  Console.print("restore: {restore}, 1 correction: {one}, {name_count}: {all}, refusal: {refusal}")
  if all > one * 2 + 200ms { panic("many corrections are much slower than one") }
  if max(all, refusal) > restore * 4 + 200ms { panic("correcting is much slower than restoring") }
}
