// Makes random corrections to random documents, and compares them with a plain version that's
// written from the rules in README.md, and follows each byte's labels into the new text.

import random
import spans {
  Corrected, Correction, CorrectionError, Document, Link, Mark, OnLost, Passage, Relation, Span,
  SpanId, Words,
}
import ./random_rules { random_rules }

const labels: List<Text> = ["A", "B", "C"]

// There are few letters, so that a replacement often repeats the old text.
fn some_text(edit rng: random.Rng, most: Int) -> Text {
  List.filled_by(rng.below(most + 1), _ => ["a", "a", "b", "é", "语"][rng.below(5)]).join("")
}

fn boundaries(text: Str) -> List<Int> {
  List.filled_by(text.size + 1, at => at).filter(at => text.is_boundary(at))
}

// Any character may be a gap, and words may touch.
fn some_words(edit rng: random.Rng, text: Str) -> Words {
  var list = List<Passage>()
  stops = boundaries(text)
  for at in 1..stops.size {
    roll = rng.below(8)
    if roll == 0 { continue }
    if roll < 3 and edit list.last() is some(word) and word.end == stops[at - 1] {
      word.end = stops[at]
    } else {
      list.push(Passage { start: stops[at - 1], end: stops[at] })
    }
  }

  Words.new(text, list)
}

fn add_spans_and_links(edit rng: random.Rng, edit document: Document) {
  list = copy document.words.list
  if list.is_empty() { return }
  for _ in 0..rng.below(6) {
    first = rng.below(list.size)
    passage = list[first].joined(list[min(first + rng.below(5), list.size - 1)])
    _ = document.add(Mark { label: labels[rng.below(3)], passage }) catch :conflict(_) { continue }
  }

  ids = document.spans().map(span => span.id)
  for _ in 0..ids.size {
    link = Link { from: ids[rng.below(ids.size)], kind: "", to: ids[rng.below(ids.size)] }
    document.link(link) catch :self_link { continue }
  }
}

// Many of them touch, insert or delete.
fn some_corrections(edit rng: random.Rng, text: Str) -> List<Correction> {
  stops = boundaries(text)
  var corrections = List<Correction>(), at = 0
  for _ in 0..rng.below(8) {
    if rng.below(3) > 0 { at += rng.below(stops.size - at) / 2 }
    start = stops[at]
    at = min(at + rng.below(1 + rng.below(6)), stops.size - 1)
    passage = Passage { start, end: stops[at] }
    corrections.push(Correction { passage, replacement: some_text(edit rng, 3) })
  }

  corrections
}

// A byte of the new text, and the spans whose text it is.
data Byte { value: u8, owners: List<SpanId> }

fn gains(span: Passage, replaced: Passage, corrections: [Correction]) -> Bool {
  if replaced.start < replaced.end { return span.contains(replaced) }
  deleted = corrections
    .filter(other => other.passage.start < other.passage.end and other.replacement.is_empty())
    .map(deletion => deletion.passage)
    .filter(passage => span.contains(passage))

  span.start < replaced.start < span.end
    or (replaced.start == span.start and deleted.any(passage => passage.start == span.start))
    or (replaced.start == span.end and deleted.any(passage => passage.end == span.end))
}

fn new_bytes(document: Document, corrections: [Correction]) -> List<Byte> {
  spans = document.spans()
  text = document.words.text
  var bytes = List<Byte>()
  for at in 0..=text.size {
    for correction in corrections.filter(correction => correction.passage.start == at) {
      gainers = spans.filter(span => gains(span.passage, correction.passage, corrections))
      owners = gainers.map(span => span.id)
      for value in correction.replacement.bytes { bytes.push(Byte { value, owners }) }
    }

    is_replaced = corrections.any(other => other.passage.start <= at < other.passage.end)
    if at < text.size and not is_replaced {
      owners = spans.filter(span => span.passage.start <= at < span.passage.end)
      bytes.push(Byte { value: text[at], owners: owners.map(span => span.id) })
    }
  }

  bytes
}

fn new_text(document: Document, corrections: [Correction]) -> Text {
  new_bytes(document, corrections).map(byte => byte.value).into_text() else panic("it's UTF-8")
}

// The report, and then the spans and links that are left.
type Answer = accepted(Corrected, List<Span>, List<Link>) | refused(CorrectionError)

fn plain_answer(
  document: Document,
  corrections: [Correction],
  words: Words,
  on_lost: OnLost,
) -> Answer {
  bytes = new_bytes(document, corrections)
  var report = Corrected {}, left = List<Span>()
  for span in document.spans() {
    touched = words.list.filter(word => {
      bytes[word.start..word.end].any(byte => byte.owners.has(span.id))
    })

    if touched.is_empty() {
      report.removed.push(span)
      continue
    }

    passage = Passage { start: touched[0].start, end: touched[touched.size - 1].end }
    left.push(Span { ..span, passage })
    if document.phrase(span.id) != words.text[passage.start..passage.end] {
      report.changed.push(Span { ..span, passage })
    }
  }

  lost = report.removed.map(span => span.id)
  if on_lost == :refuse and not lost.is_empty() { return :refused(:lost(lost)) }

  clashing = left.filter(a => {
    left.any(b => a.id != b.id and document.rules.conflict(mark_of(a), mark_of(b)))
  })

  if not clashing.is_empty() { return :refused(:conflict(clashing.map(span => span.id))) }

  report.dropped_links = document.links().filter(link => lost.has(link.from) or lost.has(link.to))
  :accepted(
    report,
    left.sorted_by(span => (span.passage.start, -span.passage.end, span.id)),
    document.links().filter(link => not report.dropped_links.has(link)),
  )
}

fn mark_of(span: Span) -> Mark { Mark { label: span.label, passage: span.passage } }

fn answer(
  edit document: Document,
  corrections: [Correction],
  words: Words,
  on_lost: OnLost,
) -> Answer {
  before = copy document
  report = document.correct(corrections, words, on_lost) catch error {
    expect document.save() == before.save() and document.words.list == before.words.list
    return :refused(error)
  }

  expect document.words.text == words.text and document.words.list == words.list
  :accepted(report, document.spans(), document.links())
}

fn some_document(edit rng: random.Rng) -> Document {
  text = some_text(edit rng, 24)
  words = some_words(edit rng, text)
  var document = Document.new(words, random_rules(edit rng, labels, [Relation.overlapping; 3]))
  add_spans_and_links(edit rng, edit document)
  document
}

test "one correction after another agrees with the plain version" (seed: u64) {
  var rng = random.new(seed)
  var document = some_document(edit rng)
  for _ in 0..12 {
    corrections = some_corrections(edit rng, document.words.text)
    words = some_words(edit rng, new_text(document, corrections))
    on_lost: OnLost = if rng.below(4) == 0 { :refuse } else { :remove }
    expected = plain_answer(document, corrections, words, on_lost)
    expect answer(edit document, corrections, words, on_lost) == expected
    if expected is :accepted(..) { add_spans_and_links(edit rng, edit document) }
  }
}

// This doesn't use the plain version, which shares the package's reading of the rules.
test "a deletion and an insertion at one place, in either order, do what a replacement does" (
  seed: u64,
) {
  var rng = random.new(seed)
  document = some_document(edit rng)
  stops = boundaries(document.words.text)
  for at, start in stops {
    for end in stops[at + 1..].first_items(6) {
      passage = Passage { start, end }

      // No span gains a replacement that crosses its edge, though the insertion may fall inside it.
      if document.overlapping(passage).any(span => not span.passage.contains(passage)) { continue }

      replacement = some_text(edit rng, 3)
      whole = [Correction { passage, replacement }]
      deletion = Correction { passage, replacement: "" }
      words = some_words(edit rng, new_text(document, whole))
      for as_a_diff in [
        [Correction { passage: Passage { start, end: start }, replacement }, deletion],
        [deletion, Correction { passage: Passage { start: end, end }, replacement }],
      ] {
        var one = copy document, other = copy document
        expect answer(edit one, as_a_diff, words, :remove)
          == answer(edit other, whole, words, :remove)
      }
    }
  }
}

test "a text that's wrong in any one place is refused, whatever would become of the spans" (
  seed: u64,
) {
  var rng = random.new(seed)
  var document = some_document(edit rng)
  corrections = some_corrections(edit rng, document.words.text)
  text = new_text(document, corrections)
  stops = boundaries(text)
  for at, start in stops {
    for end in stops[at..].first_items(2) {
      for piece in ["", "a", "è"] {
        wrong = text[..start] + piece + text[end..]
        if wrong == text { continue }
        expect answer(edit document, corrections, Words.new(wrong, []), :refuse)
          == :refused(:wrong_text)
      }
    }
  }
}

test "an old suggestion never labels another phrase, and new ones are a restored copy's" (
  seed: u64,
) {
  var rng = random.new(seed)
  before = some_document(edit rng)
  corrections = some_corrections(edit rng, before.words.text)
  words = some_words(edit rng, new_text(before, corrections))
  var document = copy before
  _ = document.correct(corrections, words, :remove) catch :conflict(_) { return }
  expect document.suggestions()
    == Document.restore(words, document.rules, document.save()).suggestions()

  for suggestion in before.suggestions() {
    span = document.accept(suggestion) catch _ { continue }
    expect document.phrase(span.id) == before.phrase(suggestion.source)
  }
}
