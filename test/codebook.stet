// Checks that renaming 100,000 spans of a long text costs no more than a few restores, even if it's
// refused. Times are compared with each other, so the speed of the machine doesn't matter.

import spans { Document, Drag, Link, Mark, Rules, Words }

const word_count = 300_000
const term_count = word_count / 3

// One span has the whole text, and every third word is a Term that's linked to it. The Terms are
// marked out of order, so that a rename has to sort them.
fn coded() -> Document {
  var rules = Rules.new()
  rules.set("Term", :inside, "Part")
  rules.set("Keyword", :inside, "Part")
  text = List.filled_by(word_count, at => "w{at % 9_973}").join(" ")
  words = Words.split_where(text, char => char == ' ')
  var document = Document.new(words, rules)
  whole = document.mark("Part", Drag { from: 0, to: text.size }).span.id
  for at in 0..term_count {
    term = document.add(Mark { label: "Term", passage: words.list[at * 7_919 % term_count * 3] })
    document.link(Link { from: term.id, kind: "in", to: whole })
  }

  document
}

fn time_to_restore(document: Document) -> Duration {
  saved = document.save()
  start = Clock.monotonic()
  restored = Document.restore(document.words, document.rules, saved)
  elapsed = Clock.monotonic() - start
  if restored.spans() != saved.spans { panic("expected every span to come back") }
  elapsed
}

fn time_to_rename(take document: Document) -> Duration {
  before = document.save()
  start = Clock.monotonic()
  renamed = document.rename_label("Term", "Keyword")
  elapsed = Clock.monotonic() - start

  if renamed.size != term_count
      or renamed != document.spans().filter(span => span.label == "Keyword") {
    panic("expected every Term to be renamed, and listed in reading order")
  }

  document.rename_label("Keyword", "Term")
  if document.save() != before { panic("expected only the labels to change") }
  elapsed
}

// A Term can't be in a Chapter, and a Chapter can't be in a Part.
fn time_to_refuse(take document: Document, label: Str) -> Duration {
  start = Clock.monotonic()
  document.rename_label(label, "Chapter") catch :conflict(ids) {
    if ids.size != term_count + 1 { panic("expected every span to be named once") }
    return Clock.monotonic() - start
  }

  panic("expected a conflict")
}

fn main() {
  document = coded()
  restore = time_to_restore(document)
  rename = time_to_rename(document)
  refusal = max(time_to_refuse(document, "Term"), time_to_refuse(document, "Part"))
  Console.print("restore: {restore}, rename: {rename}, refusal: {refusal}")
  if max(rename, refusal) > restore * 4 + 200ms { panic("renaming is much slower than restoring") }
}
