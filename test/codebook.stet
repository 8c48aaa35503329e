// Checks that renaming 100,000 spans of a long text costs no more than a few restores, even if it's
// refused. Times are compared with each other, so the speed of the machine doesn't matter.

import spans { Document }
import ./long_text { inside_a_part, linked_terms, long_text, span_count, time_to_restore }

fn time_to_rename(take document: Document) -> Duration {
  before = document.save()
  start = Clock.monotonic()
  renamed = document.rename_label("Term", "Keyword")
  elapsed = Clock.monotonic() - start

  if renamed.size != span_count
      or renamed != document.spans().filter(span => span.label == "Keyword") {
    panic("expected every Term to be renamed, and listed in reading order")
  }

  document.rename_label("Keyword", "Term")
  if document.save() != before { panic("expected only the labels to change") }
  elapsed
}

// A Term can't be in a Chapter, and a Chapter can't be in a Part.
fn time_to_refuse(take document: Document, label: Str) -> Duration {
  start = Clock.monotonic()
  document.rename_label(label, "Chapter") catch :conflict(ids) {
    if ids.size != span_count + 1 { panic("expected every span to be named once") }
    return Clock.monotonic() - start
  }

  panic("expected a conflict")
}

fn main() {
  // The Terms are marked out of order, so that a rename has to sort them.
  words = long_text(at => "w{at % 9_973}")
  document = linked_terms(words, inside_a_part(["Term", "Keyword"]), stride: 7_919)
  restore = time_to_restore(document)
  rename = time_to_rename(document)
  refusal = max(time_to_refuse(document, "Term"), time_to_refuse(document, "Part"))
  Console.print("restore: {restore}, rename: {rename}, refusal: {refusal}")
  if max(rename, refusal) > restore * 4 + 200ms { panic("renaming is much slower than restoring") }
}
