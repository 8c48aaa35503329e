// Checks that refusing a correction costs about a restore, however many labels there are and
// however long the wrong words. Times are compared with each other, so the speed of the machine
// doesn't matter.

import spans { DefaultRelation, Document, Rules, SpanId, Words }
import ./long_text { coded, span_count, time_to_restore, word_count }

// Each new word is a run of this many of the old ones.
fn time_to_refuse(take document: Document, run_size: Int) -> Duration {
  before = document.save()
  runs = document.words.list.chunks(run_size).map(run => run[0].joined(run[run.size - 1]))
  words = Words.new(document.words.text, runs)
  start = Clock.monotonic()
  _ = document.correct([], words) catch :conflict(ids) {
    elapsed = Clock.monotonic() - start
    if ids != List.filled_by(span_count, at => SpanId(at + 1)) {
      panic("expected every span to be named, in order")
    }

    if document.save() != before or document.words.list.size != word_count {
      panic("expected the document to be as it was")
    }

    return elapsed
  }

  panic("expected a conflict")
}

fn check(label_count: Int, default: DefaultRelation, run_size: Int) {
  document = coded(Rules.new(default), nth => "Code{nth % label_count}")
  restore = time_to_restore(document)
  refusal = time_to_refuse(document, run_size)
  Console.print("{label_count} labels, {default}, runs of {run_size}: {refusal}, against {restore}")
  if refusal > restore * 4 + 200ms { panic("refusing is much slower than restoring") }
}

fn main() {
  for label_count in [1, 200, 1_000, 10_000, span_count] {
    for run_size in [word_count, word_count / 5, 600] { check(label_count, :apart, run_size) }

    // Here a span only conflicts with those of its own label.
    if label_count < span_count { check(label_count, :overlapping, word_count) }
  }
}
