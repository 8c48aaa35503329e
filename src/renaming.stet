// Renaming a label throughout a document.

part of document

// Gives every span with one label another, and returns those spans as they are now, in reading
// order. If that would break the rules, none is renamed, and both sides of each conflict are named.
pub fn Document.rename_label(edit self, from: Str, to: Str) -> ignorable List<Span> fails Refusal {
  claim succeeds == (old self).stay_clear_if_renamed(from, to)
  claim if fails or from == to { identical(self, old self) }
  claim if succeeds {
    every id: SpanId {
      @get(id)?.mark() == (old self).get(id).map(span => renamed_mark(span.mark(), from, to))
    }
  }

  claim if succeeds { reports_changed_spans(old self, self, result) }
  claim if succeeds {
    have_distinct_ids(result) and are_in_reading_order(result.map(span => span.passage))
  }

  claim identical(@all_links, old @all_links) and @next_id == old @next_id

  if from == to { return [] }

  var spans = @spans(), renamed = List<Span>()
  spec before = spans
  for at, edit span in spans {
    invariant spans.size == before.size and every k, original in before {
      spans[k]
        == if k < at and original.label == from { Span { ..original, label: to } } else { original }
    }

    invariant every other in renamed {
      any k in 0..at { before[k].label == from and other == spans[k] }
    }

    invariant every k in 0..at { before[k].label != from or renamed.has(spans[k]) }
    invariant have_distinct_ids(renamed)
      and are_in_reading_order(renamed.map(other => other.passage))

    if span.label != from { continue }
    span.label = to
    renamed.push(span)
  }

  if renamed.is_empty() { return [] }

  prove every span in spans {
    @marks.by_id.get(span.id) is some(mark) and span.mark() == renamed_mark(mark, from, to)
  }

  // Renamed spans have to be judged against each other too, so they're all placed afresh.
  @marks = place_all(spans, @rules) catch conflict { fail :conflict(conflict.ids) }
  renamed
}

spec fn Document.stay_clear_if_renamed(self, from: Str, to: Str) -> Bool {
  every id, mark in @marks.by_id {
    every other_id, other in @marks.by_id {
      id == other_id
        or not @rules.conflict(renamed_mark(mark, from, to), renamed_mark(other, from, to))
    }
  }
}

spec fn renamed_mark(mark: Mark, from: Str, to: Str) -> Mark {
  if mark.label == from { Mark { ..mark, label: to } } else { mark }
}

// These are just the spans that differ, as they are now.
spec fn reports_changed_spans(before: Document, after: Document, changed: [Span]) -> Bool {
  (every span in changed { after.get(span.id) == span and before.get(span.id) != span })
    and every id, _ in after.marks.by_id {
      after.get(id) == before.get(id) or any span in changed { span.id == id }
    }
}
