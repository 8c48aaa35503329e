// Renaming a label throughout a document.

part of document

// Gives every span with one label another, and returns those spans as they are now, in reading
// order. If that would break the rules, none is renamed, and both sides of each conflict are named.
pub fn Document.rename_label(edit self, from: Str, to: Str) -> ignorable List<Span> fails Refusal {
  if from == to { return [] }

  spans = @spans()
  renamed = spans.filter(span => span.label == from).map(span => Span { ..span, label: to })
  if renamed.is_empty() { return [] }

  // Renamed spans have to be judged against each other too, so they're all placed afresh.
  @marks = place_all(spans.map(span => span.renamed(from, to)), @rules) catch conflict {
    fail :conflict(conflict.ids)
  }

  renamed
}

fn Span.renamed(self, from: Str, to: Str) -> Span {
  Span { ..self, label: if @label == from { to } else { @label } }
}
