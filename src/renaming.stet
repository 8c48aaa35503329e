// Renaming a label throughout a document.

part of document

// Gives every span with one label another, and returns those spans as they are now, in reading
// order. If any would break the rules under its new label, none is renamed.
pub fn Document.rename_label(edit self, from: Str, to: Str) -> ignorable List<Span> fails Refusal {
  if from == to { return [] }

  ids = @marks.with_label(from)
  in_the_way = @in_the_way_of_rename(ids, from, to)
  if not in_the_way.is_empty() {
    fail :conflict(@marks.all().filter(id => in_the_way.has(id)))
  }

  @marks.rename_label(from, to)
  ids.map(id => @span(id))
}

// Returns the spans that any of these would conflict with, once they were all renamed.
fn Document.in_the_way_of_rename(self, ids: [SpanId], from: Str, to: Str) -> Set<SpanId> {
  var in_the_way = Set<SpanId>()
  for id in ids {
    mark = @marks.by_id[id].renamed(from, to)
    for other in @marks.overlapping(mark.passage) {
      if other != id and @rules.conflict(mark, @marks.by_id[other].renamed(from, to)) {
        in_the_way.add(other)
      }
    }
  }

  in_the_way
}
