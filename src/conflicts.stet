// Checking a whole list of spans against the rules, for a correction or a rename, which may change
// many spans at once. `Document.restore` meets the same `are_compatible` a span at a time.

part of document

type Conflict { ids: List<SpanId> }

// Indexes the spans, or else names every one that conflicts with another, in the order given.
fn place_all(spans: [Span], rules: Rules) -> Marks fails Conflict {
  proved require every span in spans { 0 <= span.passage.start < span.passage.end }
  proved require have_distinct_ids(spans)

  claim succeeds == are_compatible(rules, spans)
  claim if succeeds { indexes_only(result, spans) }
  claim if succeeds {
    every id, mark in result.by_id {
      every other_id, other in result.by_id { id == other_id or not rules.conflict(mark, other) }
    }
  } by {
    conflicts_are_mutual(rules, mark, other)
  }

  in_conflict = marks_in_conflict(spans, rules)
  if not in_conflict.is_empty() {
    fail Conflict { ids: spans.filter(span => in_conflict.has(span.mark())).map(span => span.id) }
  }

  var marks = Marks.new()
  for span in spans { marks.put(span.id, span.mark()) }

  marks
}

// Returns the marks of the spans that conflict with another. It doesn't use the index, which is
// slow where very long words put many spans on one passage.
fn marks_in_conflict(spans: [Span], rules: Rules) -> Set<Mark> {
  proved require every span in spans { span.passage.start < span.passage.end }
  proved require have_distinct_ids(spans)

  claim every mark in result {
    any span in spans { span.mark() == mark and has_conflict(rules, spans, span) }
  }

  claim every span in spans {
    if has_conflict(rules, spans, span) { result.has(span.mark()) }
  }

  var (distinct, found) = distinct_and_repeated_marks(spans)
  marks = distinct.into_list().sorted_by(mark => mark.passage.start)
  add_forbidden_overlaps(edit found, marks, rules)
  found
}

fn distinct_and_repeated_marks(spans: [Span]) -> (Set<Mark>, Set<Mark>) {
  proved require have_distinct_ids(spans)

  claim every mark: Mark {
    result.0.has(mark) == any span in spans { span.mark() == mark }
  }

  claim every mark: Mark { result.1.has(mark) == is_repeated(spans, mark) }

  var distinct = Set<Mark>(), repeated = Set<Mark>()
  for span in spans {
    mark = span.mark()
    if not distinct.add(mark) { repeated.add(mark) }
  }

  (distinct, repeated)
}

// Adds each mark that conflicts with a different one. A mark's search ends at its first conflict,
// so a pile of marks that mustn't overlap isn't compared in pairs.
fn add_forbidden_overlaps(edit found: Set<Mark>, marks: [Mark], rules: Rules) {
  proved require every j in 0..marks.size {
    every i in 0..j { marks[i].passage.start <= marks[j].passage.start }
  }

  claim every mark: Mark {
    found.has(mark) == ((old found).has(mark) or (marks.has(mark) and clashes(rules, mark, marks)))
  }

  var open = List<Mark>()  // The earlier marks that reach past this one's start.
  for at, mark in marks {
    invariant every other in open { marks.has(other) }
    invariant every done in marks[..at] {
      open.has(done) or done.passage.end <= marks[at - 1].passage.start
    }

    invariant every other: Mark {
      found.has(other)
        == ((old found).has(other) or (marks[..at].has(other) and clashes(rules, other, marks)))
    }

    if at > 0 and marks[at - 1].passage.start < mark.passage.start {
      open = open.filter(other => mark.passage.start < other.passage.end)
    }

    later = marks[at + 1..]
    reached = later[..later.partition_point(other => other.passage.start < mark.passage.end)]
    if not found.has(mark) and (clashes(rules, mark, open) or clashes(rules, mark, reached)) {
      found.add(mark)
    }

    open.push(mark)
  }
}

fn clashes(rules: Rules, mark: Mark, others: [Mark]) -> Bool {
  others.any(other => other != mark and rules.conflict(mark, other))
}

// The spans could all be in one document.
spec fn are_compatible(rules: Rules, spans: [Span]) -> Bool {
  have_distinct_ids(spans) and every span in spans { not has_conflict(rules, spans, span) }
}

spec fn have_distinct_ids(spans: [Span]) -> Bool {
  every j in 0..spans.size {
    every i in 0..j { spans[i].id != spans[j].id }
  }
}

spec fn has_conflict(rules: Rules, spans: [Span], span: Span) -> Bool {
  any other in spans {
    other.id != span.id and rules.conflict(span.mark(), other.mark())
  }
}

spec fn is_repeated(spans: [Span], mark: Mark) -> Bool {
  any a in spans {
    any b in spans { a.id != b.id and a.mark() == mark and b.mark() == mark }
  }
}

// The index has these spans, and no others.
spec fn indexes_only(marks: Marks, spans: [Span]) -> Bool {
  (every span in spans { marks.by_id.get(span.id) == span.mark() }) and every id, _ in marks.by_id {
    any span in spans { span.id == id }
  }
}
