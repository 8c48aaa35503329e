// Correcting the text, and moving the spans along with it.

part of document

// What to do if a correction leaves a span with no words.
pub type OnLost = refuse | remove

// What a correction did, apart from moving spans. Spans are in their old reading order.
pub data Corrected {
  changed: List<Span> = [],        // The spans whose phrase is different, as they are now.
  removed: List<Span> = [],        // The spans that were lost, as they were.
  dropped_links: List<Link> = [],  // The links of those, in the order they were made.
}

// Makes all the corrections, or none. They're listed in the order of the old text, and `words` has
// the text that they produce. Each span takes the new words that its text touches.
pub fn Document.correct(
  edit self,
  corrections: [Correction],
  take words: Words,
  on_lost: OnLost = :refuse,
) -> Corrected fails CorrectionError {
  alignment = Alignment.new(@words.text, corrections, words.text)
  var survivors = List<Span>(), removed = List<Span>()
  for span in @spans() {
    if destination(span.passage, alignment, words) is some(passage) {
      survivors.push(Span { ..span, passage })
    } else {
      removed.push(span)
    }
  }

  if on_lost is :refuse and not removed.is_empty() { fail :lost(removed.map(span => span.id)) }

  marks = place_all(survivors, @rules)
  changed = survivors.filter(span => {
    @phrase(span.id) != words.text[span.passage.start..span.passage.end]
  })

  dropped_links = @links().filter(link => not link.has_both_spans(marks))
  @link_set.retain(link => link.has_both_spans(marks))
  @marks = marks
  @words = words
  Corrected { changed, removed, dropped_links }
}

// Returns the new words that a passage's text touches, or none if it touches none.
fn destination(passage: Passage, alignment: Alignment, words: Words) -> Passage? {
  carried = try alignment.carry(passage)
  words.snap(Drag { from: carried.start, to: carried.end })
}

// Indexes the spans, or else names every one that conflicts with another, in the order given.
fn place_all(spans: [Span], rules: Rules) -> Marks fails CorrectionError {
  var marks = Marks.new(), first_with = Map<Mark, SpanId>(), in_conflict = Set<SpanId>()
  for span in spans {
    mark = Mark { label: span.label, passage: span.passage }

    // A copy has the same conflicts as the first, so it's kept out of the index. Otherwise very
    // long words, which put many spans on one passage, would take quadratic time and memory.
    if first_with.get(mark) is some(first) {
      in_conflict.extend([first, span.id])
      continue
    }

    for other in marks.overlapping(mark.passage) {
      if rules.conflict(mark, marks.by_id[other]) { in_conflict.extend([other, span.id]) }
    }

    marks.put(span.id, mark)
    first_with[mark] = span.id
  }

  if not in_conflict.is_empty() {
    fail :conflict(spans.map(span => span.id).filter(id => in_conflict.has(id)))
  }

  marks
}

fn Link.has_both_spans(self, marks: Marks) -> Bool {
  marks.by_id.has(@from) and marks.by_id.has(@to)
}
