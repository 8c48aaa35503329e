// Joining a mark with the spans of its own label that it conflicts with.

part of document

// The mark that a request has become, and the spans that would be part of it.
type Plan { mark: Mark, absorbed: Set<SpanId> }

// Puts the request's label on a passage. If the request merges, the passage grows over the spans
// that it absorbs. Those that it absorbed before a trim stay absorbed, if it still covers them.
fn Document.merged(self, request: Request, passage: Passage, before_trim: [SpanId] = []) -> Plan {
  proved require @words.is_whole_words(passage)
  proved require every id in before_trim {
    @marks.by_id.get(id) is some(other) and other.label == request.mark.label
  }

  claim @is_sound(result) and result.mark.label == request.mark.label
  claim request.merges or (result.absorbed.is_empty() and result.mark.passage == passage)
  claim result.mark.passage.contains(passage) and @labels_nothing_beyond(passage, result.mark)
  claim if before_trim.is_empty()
      and @fits(Mark { label: request.mark.label, passage }, request.resized) {
    result.mark.passage == passage and result.absorbed.is_empty()
  }

  label = request.mark.label
  var plan = Plan { mark: Mark { label, passage }, absorbed: Set() }
  if not request.merges { return plan }
  plan.absorbed = Set.of(before_trim.filter(id => passage.contains(@marks.by_id[id].passage)))

  // Where a label nests in itself, growing can bring the mark into conflict with another span.
  loop {
    decreases @marks.by_id.size - plan.absorbed.size
    invariant @is_sound(plan) and plan.mark.label == label and plan.mark.passage.contains(passage)
    invariant @labels_nothing_beyond(passage, plan.mark)
    invariant if before_trim.is_empty() and @fits(Mark { label, passage }, request.resized) {
      plan.mark.passage == passage and plan.absorbed.is_empty()
    }

    more = @conflicts(plan.mark, plan.absorbed)
      .filter(id => id != request.resized and @marks.by_id[id].label == label)
    if more.is_empty() { return plan }
    proof pigeonhole(plan.absorbed.keys(), id => id, @marks.by_id.keys())
    spec count = plan.absorbed.size
    for at, id in more {
      invariant plan.absorbed.size >= count + min(at, 1)
      invariant at > 0 or not plan.absorbed.has(more[0])

      plan.mark.passage = plan.mark.passage.joined(@marks.by_id[id].passage)
      plan.absorbed.add(id)
    }
  }
}

// The plan's mark is on whole words, and everything that it absorbs has its label and lies within
// it.
spec fn Document.is_sound(self, plan: Plan) -> Bool {
  @words.is_whole_words(plan.mark.passage) and every id in plan.absorbed {
    @marks.by_id.get(id) is some(other)
      and other.label == plan.mark.label
      and plan.mark.passage.contains(other.passage)
  }
}

// Any text that the mark has outside the wanted passage already has its label.
spec fn Document.labels_nothing_beyond(self, wanted: Passage, mark: Mark) -> Bool {
  every at in mark.passage.start..mark.passage.end {
    wanted.covers(at)
      or any _, other in @marks.by_id { other.label == mark.label and other.passage.covers(at) }
  }
}
