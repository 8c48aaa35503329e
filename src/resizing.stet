// Moving one end of a span.

part of document

// Drags one end of a span to a caret offset. The span keeps its id and its links.
pub fn Document.resize(
  edit self,
  id: SpanId,
  side: Side,
  to: Int,
  on_conflict: OnConflict = :refuse,
) -> Outcome fails Refusal {
  claim if fails { identical(self, old self) }
  claim if succeeds { is_resize(old self, self, id, side, on_conflict, result) }
  claim if succeeds {
    (old self).dragged(id, side, to) is some(wanted)
      and changes_only_as_allowed(wanted, on_conflict, result)
      and (old self).labels_nothing_beyond(wanted, result.span.mark())
  }

  claim if (old self).dragged(id, side, to) is some(wanted) and (old self).can_move(id, wanted) {
    succeeds and result.span.passage == wanted and result.merged.is_empty()
  }

  fixed = @existing(id).passage.at(side.opposite())
  has_crossed = match side {
    :start => to >= fixed
    :end => to <= fixed
  }

  if has_crossed { fail :no_words }
  passage =
    @words.snap(Drag { from: fixed, to }) else panic("the drag touches the word at the fixed end")
  @carry_out(@plan(@resize_request(id, side, passage, on_conflict)), id, passage)
}

fn Document.resize_request(
  self,
  id: SpanId,
  side: Side,
  passage: Passage,
  on_conflict: OnConflict,
) -> Request {
  proved require @marks.by_id.has(id)

  current = @marks.by_id[id]
  Request {
    mark: Mark { label: current.label, passage },
    anchor: side.opposite(),

    // Someone who shortens a span doesn't mean it to swallow the ones inside it.
    merges: on_conflict.merges and not current.passage.contains(passage),
    trims: on_conflict.trims,
    resized: id,
  }
}

// The words from a span's other end to an offset, unless the offset has reached that end.
spec fn Document.dragged(self, id: SpanId, side: Side, to: Int) -> Passage? {
  passage = (try @get(id)).passage
  match side {
    :start => if to < passage.end { @words.snap(Drag { from: passage.end, to }) } else { none }
    :end => if passage.start < to { @words.snap(Drag { from: passage.start, to }) } else { none }
  }
}

// The span would conflict with no other if it were on this passage.
spec fn Document.can_move(self, id: SpanId, passage: Passage) -> Bool {
  @get(id) is some(span) and @fits(Mark { label: span.label, passage }, id)
}

// A passage goes at least as far as another on this side.
spec fn reaches(passage: Passage, other: Passage, side: Side) -> Bool {
  match side {
    :start => passage.start <= other.start
    :end => other.end <= passage.end
  }
}

// The span keeps its label, and its other end never moves inward. Unless it may merge, that end and
// all the other spans stay put.
spec fn is_resize(
  before: Document,
  after: Document,
  id: SpanId,
  side: Side,
  on_conflict: OnConflict,
  outcome: Outcome,
) -> Bool {
  original = before.get(id) else return false
  fixed = side.opposite()
  outcome.span.id == id
    and outcome.span.label == original.label
    and loses_nothing(before, after, outcome)
    and reaches(outcome.span.passage, original.passage, fixed)
    and (on_conflict.merges
      or (outcome.merged.is_empty()
        and outcome.span.passage.at(fixed) == original.passage.at(fixed)))
}
