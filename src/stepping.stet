// Moving one end of a span from the keyboard.

part of document

// Moves one end of a span to the nearest place in that direction that the rules allow. That's
// usually one word away, but a quote that can't end halfway through a name steps over all of it.
// There's never anything to trim, so `on_conflict` only says whether to merge.
pub fn Document.step(
  edit self,
  id: SpanId,
  side: Side,
  direction: Direction,
  on_conflict: OnConflict = :refuse,
) -> Outcome fails Refusal {
  claim if fails { identical(self, old self) }
  claim if succeeds { is_resize(old self, self, id, side, on_conflict, result) }
  claim if succeeds {
    (old self).get(id) is some(before)
      and direction.leads(before.passage.at(side), result.span.passage.at(side))
  }

  claim if succeeds and (old self).get(id) is some(before) {
    stepped = before.passage.with_side(side, result.span.passage.at(side))
    (old self).labels_nothing_beyond(stepped, result.span.mark())
  }

  claim if succeeds { not result.was_trimmed }
  claim if (old self).get(id) is some(before)
      and (old self).moved_by_a_word(before.passage, side, direction) is some(next)
      and (old self).can_move(id, next) {
    succeeds and result.span.passage == next and result.merged.is_empty()
  }

  current = @existing(id).passage
  one_word = @moved_by_a_word(current, side, direction) else {
    fail if grows(side, direction) { Refusal.edge_of_text } else { Refusal.no_words }
  }

  request = @resize_request(id, side, one_word, on_conflict)
  short_step = @merged(request, one_word)
  if @conflicts(short_step.mark, short_step.absorbed).all(other => other == id) {
    return @carry_out(short_step, id, one_word)
  }

  // If there's no place further on either, the refusal names the spans that block the first word.
  passage = @nearest_fit(request, current, direction)
    else @nearest_fit_by_merging(request, current, direction)
    else one_word
  @carry_out(@merged(request, passage), id, passage)
}

table grows(side: Side, direction: Direction) -> Bool {
  :start | :earlier => true
  :start | :later   => false
  :end   | :earlier => false
  :end   | :later   => true
}

// Moves one side by a word, unless that would leave the text or leave no words.
fn Document.moved_by_a_word(self, passage: Passage, side: Side, direction: Direction) -> Passage? {
  proved require @words.is_whole_words(passage)

  claim if result is some(next) {
    @words.is_whole_words(next)
      and next.at(side.opposite()) == passage.at(side.opposite())
      and direction.leads(passage.at(side), next.at(side))
  }

  // It passes over no place where that side could be.
  claim every word in @words.list {
    if direction.leads(passage.at(side), word.at(side))
        and @words.is_whole_words(passage.with_side(side, word.at(side))) {
      result is some(next) and not direction.leads(word.at(side), next.at(side))
    }
  }

  next = passage.with_side(side, try @words.next_boundary(side, passage.at(side), direction))
  if next.start < next.end { next } else { none }
}

fn Document.nearest_fit(
  self,
  request: Request,
  current: Passage,
  direction: Direction,
) -> Passage? {
  proved require @words.is_whole_words(current)

  claim if result is some(fit) {
    @words.is_whole_words(fit)
      and fit.at(request.anchor) == current.at(request.anchor)
      and direction.leads(current.at(request.anchor.opposite()), fit.at(request.anchor.opposite()))
  }

  side = request.anchor.opposite()
  var previous = current
  loop {
    decreases if direction == :earlier {
      previous.at(side)
    } else {
      @words.text.size - previous.at(side)
    }

    invariant not direction.leads(previous.at(side), current.at(side))

    candidate = try @moved_by_a_word(previous, side, direction)
    mark = Mark { label: request.mark.label, passage: candidate }

    // Only a span that reaches the moving end can be in the way.
    near = edge(previous, side).joined(edge(candidate, side))
    in_the_way = @neighbors(request, near).filter(id => @rules.conflict(mark, @marks.by_id[id]))
    if in_the_way.is_empty() { return candidate }
    if grows(side, direction) and not in_the_way.all(id => @can_outgrow(request, candidate, id)) {
      return none
    }

    previous = candidate
  }
}

// An end that's hemmed in may still get out, if its span merges with one that's around it. It then
// stops where the end of that span would.
fn Document.nearest_fit_by_merging(
  self,
  request: Request,
  current: Passage,
  direction: Direction,
) -> Passage? {
  proved require @words.is_whole_words(current)

  claim if result is some(fit) {
    request.merges
      and @words.is_whole_words(fit)
      and fit.at(request.anchor) == current.at(request.anchor)
      and direction.leads(current.at(request.anchor.opposite()), fit.at(request.anchor.opposite()))
  }

  side = request.anchor.opposite()
  if not (request.merges and grows(side, direction)) { return none }

  // In reverse reading order, the innermost comes first.
  for id in reverse @marks.overlapping(edge(current, side)) {
    outer = @marks.by_id[id]
    if id == request.resized
        or outer.label != request.mark.label
        or not outer.passage.contains(current) {
      continue
    }

    stop = @nearest_fit(request, outer.passage, direction) else continue
    fit = current.with_side(side, stop.at(side))
    if @rules.conflict(Mark { label: outer.label, passage: fit }, outer) { return fit }
  }

  none
}

// The first or last byte of a passage.
fn edge(passage: Passage, side: Side) -> Passage {
  proved require passage.start < passage.end

  match side {
    :start => Passage { ..passage, end: passage.start + 1 }
    :end => Passage { ..passage, start: passage.end - 1 }
  }
}
