// Choosing a span with a click.

part of document

// A place in a layout, in the units of its boxes and heights.
pub data Point { x: Int, y: Int }

// Chooses among the spans that cover the byte at an offset. The shortest comes first. Pass the span
// that's selected, and each click moves on to the next longer one, and then starts over.
pub fn Document.pick(self, offset: Int, selected: SpanId? = none) -> SpanId? {
  claim (result is none) == every _, mark in @marks.by_id { not mark.passage.covers(offset) }
  claim if result is some(id) {
    @get(id) is some(picked) and picked.passage.covers(offset) and every other_id: SpanId {
      if @get(other_id) is some(other) and other.passage.covers(offset) {
        comes_no_later(picked, other, @selected_at(offset, selected))
      }
    }
  }

  if not 0 <= offset < @words.text.size { return none }
  next_in_stack(@overlapping(Passage { start: offset, end: offset + 1 }), selected)
}

// A click on a bar chooses its span. A click on the text chooses among the spans whose bars are
// under it, in the same way as `Document.pick`.
pub fn Layout.pick(self, point: Point, selected: SpanId? = none) -> SpanId? {
  row = try @row_at(point.y)
  if point.y < row.lane_top(0) {
    return next_in_stack(row.lanes.filter_map(lane => span_at(lane, point.x)), selected)
  }

  span_at(row.lanes[(point.y - row.lane_top(0)) / row.lane_height], point.x)?.id
}

fn Layout.row_at(self, y: Int) -> read Row? {
  claim if result is some(row) { @rows.has(row) and row.top <= y < row.exact_bottom() }
  claim every row in @rows {
    if row.top <= y < row.exact_bottom() { result == row }
  }

  if y < 0 { return none }
  @rows.get(@rows.partition_point(row => row.bottom() <= y))
}

fn span_at(lane: [Bar], x: Int) -> Span? {
  lane.first_where(bar => bar.left <= x < bar.right)?.span
}

// Of two spans with the same length, the newer is on top. A span may be listed twice, since its
// bars can lie over each other where boxes overlap.
fn next_in_stack(spans: [Span], selected: SpanId?) -> SpanId? {
  proved require every span in spans { span.is_well_formed() }

  claim (result is none) == spans.is_empty()
  claim if result is some(id) and agree_on_ids(spans) {
    any picked in spans {
      picked.id == id and every other in spans {
        comes_no_later(picked, other, spans.first_where(span => span.id == selected))
      }
    }
  }

  stack = spans.sorted_by(span => (span.passage.end - span.passage.start, -Int(span.id)))
  if stack.is_empty() { return none }
  at = stack.find_last_where(span => span.id == selected) else return stack[0].id
  stack[(at + 1) % stack.size].id
}

spec fn Document.selected_at(self, offset: Int, selected: SpanId?) -> Span? {
  span = try @get(try selected)
  if span.passage.covers(offset) { span } else { none }
}

spec fn is_above(a: Span, b: Span) -> Bool {
  a_length = a.passage.end - a.passage.start
  b_length = b.passage.end - b.passage.start
  a_length < b_length or (a_length == b_length and Int(a.id) > Int(b.id))
}

// Clicks go down through the spans that are beneath the selected one, and then start from the top.
spec fn comes_no_later(a: Span, b: Span, selected: Span?) -> Bool {
  if selected is some(current) and is_above(current, a) != is_above(current, b) {
    return is_above(current, a)
  }

  not is_above(b, a)
}

spec fn agree_on_ids(spans: [Span]) -> Bool {
  every a in spans {
    every b in spans { a.id != b.id or a == b }
  }
}
