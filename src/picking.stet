// Choosing a span with a click.

part of document

// A place in a layout, in the units of its boxes and heights.
pub data Point { x: Int, y: Int }

// Chooses among the spans that cover the byte at an offset. The shortest comes first. Pass the span
// that's selected, and each click moves on to the next longer one, and then starts over.
pub fn Document.pick(self, offset: Int, selected: SpanId? = none) -> SpanId? {
  if not 0 <= offset < @words.text.size { return none }
  next_in_stack(@overlapping(Passage { start: offset, end: offset + 1 }), selected)
}

// A click on a bar chooses its span. A click on the text chooses among the spans whose bars are
// under it, in the same way as `Document.pick`.
pub fn Layout.pick(self, point: Point, selected: SpanId? = none) -> SpanId? {
  row = try @row_at(point.y)
  if point.y < row.lane_top(0) {
    return next_in_stack(row.lanes.filter_map(lane => span_at(lane, point.x)), selected)
  }

  span_at(row.lanes[(point.y - row.lane_top(0)) / row.lane_height], point.x)?.id
}

fn Layout.row_at(self, y: Int) -> read Row? {
  if y < 0 { return none }
  @rows.get(@rows.partition_point(row => row.bottom() <= y))
}

fn span_at(lane: [Bar], x: Int) -> Span? {
  lane.first_where(bar => bar.left <= x < bar.right)?.span
}

// Of two spans with the same length, the newer is on top. A span may be listed twice, since its
// bars can lie over each other where boxes overlap.
fn next_in_stack(spans: [Span], selected: SpanId?) -> SpanId? {
  stack = spans.sorted_by(span => (span.passage.end - span.passage.start, -Int(span.id)))
  if stack.is_empty() { return none }
  at = stack.find_last_where(span => span.id == selected) else return stack[0].id
  stack[(at + 1) % stack.size].id
}
