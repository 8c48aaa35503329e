// Turning a pointer's position into an offset, for a drag or a resize.

part of document

// Returns the caret offset nearest a point, taking a box's bytes to be equally wide. Above the
// first line that's where the text begins, and on a blank line or below the last it's where the
// text above ends. Returns none only if the layout has no boxes.
pub fn Layout.offset_at(self, point: Point) -> Int? {
  if @row_at(point.y) is some(row)
      and row.line.boxes.min_by(box => box.distance(point.x)) is some(box) {
    return nearest_char_boundary(@text, box.offset_at(point.x))
  }

  if @rows.last_where(row => row.top <= point.y and not row.line.boxes.is_empty()) is some(above) {
    return above.line.boxes.map(box => box.passage.end).max()
  }

  first = try @rows.first_where(row => not row.line.boxes.is_empty())
  first.line.boxes.map(box => box.passage.start).min()
}

fn TextBox.distance(self, x: Int) -> i128 { max(max(i128(@left) - x, i128(x) - @right + 1), 0) }

fn TextBox.offset_at(self, x: Int) -> Int {
  (left_side, right_side) = if @is_right_to_left {
    (@passage.end, @passage.start)
  } else {
    (@passage.start, @passage.end)
  }

  if x <= @left { return left_side }
  if x >= @right { return right_side }

  // This rounds to the nearest byte.
  width = i128(@right) - @left
  bytes = Int(((i128(x) - @left) * (@passage.end - @passage.start) + width / 2) / width)
  if @is_right_to_left { left_side - bytes } else { left_side + bytes }
}

fn nearest_char_boundary(text: Str, offset: Int) -> Int {
  var before = offset, after = offset
  while not text.is_boundary(before) { before -= 1 }
  while not text.is_boundary(after) { after += 1 }
  if offset - before <= after - offset { before } else { after }
}
