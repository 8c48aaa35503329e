// Turning a pointer's position into a word for a click, or an offset for a drag or a resize.

part of document

// Returns the whole word that's drawn at a point, taking a box's bytes to be equally wide. Of boxes
// that overlap there, the leftmost decides. Returns none if the point isn't on a word.
pub fn Layout.word_at(self, point: Point) -> Passage? {
  row = try @row_at(point.y)
  if point.y >= row.lane_top(0) { return none }
  box = try row.line.boxes
    .filter(box => box.left <= point.x < box.right)
    .min_by(box => box.screen_order())
  byte = box.byte_at(point.x)
  @words.touching(Passage { start: byte, end: byte + 1 }).first()
}

fn TextBox.byte_at(self, x: Int) -> Int {
  proved require @left <= x < @right and 0 <= @passage.start < @passage.end

  from_left = Int((i128(x) - @left) * (@passage.end - @passage.start) / (i128(@right) - @left))
  if @is_right_to_left { @passage.end - 1 - from_left } else { @passage.start + from_left }
}

// Returns the caret offset nearest a point, taking a box's bytes to be equally wide. Above the
// first line that's where the text begins, and on a blank line or below the last it's where the
// text above ends. Returns none only if the layout has no boxes.
pub fn Layout.offset_at(self, point: Point) -> Int? {
  if @row_at(point.y) is some(row)
      and row.line.boxes.min_by(box => (box.distance(point.x), box.screen_order())) is some(box) {
    return box.offset_at(@words.text, point.x)
  }

  if @rows.last_where(row => row.top <= point.y and not row.line.boxes.is_empty()) is some(above) {
    return above.line.boxes.map(box => box.passage.end).max()
  }

  first = try @rows.first_where(row => not row.line.boxes.is_empty())
  first.line.boxes.map(box => box.passage.start).min()
}

fn TextBox.distance(self, x: Int) -> i128 { max(max(i128(@left) - x, i128(x) - @right + 1), 0) }

fn TextBox.offset_at(self, text: Str, x: Int) -> Int {
  proved require is_part_of(text, @passage)

  claim terminates
  claim @passage.start <= result <= @passage.end and text.is_boundary(result)

  (left_side, right_side) = if @is_right_to_left {
    (@passage.end, @passage.start)
  } else {
    (@passage.start, @passage.end)
  }

  if x <= @left { return left_side }
  if x >= @right { return right_side }

  // These are the carets on either side of x, in bytes from the left. Rounding to a byte first
  // would lose which half of a character x is in.
  width = i128(@right) - @left
  scaled_x = (i128(x) - @left) * (@passage.end - @passage.start)
  sign = if @is_right_to_left { -1 } else { 1 }
  var before = Int(scaled_x / width), after = before + 1
  while not text.is_boundary(left_side + sign * before) { before -= 1 }
  while not text.is_boundary(left_side + sign * after) {
    invariant 0 < after <= @passage.end - @passage.start
    decreases @passage.end - @passage.start - after

    after += 1
  }

  nearest = if 2 * scaled_x < width * (before + after) { before } else { after }
  left_side + sign * nearest
}
