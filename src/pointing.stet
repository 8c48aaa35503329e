// Turning a pointer's position into a word for a click, or an offset for a drag or a resize.

part of document

// Returns the whole word that's drawn at a point, taking a box's bytes to be equally wide. Of boxes
// that overlap there, the leftmost decides. Returns none if the point isn't on a word.
pub fn Layout.word_at(self, point: Point) -> Passage? {
  claim if result is some(word) {
    @shown.source.list.has(word) and any row in @rows {
      row.has_text_at(point.y) and any box in row.line.boxes { box.draws(word, point.x) }
    }
  }

  claim every row in @rows {
    every box in row.line.boxes {
      if row.has_text_at(point.y) and row.line.is_leftmost_at(box, point.x) {
        every word in @shown.source.list { (result == word) == box.draws(word, point.x) }
      }
    }
  }

  row = try @row_at(point.y)
  if point.y >= row.lane_top(0) { return none }
  box = try row.line.boxes
    .filter(box => box.left <= point.x < box.right)
    .min_by(box => box.screen_order())
  @shown.around(box.passage).word_at(box.byte_at(point.x))
}

fn TextBox.byte_at(self, x: Int) -> Int {
  proved require @left <= x < @right and 0 <= @passage.start < @passage.end

  claim @passage.start <= result < @passage.end
  claim every passage: Passage { @draws(passage, x) == passage.covers(result) }

  from_left = Int((i128(x) - @left) * (@passage.end - @passage.start) / (i128(@right) - @left))
  if @is_right_to_left { @passage.end - 1 - from_left } else { @passage.start + from_left }
}

// Returns the caret offset nearest a point, taking a box's bytes to be equally wide. Above the
// first line that's where the text begins, and on a blank line or below the last it's where the
// text above ends. Returns none only if the layout has no boxes.
pub fn Layout.offset_at(self, point: Point) -> Int? {
  if @row_at(point.y) is some(row)
      and row.line.boxes.min_by(box => (box.distance(point.x), box.screen_order())) is some(box) {
    return box.offset_at(@shown.around(box.passage), point.x)
  }

  if @rows.last_where(row => row.top <= point.y and not row.line.boxes.is_empty()) is some(above) {
    return above.line.boxes.map(box => box.passage.end).max()
  }

  first = try @rows.first_where(row => not row.line.boxes.is_empty())
  first.line.boxes.map(box => box.passage.start).min()
}

fn TextBox.distance(self, x: Int) -> i128 { max(max(i128(@left) - x, i128(x) - @right + 1), 0) }

fn TextBox.offset_at(self, excerpt: Excerpt, x: Int) -> Int {
  proved require 0 <= excerpt.passage.start <= @passage.start < @passage.end
  proved require excerpt.is_boundary(@passage.start) and excerpt.is_boundary(@passage.end)

  claim @passage.start <= result <= @passage.end and excerpt.is_boundary(result)

  (left_side, right_side) = if @is_right_to_left {
    (@passage.end, @passage.start)
  } else {
    (@passage.start, @passage.end)
  }

  if x <= @left { return left_side }
  if x >= @right { return right_side }

  // These are the carets on either side of x, in bytes from the left. Rounding to a byte first
  // would lose which half of a character x is in.
  width = i128(@right) - @left
  scaled_x = (i128(x) - @left) * (@passage.end - @passage.start)
  sign = if @is_right_to_left { -1 } else { 1 }
  var before = Int(scaled_x / width), after = before + 1
  while not excerpt.is_boundary(left_side + sign * before) { before -= 1 }
  while not excerpt.is_boundary(left_side + sign * after) {
    invariant 0 < after <= @passage.end - @passage.start
    decreases @passage.end - @passage.start - after

    after += 1
  }

  nearest = if 2 * scaled_x < width * (before + after) { before } else { after }
  left_side + sign * nearest
}

spec fn Row.has_text_at(self, y: Int) -> Bool { @top <= y < @top + @line.height }

spec fn Line.is_leftmost_at(self, box: TextBox, x: Int) -> Bool {
  box.left <= x < box.right and every other in @boxes {
    if other.left <= x < other.right { box.screen_order() <= other.screen_order() }
  }
}

// Whether x is in the box, and in the share of its width that a passage's bytes take.
spec fn TextBox.draws(self, passage: Passage, x: Int) -> Bool {
  width = @right - @left
  size = @passage.end - @passage.start
  from = if @is_right_to_left { @passage.end - passage.end } else { passage.start - @passage.start }
  to = from + passage.end - passage.start
  @left <= x < @right and from * width <= (x - @left) * size < to * width
}
