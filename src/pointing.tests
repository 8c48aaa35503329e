import ./document { Line, Point, TextBox }
import ./passage { Passage }
import ./samples { sample, wrapped }
import ./words { Drag }

test "a drag between two points marks the words between them, across lines" {
  var document = sample("one two three four")
  layout = document.layout(wrapped(document, 2), 5)
  from = layout.offset_at(Point { x: 33, y: 5 }) else panic("there's text")
  to = layout.offset_at(Point { x: 18, y: 25 }) else panic("there's text")
  expect from == 3 and to == 10
  expect document.phrase(document.mark("Quote", Drag { from, to }).span.id) == "two three"
}

test "a point outside the text goes to the nearest edge of it" {
  document = sample(" one two three ")
  lines = wrapped(document, 2)
  blank = Line { height: 20, boxes: [] }
  layout = document.layout([copy blank, lines[0], blank, lines[1]], 5)
  expect layout.offset_at(Point { x: Int.min_value(), y: 60 }) == 9
  expect layout.offset_at(Point { x: Int.max_value(), y: 20 }) == 8
  expect layout.offset_at(Point { x: 50, y: each(Int.min_value(), 0) }) == 1
  expect layout.offset_at(Point { x: 0, y: 40 }) == 8
  expect layout.offset_at(Point { x: 0, y: each(80, Int.max_value()) }) == 14
  expect document.layout([blank], 5).offset_at(Point { x: 0, y: 0 }) is none
}

test "an offset is never inside a character, and follows the direction of its box" {
  is_right_to_left = each(false, true)
  box = TextBox { passage: Passage { start: 0, end: 6 }, left: 0, right: 60, is_right_to_left }
  layout = sample("我们").layout([Line { height: 20, boxes: [box] }], 5)
  offsets = [-5, 10, 20, 40, 50, 65].filter_map(x => layout.offset_at(Point { x, y: 0 }))
  expect offsets == if is_right_to_left { [6, 6, 3, 3, 0, 0] } else { [0, 0, 3, 3, 6, 6] }
}

test "a point has an offset in a box of any size" (
  left: Int,
  right: Int,
  x: Int,
  is_right_to_left: Bool,
) {
  passage = Passage { start: 2, end: 5 }
  box = TextBox { passage, left: min(left, right), right: max(left, right), is_right_to_left }
  layout = sample("a bcd e").layout([Line { height: 1, boxes: [box] }], 1)
  expect layout.offset_at(Point { x, y: 0 }) is some(offset) and 2 <= offset <= 5
}
