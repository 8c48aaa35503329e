import ./document { Line, Point, TextBox }
import ./passage { Passage }
import ./samples { sample, wrapped }
import ./words { Drag }

test "a drag between two points marks the words between them, across lines" {
  var document = sample("one two three four")
  layout = document.layout(wrapped(document, 2), 5)
  from = layout.offset_at(Point { x: 33, y: 5 }) else panic("there's text")
  to = layout.offset_at(Point { x: 18, y: 25 }) else panic("there's text")
  expect from == 3 and to == 10
  expect document.phrase(document.mark("Quote", Drag { from, to }).span.id) == "two three"
}

test "a point outside the text goes to the nearest edge of it" {
  document = sample(" one two three ")
  lines = wrapped(document, 2)
  blank = Line { height: 20, boxes: [] }
  layout = document.layout([copy blank, lines[0], blank, lines[1]], 5)
  expect layout.offset_at(Point { x: Int.min_value(), y: 60 }) == 9
  expect layout.offset_at(Point { x: Int.max_value(), y: 20 }) == 8
  expect layout.offset_at(Point { x: 50, y: each(Int.min_value(), 0) }) == 1
  expect layout.offset_at(Point { x: 0, y: 40 }) == 8
  expect layout.offset_at(Point { x: 0, y: each(80, Int.max_value()) }) == 14
  expect document.layout([blank], 5).offset_at(Point { x: 0, y: 0 }) is none
}

test "an offset is never inside a character, and follows the direction of its box" {
  is_right_to_left = each(false, true)
  box = TextBox { passage: Passage { start: 0, end: 6 }, left: 0, right: 60, is_right_to_left }
  layout = sample("我们").layout([Line { height: 20, boxes: [box] }], 5)
  offsets = [-5, 10, 20, 40, 50, 65].filter_map(x => layout.offset_at(Point { x, y: 0 }))
  expect offsets == if is_right_to_left { [6, 6, 3, 3, 0, 0] } else { [0, 0, 3, 3, 6, 6] }
}

test "a point past the middle of a two-byte character goes to its far side" {
  box = TextBox { passage: Passage { start: 0, end: 2 }, left: 0, right: 20 }
  layout = sample("é").layout([Line { height: 20, boxes: [box] }], 5)
  expect layout.offset_at(Point { x: 9, y: 0 }) == 0
  expect layout.offset_at(Point { x: 11, y: 0 }) == 2
}

test "a point goes to the nearest caret in its box, or the right one of two" {
  text = "x aé我😀b"
  carets = [2, 3, 5, 8, 12, 13]
  width = each(1, 7, 11, 22, 40)
  is_right_to_left = each(false, true)
  box = TextBox {
    passage: Passage { start: 2, end: 13 },
    left: 5,
    right: 5 + width,
    is_right_to_left,
  }

  layout = sample(text).layout([Line { height: 20, boxes: [box] }], 5)
  for x in 0..50 {
    // Distances are multiplied by the box's 11 bytes, to keep them whole.
    nearest = carets.min_by(caret => {
      bytes_from_left = if is_right_to_left { 13 - caret } else { caret - 2 }
      ((bytes_from_left * width - (x - 5) * 11).abs(), -bytes_from_left)
    })

    expect layout.offset_at(Point { x, y: 0 }) == nearest
  }
}

test "a point goes to the box that it's in, or else to the nearest" {
  boxes = [(0, 0), (2, 10), (4, 30)].map(((start, left)) => {
    TextBox { passage: Passage { start, end: start + 1 }, left, right: left + 10 }
  })

  layout = sample().layout([Line { height: 20, boxes }], 5)
  expect [9, 10, 24, 25].filter_map(x => layout.offset_at(Point { x, y: 0 })) == [1, 2, 3, 4]
}

test "a point in a gap goes to the nearer edge, whichever box is listed first" {
  var boxes = [(0, 0), (2, 19)].map(((start, left)) => {
    TextBox { passage: Passage { start, end: start + 1 }, left, right: left + 10 }
  })

  if each(false, true) { boxes.reverse() }
  layout = sample().layout([Line { height: 20, boxes }], 5)
  expect [14, 15].filter_map(x => layout.offset_at(Point { x, y: 0 })) == [1, 2]
}

test "a point has an offset in a box of any size" (
  left: Int,
  right: Int,
  x: Int,
  is_right_to_left: Bool,
) {
  passage = Passage { start: 2, end: 5 }
  box = TextBox { passage, left: min(left, right), right: max(left, right), is_right_to_left }
  layout = sample("a bcd e").layout([Line { height: 1, boxes: [box] }], 1)
  expect layout.offset_at(Point { x, y: 0 }) is some(offset) and 2 <= offset <= 5
}
