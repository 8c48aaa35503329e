import ./document { Document, Layout, Line, Point, TextBox }
import ./passage { Passage }
import ./rules { Rules }
import ./samples { fix, put, sample, spaced, text_box, wrapped }
import ./words { Drag, Words }

test "a drag between two points marks the words between them, across lines" {
  var document = sample("one two three four")
  layout = document.layout(wrapped(document, 2), 5)
  from = layout.offset_at(Point { x: 33, y: 5 }) else panic("there's text")
  to = layout.offset_at(Point { x: 18, y: 25 }) else panic("there's text")
  expect from == 3 and to == 10
  expect document.phrase(document.mark("Quote", Drag { from, to }).span.id) == "two three"
}

test "a point outside the text goes to the nearest edge of it" {
  document = sample(" one two three ")
  lines = wrapped(document, 2)
  blank = Line { height: 20, boxes: [] }
  layout = document.layout([copy blank, lines[0], blank, lines[1]], 5)
  expect layout.offset_at(Point { x: Int.min_value(), y: 60 }) == 9
  expect layout.offset_at(Point { x: Int.max_value(), y: 20 }) == 8
  expect layout.offset_at(Point { x: 50, y: each(Int.min_value(), 0) }) == 1
  expect layout.offset_at(Point { x: 0, y: 40 }) == 8
  expect layout.offset_at(Point { x: 0, y: each(80, Int.max_value()) }) == 14
  expect document.layout([blank], 5).offset_at(Point { x: 0, y: 0 }) is none
}

test "an offset is never inside a character, and follows the direction of its box" {
  is_right_to_left = each(false, true)
  box = TextBox { passage: Passage { start: 0, end: 6 }, left: 0, right: 60, is_right_to_left }
  layout = sample("我们").layout([Line { height: 20, boxes: [box] }], 5)
  offsets = [-5, 10, 20, 40, 50, 65].filter_map(x => layout.offset_at(Point { x, y: 0 }))
  expect offsets == if is_right_to_left { [6, 6, 3, 3, 0, 0] } else { [0, 0, 3, 3, 6, 6] }
}

test "a point past the middle of a two-byte character goes to its far side" {
  box = TextBox { passage: Passage { start: 0, end: 2 }, left: 0, right: 20 }
  layout = sample("é").layout([Line { height: 20, boxes: [box] }], 5)
  expect layout.offset_at(Point { x: 9, y: 0 }) == 0
  expect layout.offset_at(Point { x: 11, y: 0 }) == 2
}

test "a point goes to the nearest caret in its box, or the right one of two" {
  text = "x aé我😀b"
  carets = [2, 3, 5, 8, 12, 13]
  width = each(1, 7, 11, 22, 40)
  is_right_to_left = each(false, true)
  box = TextBox {
    passage: Passage { start: 2, end: 13 },
    left: 5,
    right: 5 + width,
    is_right_to_left,
  }

  layout = sample(text).layout([Line { height: 20, boxes: [box] }], 5)
  for x in 0..50 {
    // Distances are multiplied by the box's 11 bytes, to keep them whole.
    nearest = carets.min_by(caret => {
      bytes_from_left = if is_right_to_left { 13 - caret } else { caret - 2 }
      ((bytes_from_left * width - (x - 5) * 11).abs(), -bytes_from_left)
    })

    expect layout.offset_at(Point { x, y: 0 }) == nearest
  }
}

test "a point goes to the box that it's in, or else to the nearest" {
  boxes = [text_box(0, 1, 0, 10), text_box(2, 3, 10, 20), text_box(4, 5, 30, 40)]
  layout = sample().layout([Line { height: 20, boxes }], 5)
  expect [9, 10, 24, 25].filter_map(x => layout.offset_at(Point { x, y: 0 })) == [1, 2, 3, 4]
}

test "a point in a gap goes to the nearer edge, whichever box is listed first" {
  var boxes = [text_box(0, 1, 0, 10), text_box(2, 3, 19, 29)].list()
  if each(false, true) { boxes.reverse() }
  layout = sample().layout([Line { height: 20, boxes }], 5)
  expect [14, 15].filter_map(x => layout.offset_at(Point { x, y: 0 })) == [1, 2]
}

test "a point has an offset in a box of any size" (
  left: Int,
  right: Int,
  x: Int,
  is_right_to_left: Bool,
) {
  passage = Passage { start: 2, end: 5 }
  box = TextBox { passage, left: min(left, right), right: max(left, right), is_right_to_left }
  layout = sample("a bcd e").layout([Line { height: 1, boxes: [box] }], 1)
  expect layout.offset_at(Point { x, y: 0 }) is some(offset) and 2 <= offset <= 5
}

// Each box is one of the words.
fn document_of(text: Str, boxes: [TextBox]) -> Document {
  Document.new(Words.new(text, boxes.map(box => box.passage)), Rules.new())
}

// Describes the word at each point, as in "0-3 none".
fn words_at(layout: Layout, points: [(Int, Int)]) -> Text {
  points
    .map(
      ((x, y)) => layout.word_at(Point { x, y }).map(word => "{word.start}-{word.end}") else "none"
    )
    .join(" ")
}

test "a word includes its left edge and not its right, wherever the nearest caret is" {
  boxes = [(0, 3), (3, 6), (6, 12), (12, 15), (15, 21)].map(
    ((start, end)) => text_box(start, end, start / 3 * 16, end / 3 * 16)
  )
  layout = document_of("我在北京上夜班", boxes).layout([Line { height: 16, boxes }], 4)
  expect words_at(layout, [(32, 8), (60, 8), (63, 8), (64, 8), (112, 8)])
    == "6-12 6-12 6-12 12-15 none"
  expect layout.offset_at(Point { x: 60, y: 8 }) == 12
}

test "there's no word in a gap, in a lane or off the layout" {
  boxes = [(0, 3), (3, 4), (5, 6), (7, 11), (11, 12)].map(
    ((start, end)) => text_box(start, end, start * 8, end * 8)
  )
  var document = document_of("Ada, I said.", boxes)
  put(edit document, "Person", "Ada")
  layout = document.layout([Line { height: 16, boxes }], 4)
  expect words_at(layout, [(22, 0), (22, 15), (24, 8)]) == "0-3 0-3 3-4"
  expect words_at(layout, [(36, 8), (22, 16), (22, -1), (22, 20)]) == "none none none none"
}

test "there's no word on a blank line, or in a layout with no lines" {
  lines = List.filled(each(0, 1), Line { height: 16, boxes: [] })
  expect words_at(sample().layout(lines, 4), [(0, 0)]) == "none"
}

test "any piece of a split word gives all of it, even if the rest isn't laid out" {
  document = sample("overnight")
  lines =
    [text_box(0, 4, 0, 32), text_box(4, 9, 0, 40)].map(box => Line { height: 16, boxes: [box] })
  expect words_at(document.layout(lines, 4), [(5, 8), (39, 20), (39, 8)]) == "0-9 0-9 none"
  expect words_at(document.layout([lines[each(0, 1)]], 4), [(5, 8)]) == "0-9"
}

test "a layout of one line counts from the text's start, and outlasts a correction" {
  var document = sample("we met overnight here")
  boxes = [text_box(11, 16, 0, 50), text_box(17, 21, 60, 100)]
  layout = document.layout([Line { height: 16, boxes }], 4)
  if each(false, true) {
    _ = document.correct([fix(0, 7, "")], spaced("overnight here"))
  }

  expect words_at(layout, [(5, 8)]) == "7-16"
  expect layout.offset_at(Point { x: 10, y: 8 }) == 12
  expect layout.offset_at(Point { x: 70, y: 8 }) == 18
}

test "in a box of several words, the character under the point decides" {
  is_right_to_left = each(false, true)
  box = TextBox { ..text_box(0, 5, 0, 50), is_right_to_left }
  layout = sample("ab cd").layout([Line { height: 16, boxes: [box] }], 4)
  expect words_at(layout, [(19, 8), (20, 8), (29, 8), (30, 8)])
    == if is_right_to_left { "3-5 none none 0-2" } else { "0-2 none none 3-5" }
}

test "of boxes that overlap, the leftmost decides, even where it has no word" {
  var boxes = [text_box(0, 2, 0, 20), text_box(2, 3, 5, 30)].list()
  if each(false, true) { boxes.reverse() }
  layout = sample("a b").layout([Line { height: 16, boxes }], 4)
  expect words_at(layout, [(9, 8), (19, 8), (20, 8)]) == "0-1 none 2-3"
}

test "a word is found in a box of any size" {
  box = text_box(0, 3, Int.min_value(), Int.max_value())
  layout = sample("a b").layout([Line { height: 16, boxes: [box] }], 4)
  expect words_at(layout, [
    (box.left, 0),
    (0, 0),
    (box.right - 1, 0),
    (box.right, 0),
    (box.left, Int.max_value()),
  ]) == "0-1 none 2-3 none none"
}
