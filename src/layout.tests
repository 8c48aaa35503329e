import ./document { BadBox, Bar, Document, Height, Layout, Line, TextBox }
import ./rules { Rules }
import ./samples { put, sample, text_box, wrapped }
import ./words { Drag }

// Brackets show a span's own ends.
fn describe(bar: Bar) -> Text {
  opening = if bar.has_start { "[" } else { "" }
  closing = if bar.has_end { "]" } else { "" }
  "{opening}{bar.span.label} {bar.left}-{bar.right}{closing}"
}

// Describes each row, with "|" between its lanes.
fn picture(layout: Layout) -> List<Text> {
  layout.rows.map(row => row.lanes.map(lane => lane.map(describe).join(" ")).join(" | "))
}

test "bars share a lane where they can, and stack where they can't" {
  var document = sample("a b c d")
  put(edit document, "Person", "a")
  put(edit document, "Quote", "a b c")
  put(edit document, "Person", "c")
  put(edit document, "Place", "d")
  expect picture(document.layout(wrapped(document, 4), 5))
    == ["[Quote 0-50] [Place 60-70] | [Person 0-10] [Person 40-50]"]
}

test "a span keeps its lane as it wraps, and each row makes room for its lanes" {
  var document = sample()
  put(edit document, "Theme", "a b")
  put(edit document, "Quote", "b c d e")
  put(edit document, "Person", "e")
  layout = document.layout(wrapped(document, 2), 5)
  expect picture(layout)
    == ["[Theme 0-30] | [Quote 20-30", " | Quote 0-30", "[Person 0-10] | Quote 0-10]", ""]
  expect layout.rows.map(row => (row.top, row.lane_top(1), row.bottom()))
    == [(0, 25, 30), (30, 55, 60), (60, 85, 90), (90, 115, 110)]
}

test "only the lines on screen have to be laid out" {
  var document = sample()
  put(edit document, "Quote", "a b c d e f g")
  expect picture(document.layout(wrapped(document, 2)[1..2], 5)) == ["Quote 0-30"]
}

test "a word may be split between lines" {
  var document = sample("labeling")
  put(edit document, "Theme", "labeling")
  pieces = [text_box(0, 5, 0, 10), text_box(5, 8, 0, 10)]
  lines = pieces.map(piece => Line { height: 20, boxes: [piece] })
  expect picture(document.layout(lines, 5)) == ["[Theme 0-10", "Theme 0-10]"]
}

test "in text of mixed directions, a bar isn't drawn under words outside its span" {
  var document = sample("a B C")
  put(edit document, "Quote", "a B")
  boxes = [text_box(0, 1, 0, 10), text_box(2, 3, 40, 50), text_box(4, 5, 20, 30)]
  expect picture(document.layout([Line { height: 20, boxes }], 5)) == ["[Quote 0-10 Quote 40-50]"]
}

test "a bar isn't cut short by a narrow box that lies over a wide one" {
  var document = sample("a b")
  put(edit document, "Quote", "a b")
  line = Line { height: 20, boxes: [text_box(0, 1, 0, 40), text_box(2, 3, 10, 20)] }
  expect picture(document.layout([line], 5)) == ["[Quote 0-40]"]
}

test "a bar isn't broken by a box of no width that's just outside it" {
  var document = sample("a b c")
  put(edit document, "Quote", "b c")
  var boxes = [text_box(0, 1, 0, 0), text_box(2, 3, 0, 10), text_box(4, 5, 20, 30)].list()
  if each(false, true) { boxes.reverse() }
  expect picture(document.layout([Line { height: 20, boxes }], 5)) == ["[Quote 0-30]"]
}

test "boxes of no width in one place follow the direction of their text" {
  var document = sample("A B C")
  put(edit document, "Quote", "A B")
  boxes = [(0, 10), (2, 0), (4, 0)].map(((start, right)) => TextBox {
    ..text_box(start, start + 1, 0, right),
    is_right_to_left: true,
  })

  expect picture(document.layout([Line { height: 20, boxes }], 5)) == ["[Quote 0-10]"]
}

// Describes each bar's edges and its handles, as in "0-30 start 0 end none".
fn handles(layout: Layout) -> List<Text> {
  layout.rows.flat_map(row => row.lanes.join([])).map(bar => {
    start = bar.start_x.map(x => "{x}") else "none"
    end = bar.end_x.map(x => "{x}") else "none"
    "{bar.left}-{bar.right} start {start} end {end}"
  })
}

fn handles_in_mixed_text(phrase: Str) -> List<Text> {
  var document = sample("see שלום עולם")
  put(edit document, "Quote", phrase)
  boxes = [
    text_box(0, 3, 0, 24),
    TextBox { ..text_box(4, 12, 72, 104), is_right_to_left: true },
    TextBox { ..text_box(13, 21, 32, 64), is_right_to_left: true },
  ]

  handles(document.layout([Line { height: 16, boxes }], 4))
}

test "in right-to-left text, a span starts on the right and ends on the left" {
  expect handles_in_mixed_text("שלום עולם") == ["32-104 start 104 end 32"]
}

test "in text of mixed directions, a handle may be in the middle of a bar, or on another" {
  expect handles_in_mixed_text("see שלום עולם") == ["0-104 start 0 end 32"]
  expect handles_in_mixed_text("see שלום") == ["0-24 start 0 end none", "72-104 start none end 72"]
}

test "a word that's split between lines has a handle on each" {
  var document = sample("overnight")
  put(edit document, "Theme", "overnight")
  pieces = [text_box(0, 4, 0, 32), text_box(4, 9, 0, 40)]
  expect handles(document.layout(pieces.map(piece => Line { height: 16, boxes: [piece] }), 4))
    == ["0-32 start 0 end none", "0-40 start none end 40"]
}

test "of several boxes that hold an end, the leftmost has the handle" {
  var document = sample("a")
  put(edit document, "Theme", "a")
  is_right_to_left = each(false, true)
  lefts = each([0, 20], [20, 0])
  boxes = lefts.map(left => TextBox { ..text_box(0, 1, left, left + 10), is_right_to_left })
  expect handles(document.layout([Line { height: 16, boxes }], 4))
    == [if is_right_to_left { "0-30 start 10 end 0" } else { "0-30 start 0 end 10" }]
}

test "a handle is at the edge of its box, even if that holds other words" {
  var document = sample("a b c")
  put(edit document, "Theme", "b")
  expect handles(document.layout([Line { height: 16, boxes: [text_box(0, 5, 0, 10)] }], 4))
    == ["0-10 start 0 end 10"]
}

test "a box can't cut a character in two" {
  half = each(text_box(0, 1, 0, 10), text_box(1, 2, 0, 10))
  lines = [text_box(0, 2, 0, 10), half].map(box => Line { height: 20, boxes: [box] })
  expect sample("é").layout(lines, 5) fails BadBox { line: 1, index: 0 }
}

test "a bad box is refused" {
  bad = each(
    text_box(-1, 1, 0, 10),
    text_box(2, 2, 0, 10),
    text_box(2, 99, 0, 10),
    text_box(2, 3, 5, 4),
  )

  line = Line { height: 20, boxes: [text_box(0, 1, 0, 10), bad] }
  expect sample().layout([line], 5) fails BadBox { line: 0, index: 1 }
}

test "a line or a lane is from 1 to 2^32 - 1 units high" {
  expect [0, 1, (1 << 32) - 1, 1 << 32].filter(n => Height.of(n) is not none) == [1, (1 << 32) - 1]
}

type Offset = Int where 0 <= it < 16
type LineLength = Int where 1 <= it <= 8

test "each word has one bar for each of its spans, in as few lanes as can be" (
  drags: List<(Offset, Offset)>,
  words_per_line: LineLength,
) {
  var document = Document.new(sample().words, Rules.new(:overlapping))
  for at, (from, to) in drags {
    // A drag that only covers a space makes no span.
    _ = document.mark("{at}", Drag { from, to }) catch :no_words { continue }
  }

  var deepest = 0, lanes_used = Set<(Int, Int)>()
  rows = document.layout(wrapped(document, words_per_line), 5).rows
  for row in rows {
    for word in row.line.boxes {
      var under = List<Int>()
      for number, lane in row.lanes {
        bars = lane.filter(bar => bar.left < word.right and word.left < bar.right)
        expect bars.size <= 1
        for bar in bars {
          under.push(Int(bar.span.id))
          lanes_used.add((Int(bar.span.id), number))
        }
      }

      covering = document.spans().filter(span => span.passage.contains(word.passage))
      expect under.sorted() == covering.map(span => Int(span.id)).sorted()
      deepest = max(deepest, covering.size)
    }
  }

  expect rows.map(row => row.lanes.size).max() == deepest
  expect lanes_used.size == document.spans().size
}
