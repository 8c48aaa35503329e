// Exact answers that a user can see, and that a change to the package's insides could disturb.

import spans { Document, Line, Mark, Passage, Point, Rules, SpanId, TextBox, Words }
import /src/samples { fix, next, spaced, text_box }

// The spans get their ids in the order given.
fn marked(words: Words, rules: Rules, marks: [(Str, Int, Int)]) -> Document {
  var document = Document.new(words, rules)
  for (label, start, end) in marks {
    _ = document.add(Mark { label, passage: Passage { start, end } })
  }

  document
}

fn error_text<E: Shown>(call: fn() fails E) -> Text? {
  call() catch error { return "{error}" }
  none
}

test "a refused restore names only the first bad span, and the earlier ones in its way" {
  marks = [("A", 4, 7), ("B", 6, 7), ("C", 0, 3), ("D", 2, 3)]
  words = spaced("a b c d")
  saved = marked(words, Rules.new(:overlapping), marks).save()
  expect Document.restore(words, Rules.new(), saved) fails :bad_span(
    SpanId(4),
    :conflict([SpanId(3)]),
  )

  expect error_text(() => { _ = Document.restore(words, Rules.new(), saved) })
    == "can't restore span 4: the rules don't allow that overlap with 1 span"
}

test "a refused rename names both sides of every conflict, in reading order" {
  var rules = Rules.new()
  for inner in ["B", "C"] { rules.set("A", :around, inner) }
  marks = [("A", 4, 7), ("B", 6, 7), ("A", 0, 3), ("C", 2, 3)]
  var document = marked(spaced("a b c d"), rules, marks)
  in_conflict = [3, 4, 1, 2].map(id => SpanId(id))
  expect document.rename_label("A", "Z") fails :conflict(in_conflict)
}

test "a renamed span follows the new name's rules, and not the old name's exceptions" {
  var rules = Rules.new(:overlapping)
  rules.set("Person", :apart, "Place")
  var document = marked(spaced("Ada met Bo"), rules, [("Person", 0, 3)])
  place = Mark { label: "Place", passage: Passage { start: 0, end: 3 } }
  expect document.add(place) fails :conflict([SpanId(1)])
  document.rename_label("Person", "People")
  expect document.add(place).id == SpanId(2)
}

test "a link that's unlinked and made again goes last, and one that's only repeated stays put" {
  marks = [("Term", 0, 1), ("Term", 2, 3), ("Term", 4, 5)]
  var document = marked(spaced("a b c"), Rules.new(), marks)
  for (from, to) in [(1, 2), (2, 3), (3, 1)] { document.link(next(from, to)) }
  document.unlink(next(1, 2))
  document.link(next(1, 2))
  document.link(next(2, 3))
  if each(false, true) {
    document = Document.restore(document.words, document.rules, document.save())
  }

  expect document.links() == [next(2, 3), next(3, 1), next(1, 2)]
  expect document.remove(SpanId(1)) == [next(3, 1), next(1, 2)]
}

test "a bar's lane depends on which other lines are laid out" {
  words = spaced("aa bb cc dd ee ff")
  document = marked(words, Rules.new(:overlapping), [("A", 0, 5), ("B", 3, 17)])
  lines = [0, 6].map(at => {
    Line { height: 16, boxes: [text_box(at, at + 2, 0, 20), text_box(at + 3, at + 5, 30, 50)] }
  })

  second = document.layout(lines, 4).rows[1]
  expect second.top == 24
  expect second.lanes.map(lane => lane.map(bar => bar.span.label).join(" ")) == ["", "B"]

  alone = document.layout(lines[1..], 4).rows[0]
  expect alone.lanes.map(lane => lane.map(bar => bar.span.label).join(" ")) == ["B"]
}

test "where the direction changes, the offset at a handle may not be its span's end" {
  boxes = [
    text_box(0, 3, 0, 20),
    text_box(3, 6, 20, 40),
    TextBox { ..text_box(6, 14, 40, 80), is_right_to_left: true },
    text_box(14, 17, 80, 100),
  ]

  words = Words.new("我说سلام了", boxes.map(drawn => drawn.passage))
  layout = marked(words, Rules.new(), [("A", 3, 6)]).layout([Line { height: 16, boxes }], 4)
  expect layout.rows[0].lanes[0][0].end_x == 40
  expect layout.offset_at(Point { x: 39, y: 8 }) == 6
  expect layout.offset_at(Point { x: 40, y: 8 }) == 14
}

test "in a box with several words, a click goes by bytes and not by characters" {
  document = Document.new(spaced("Иван met Ada"), Rules.new())
  layout = document.layout([Line { height: 16, boxes: [text_box(0, 16, 0, 120)] }], 4)
  expect layout.word_at(Point { x: 55, y: 8 }) == Passage { start: 0, end: 8 }
  expect layout.word_at(Point { x: 65, y: 8 }) is none
  expect layout.word_at(Point { x: 75, y: 8 }) == Passage { start: 9, end: 12 }
}

test "errors keep their wording" {
  var document = marked(spaced("a b"), Rules.new(), [("A", 0, 1), ("B", 2, 3)])
  expect error_text(() => { document.remove(SpanId(9)) }) == "there's no span 9"
  expect error_text(() => document.link(next(1, 1))) == "a span can't be linked to itself"
  expect error_text(() => { _ = document.correct([fix(0, 2, "")], spaced("b")) })
    == "1 span would have no words"
  expect error_text(() => { _ = document.correct([fix(1, 2, "")], spaced("ab")) })
    == "the rules don't allow the way that 2 spans would overlap"
  expect error_text(() => { _ = document.correct([], spaced("a c")) })
    == "the text isn't what the corrections produce"
  expect error_text(() => {
    _ = Document.restore(spaced("a c"), Rules.new(), document.save())
  }) == "the spans were saved for a different text"
}
