import ./document { Document, Line, Point, TextBox }
import ./marks { SpanId }
import ./rules { Rules }
import ./samples { passage_of, put, sample, wrapped }
import ./words { Drag }

test "repeated clicks go through a stack from the shortest span, and start over" {
  var document = sample()
  quote = put(edit document, "Quote", "a b c")
  person = put(edit document, "Person", "b")
  elsewhere = put(edit document, "Place", "h")
  layout = document.layout(wrapped(document, 4), 5)

  cases: List<(SpanId?, SpanId)> = [
    (none, person),
    (person, quote),
    (quote, person),
    (elsewhere, person),
  ]
  for (selected, next) in cases {
    expect document.pick(2, selected) == next
    expect layout.pick(Point { x: 25, y: 19 }, selected) == next
  }

  expect document.pick(1) == quote and layout.pick(Point { x: 15, y: 0 }) == quote
}

test "the shortest span is picked first, wherever it starts and however old it is" {
  var document = sample()
  theme = put(edit document, "Theme", "b c")
  quote = put(edit document, "Quote", each("b c d", "c d e", "a b c"))
  layout = document.layout(wrapped(document, 8), 5)
  expect document.pick(4) == theme and document.pick(4, theme) == quote
  expect layout.pick(Point { x: 45, y: 0 }) == theme
}

type Offset = Int where 0 <= it < 16

test "clicks visit each span at an offset once, by length, and then start over" (
  drags: List<(Offset, Offset)>,
  offset: Offset,
) {
  var document = Document.new(sample().words, Rules.new(:overlapping))
  for at, (from, to) in drags {
    // A drag that only covers a space makes no span.
    _ = document.mark("{at}", Drag { from, to }) catch :no_words { continue }
  }

  var stack = List<SpanId>()
  for length in 1..16 {
    for id in reverse 1..drags.size + 1 {
      passage = document.get(SpanId(id))?.passage else continue
      if passage.end - passage.start == length and passage.start <= offset < passage.end {
        stack.push(SpanId(id))
      }
    }
  }

  layout = document.layout(wrapped(document, 8), 5)
  var selected: SpanId? = none
  for click in 0..=stack.size {
    next = if stack.is_empty() { none } else { some(stack[click % stack.size]) }
    expect document.pick(offset, selected) == next
    expect layout.pick(Point { x: offset * 10, y: 0 }, selected) == next
    selected = next
  }
}

test "the newer of two equal spans is picked first" {
  var document = sample()
  older = put(edit document, "Quote", "a")
  newer = put(edit document, "Theme", "a")
  expect document.pick(0) == newer and document.pick(0, newer) == older
}

test "clicks get past a span that has two bars under the pointer" {
  var document = sample("a B C")
  theme = put(edit document, "Theme", "a B")
  quote = put(edit document, "Quote", "a B C")

  // C is drawn between the Theme's words, and all three boxes overlap.
  boxes = [("a", 0), ("C", 5), ("B", 10)].map(((word, left)) => {
    TextBox { passage: passage_of(document, word), left, right: left + 20 }
  })

  layout = document.layout([Line { height: 20, boxes }], 5)
  point = Point { x: 15, y: 0 }
  expect layout.pick(point) == theme
  expect layout.pick(point, theme) == quote
  expect layout.pick(point, quote) == theme
}

test "a click on a bar picks that bar's span" {
  var document = sample()
  quote = put(edit document, "Quote", "a b c")
  person = put(edit document, "Person", "b")
  layout = document.layout(wrapped(document, 2), 5)
  expect layout.pick(Point { x: 20, y: each(20, 24) }, quote) == quote
  expect layout.pick(Point { x: 29, y: each(25, 29) }) == person
  expect layout.pick(Point { x: each(19, 30), y: 25 }) is none
  expect layout.pick(Point { x: 0, y: 50 }) == quote
}

test "a click away from every span picks nothing" {
  var document = sample("a b")
  put(edit document, "Quote", "a")
  expect document.pick(each(Int.min_value(), -1, 1, 3, Int.max_value())) is none
  y = each(Int.min_value(), -1, 25, Int.max_value())
  expect document.layout(wrapped(document, 2), 5).pick(Point { x: 0, y }) is none
}
