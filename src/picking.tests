import ./document { Line, Point, TextBox }
import ./marks { SpanId }
import ./samples { passage_of, put, sample, wrapped }

test "repeated clicks go through a stack from the shortest span, and start over" {
  var document = sample()
  quote = put(edit document, "Quote", "a b c")
  person = put(edit document, "Person", "b")
  elsewhere = put(edit document, "Place", "h")
  layout = document.layout(wrapped(document, 4), 5)

  cases: List<(SpanId?, SpanId)> = [
    (none, person),
    (person, quote),
    (quote, person),
    (elsewhere, person),
  ]
  for (selected, next) in cases {
    expect document.pick(2, selected) == next
    expect layout.pick(Point { x: 25, y: 19 }, selected) == next
  }

  expect document.pick(1) == quote and layout.pick(Point { x: 15, y: 0 }) == quote
}

test "the newer of two equal spans is picked first" {
  var document = sample()
  older = put(edit document, "Quote", "a")
  newer = put(edit document, "Theme", "a")
  expect document.pick(0) == newer and document.pick(0, newer) == older
}

test "clicks get past a span that has two bars under the pointer" {
  var document = sample("a B C")
  theme = put(edit document, "Theme", "a B")
  quote = put(edit document, "Quote", "a B C")

  // C is drawn between the Theme's words, and all three boxes overlap.
  boxes = [("a", 0), ("C", 5), ("B", 10)].map(((word, left)) => {
    TextBox { passage: passage_of(document, word), left, right: left + 20 }
  })

  layout = document.layout([Line { height: 20, boxes }], 5)
  point = Point { x: 15, y: 0 }
  expect layout.pick(point) == theme
  expect layout.pick(point, theme) == quote
  expect layout.pick(point, quote) == theme
}

test "a click on a bar picks that bar's span" {
  var document = sample()
  quote = put(edit document, "Quote", "a b c")
  person = put(edit document, "Person", "b")
  layout = document.layout(wrapped(document, 2), 5)
  expect layout.pick(Point { x: 20, y: each(20, 24) }, quote) == quote
  expect layout.pick(Point { x: 29, y: each(25, 29) }) == person
  expect layout.pick(Point { x: each(19, 30), y: 25 }) is none
  expect layout.pick(Point { x: 0, y: 50 }) == quote
}

test "a click away from every span picks nothing" {
  var document = sample("a b")
  put(edit document, "Quote", "a")
  expect document.pick(each(Int.min_value(), -1, 1, 3, Int.max_value())) is none
  y = each(Int.min_value(), -1, 25, Int.max_value())
  expect document.layout(wrapped(document, 2), 5).pick(Point { x: 0, y }) is none
}
