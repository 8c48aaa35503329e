import ./document { Link }
import ./marks { SpanId }
import ./samples { passage_of, put, sample, summary }

test "a dragged end snaps to words, and the span keeps its links" {
  var document = sample("one two three four five")
  quote = put(edit document, "Quote", "two")
  link = Link { from: quote, kind: "about", to: put(edit document, "Place", "five") }
  document.link(link)

  _ = document.resize(quote, :end, passage_of(document, "ree").start)
  expect document.phrase(quote) == "two three"
  _ = document.resize(quote, :start, Int.min_value())
  expect document.phrase(quote) == "one two three"
  _ = document.resize(quote, :end, passage_of(document, "two").start)
  expect document.phrase(quote) == "one" and document.links() == [link]
}

test "an end can't reach the other end" {
  var document = sample()
  quote = put(edit document, "Quote", "b c")
  expect document.resize(quote, :end, each(0, 2)) fails :no_words
  expect document.resize(quote, :start, each(5, 9)) fails :no_words
  expect document.resize(SpanId(9), :start, 0) fails :no_such_span(SpanId(9))
}

test "an end that's dragged over an obstacle is refused, or stops at it" {
  var document = sample()
  place = put(edit document, "Place", "b")
  quote = put(edit document, "Quote", "e f")
  expect document.resize(quote, :start, 0) fails :conflict([place])
  expect document.resize(quote, :start, 0, :trim).was_trimmed
  expect summary(document) == "Place(b) Quote(c d e f)"
}

test "a trim never moves the other end" {
  var document = sample()
  quote = put(edit document, "Quote", "a b c")
  person = put(edit document, "Person", "a b")
  expect document.resize(quote, :end, 1, :trim) fails :conflict([person])
}

test "a span that merges as it grows keeps its own id" {
  var document = sample()
  older = put(edit document, "Quote", "c d")
  quote = put(edit document, "Quote", "a")
  expect document.resize(quote, :end, passage_of(document, "c").end, :merge).merged == [older]
  expect document.phrase(quote) == "a b c d"
}

test "a span doesn't merge as it shrinks" {
  var document = sample()
  outer = put(edit document, "Phrase", "a b c d")
  inner = put(edit document, "Phrase", "b c")
  expect document.resize(outer, :end, passage_of(document, "b").end, :merge) fails :conflict([
    inner,
  ])
}
