import ./samples { over, passage_of, put, sample, summary }

test "a drag marks the words that it touches" {
  var document = sample("we met Ada Lovelace")
  span = document.mark("Person", Drag { from: 13, to: 9 }).span
  expect document.phrase(span.id) == "Ada Lovelace" and document.spans() == [span]
  expect document.mark("Person", Drag { from: 2, to: 3 }) fails :no_words
}

test "an exact mark has to be on whole words" {
  var document = sample("we met Ada")
  passage = passage_of(document, each("", "e met", "we me", " met", " "))
  expect document.add(Mark { label: "Quote", passage }) fails :off_boundary
}

test "a refusal names the spans that are in the way" {
  var document = sample()
  later = put(edit document, "Person", "e f")
  earlier = put(edit document, "Person", "a b")
  put(edit document, "Person", "c")
  expect document.mark("Quote", over(document, "b c d e")) fails :conflict([earlier, later])
  put(edit document, "Quote", "a b c d e f")
  expect summary(document) == "Quote(a b c d e f) Person(a b) Person(c) Person(e f)"
}

test "a new label has to obey the rules too" {
  var document = sample()
  quote = put(edit document, "Quote", "a b c")
  inner = put(edit document, "Person", "b")
  expect document.relabel(inner, "Place") fails :conflict([quote])
  document.relabel(inner, "Theme")
  document.relabel(inner, "Theme")
  expect summary(document) == "Quote(a b c) Theme(b)"
}

test "a removed span frees its words, but not its id" {
  var document = sample()
  removed = put(edit document, "Quote", "a b")
  document.remove(removed)
  expect put(edit document, "Quote", "a b") != removed
  expect document.remove(removed) fails :no_such_span(removed)
  expect document.relabel(removed, "Theme") fails :no_such_span(removed)
}

test "any passage can be searched for spans" {
  var document = sample()
  put(edit document, "Quote", "a b")
  expect document.overlapping(Passage { start: Int.min_value(), end: Int.max_value() }).size == 1
  expect document.overlapping(Passage { start: each(1, 3, 99), end: 1 }) == []
}
