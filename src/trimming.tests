import ./samples { over, put, sample, summary }
import ./words { Drag }

fn backward(drag: Drag) -> Drag { Drag { from: drag.to, to: drag.from } }

test "a mark that fits isn't trimmed" {
  var document = sample()
  put(edit document, "Person", "c d")
  expect not document.mark("Quote", over(document, "b c d e"), :trim).was_trimmed
  expect summary(document) == "Quote(b c d e) Person(c d)"
}

test "a trim keeps the side that the drag began on" {
  var forward = sample()
  put(edit forward, "Place", "c")
  var reversed = copy forward
  drag = over(forward, "b c d e f")
  expect forward.mark("Quote", drag, :trim).was_trimmed
  expect reversed.mark("Quote", backward(drag), :trim).was_trimmed
  expect summary(forward) == "Quote(b) Place(c)"
  expect summary(reversed) == "Place(c) Quote(d e f)"
}

test "a drag that begins on an obstacle skips it" {
  var document = sample()
  put(edit document, "Place", "a b c")
  _ = document.mark("Quote", over(document, "b c d e"), :trim)
  expect summary(document) == "Place(a b c) Quote(d e)"
}

test "a mark is trimmed to fit inside a span that it may nest in" {
  var document = sample()
  put(edit document, "Quote", "a b c")
  _ = document.mark("Person", over(document, "b c d e"), :trim)
  expect summary(document) == "Quote(a b c) Person(b c)"
}

test "a trim keeps the spans that it covers whole, and lets go of one that it would cut" {
  var document = sample()
  put(edit document, "Person", "a b")
  put(edit document, "Person", "d e")
  _ = document.mark("Quote", over(document, "a b c d"), :trim)
  expect summary(document) == "Quote(a b c) Person(a b) Person(d e)"
}

test "a mark with no permitted part is refused" {
  var document = sample()
  place = put(edit document, "Place", "a b c")
  expect document.mark("Quote", over(document, "b c"), :trim) fails :conflict([place])
}

test "a mark that trims to a copy of a span is refused" {
  var document = sample()
  phrase = put(edit document, "Phrase", "a b")
  put(edit document, "Place", "c")
  expect document.mark("Phrase", over(document, each("a b", "a b c")), :trim) fails :conflict([
    phrase,
  ])
}
