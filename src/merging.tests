import ./document { Link }
import ./marks { SpanId }
import ./samples { next, over, put, sample, span, summary }

test "a mark joins the spans of its label that it overlaps, under the oldest id" {
  var document = sample()
  oldest = put(edit document, "Quote", "d e")
  newer = put(edit document, "Quote", "a b")
  put(edit document, "Quote", "f")
  outcome = document.mark("Quote", over(document, "b c d"), :merge)
  expect outcome.span.id == oldest and outcome.merged == [newer] and not outcome.was_trimmed
  expect summary(document) == "Quote(a b c d e) Quote(f)"
}

test "marking inside a span of the same label leaves it as it is" {
  var document = sample()
  quote = put(edit document, "Quote", "a b c")
  expect document.mark("Quote", over(document, each("b", "a b c")), :merge).span.id == quote
  expect summary(document) == "Quote(a b c)"
}

test "spans that the rules let nest aren't merged" {
  var document = sample()
  put(edit document, "Phrase", "a b c")
  _ = document.mark("Phrase", over(document, "b"), :merge)
  expect summary(document) == "Phrase(a b c) Phrase(b)"
}

test "a merge that grows into a copy of a span absorbs that too" {
  var document = sample()
  put(edit document, "Phrase", "a b c")
  put(edit document, "Phrase", "a b")
  _ = document.mark("Phrase", over(document, "b c"), :merge)
  expect summary(document) == "Phrase(a b c)"
}

test "a merge that would break a rule is refused" {
  var document = sample()
  quote = put(edit document, "Quote", "a b c")
  put(edit document, "Person", "b c")
  expect document.mark("Person", over(document, "c d"), :merge) fails :conflict([quote])
  expect summary(document) == "Quote(a b c) Person(b c)"
}

test "merging comes before trimming" {
  var document = sample()
  put(edit document, "Quote", "a b c")
  put(edit document, "Person", "b c")
  put(edit document, "Place", "f")
  put(edit document, "Quote", "g h")
  outcome = document.mark("Quote", over(document, "c d e f g"), :merge_and_trim)
  expect outcome.was_trimmed and outcome.merged == []
  expect summary(document) == "Quote(a b c d e) Person(b c) Place(f) Quote(g h)"
}

test "links follow their spans into a merge" {
  var document = sample()
  a = put(edit document, "Quote", "a")
  b = put(edit document, "Quote", "b")
  person = put(edit document, "Person", "h")
  between = Link { from: b, kind: "echoes", to: a }
  document.link(between)
  document.link(Link { from: b, kind: "said by", to: person })
  document.link(Link { from: person, kind: "regrets", to: b })
  document.link(Link { from: a, kind: "said by", to: person })

  expect document.mark("Quote", over(document, "a b"), :merge).dropped_links == [between]
  expect document.links() == [
    Link { from: a, kind: "said by", to: person },
    Link { from: person, kind: "regrets", to: a },
  ]
}

test "a link that moves keeps its place, and two that become the same take the earlier place" {
  var document = sample("a b c d")
  for word in ["a", "b", "c", "d"] { put(edit document, "Term", word) }
  for (from, to) in [(2, 3), (3, 4), (1, 2), (1, 3), (4, 2)] { document.link(next(from, to)) }

  outcome = document.mark("Term", over(document, "a b"), :merge)
  expect outcome.span == span(1, "Term", 0, 3) and outcome.merged == [SpanId(2)]
  expect outcome.dropped_links == [next(1, 2)]
  expect document.links() == [next(1, 3), next(3, 4), next(4, 1)]
}

test "a merge reports every link that it drops" {
  var document = sample()
  a = put(edit document, "Quote", "a")
  b = put(edit document, "Quote", "b")
  c = put(edit document, "Quote", "c")
  between = [
    Link { from: c, kind: "echoes", to: b },
    Link { from: a, kind: "echoes", to: b },
    Link { from: a, kind: "denies", to: b },
  ]
  for link in between { document.link(link) }

  expect document.mark("Quote", over(document, "a b c"), :merge).dropped_links == between
  expect document.links() == []
}

test "a span that a mark grew over is absorbed, even if it could now nest in the mark" {
  var document = sample()
  put(edit document, "Phrase", "a b")
  put(edit document, "Place", "e")
  _ = document.mark("Phrase", over(document, each("b c d", "b c d e")), :merge_and_trim)
  expect summary(document) == "Phrase(a b c d) Place(e)"
}
