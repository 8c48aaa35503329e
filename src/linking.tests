import ./document { Link }
import ./marks { SpanId }
import ./samples { put, sample }

test "links have a kind and a direction, and aren't repeated" {
  var document = sample()
  a = put(edit document, "Quote", "a")
  b = put(edit document, "Person", "b")
  said_by = Link { from: a, kind: "said by", to: b }
  about = Link { from: a, kind: "about", to: b }
  reversed = Link { from: b, kind: "about", to: a }
  for link in [said_by, about, said_by, reversed] { document.link(link) }
  expect document.links() == [said_by, about, reversed]

  document.unlink(said_by)
  document.unlink(said_by)
  expect document.links() == [about, reversed]
}

test "a link needs two spans" {
  var document = sample()
  a = put(edit document, "Quote", "a")
  missing = SpanId(99)
  expect document.link(Link { from: a, kind: "", to: a }) fails :self_link
  expect document.link(Link { from: a, kind: "", to: missing }) fails :no_such_span(missing)
  expect document.link(Link { from: missing, kind: "", to: a }) fails :no_such_span(missing)
}

test "a removed span takes its links with it" {
  var document = sample()
  a = put(edit document, "Quote", "a")
  b = put(edit document, "Quote", "b")
  c = put(edit document, "Quote", "c")
  into = Link { from: a, kind: "next", to: b }
  past = Link { from: a, kind: "next", to: c }
  out_of = Link { from: b, kind: "next", to: c }
  for link in [into, past, out_of] { document.link(link) }

  expect document.remove(b) == [into, out_of]
  expect document.links() == [past]
}
