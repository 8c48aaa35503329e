import json
import ./document { Document, Link, Saved, Span }
import ./marks { SpanId }
import ./passage { Passage }
import ./rules { Rules }
import ./samples { over, put, sample, sample_rules }
import ./words { Words }

// Spans 1 and 2 are linked, and span 3 has been removed.
fn worked_on() -> Document {
  var document = sample()
  quote = put(edit document, "Quote", "a b c")
  document.link(Link { from: quote, kind: "about", to: put(edit document, "Person", "b") })
  document.remove(put(edit document, "Place", "h"))
  document
}

fn restored(saved: Saved) -> Document { Document.restore(sample().words, sample_rules(), saved) }

test "spans and links come back through JSON, and old ids stay used" {
  var document = restored(json.decode<Saved>(json.encode(worked_on().save())))
  expect document.spans() == worked_on().spans() and document.links() == worked_on().links()
  expect put(edit document, "Place", "h") == SpanId(4)
}

type Few = Int where 0 <= it < 4

test "any labels and links come back through JSON, in order" (
  labels: List<Text>,
  links: List<(Few, Text, Few)>,
) {
  var document = Document.new(sample().words, Rules.new(:overlapping))
  for at, label in Set.of(labels).keys() {
    put(edit document, label, ["c d", "a b c", "h"][at % 3])
  }

  for (from, kind, to) in links {
    document.link(Link { from: SpanId(from + 1), kind, to: SpanId(to + 1) }) catch _ { continue }
  }

  saved = json.decode<Saved>(json.encode(document.save()))
  again = Document.restore(document.words, document.rules, saved)
  expect again.spans() == document.spans() and again.links() == document.links()
}

test "the saved format stays readable" {
  expect json.encode(worked_on().save())
    == `{"text_checksum":443108100,"spans":[`
      + `{"id":1,"label":"Quote","passage":{"start":0,"end":5}},`
      + `{"id":2,"label":"Person","passage":{"start":2,"end":3}}],`
      + `"links":[{"from":1,"kind":"about","to":2}],"next_id":4}`
}

test "spans aren't restored onto another text" {
  words = sample("a b c d e f g x").words
  expect Document.restore(words, sample_rules(), worked_on().save()) fails :different_text
}

test "the rules can change only to ones that the spans obey" {
  saved = worked_on().save()
  expect Document.restore(sample().words, Rules.new(:overlapping), saved).spans() == saved.spans
  expect Document.restore(sample().words, Rules.new(), saved) fails :bad_span(
    SpanId(2),
    :conflict([SpanId(1)]),
  )
}

test "the words can change only to ones that the spans start and end on" {
  saved = worked_on().save()
  without_g = Words.split_where(sample().words.text, char => char is ' ' | 'g')
  expect Document.restore(without_g, sample_rules(), saved).spans() == saved.spans

  without_b = Words.split_where(sample().words.text, char => char is ' ' | 'b')
  expect Document.restore(without_b, sample_rules(), saved) fails :bad_span(
    SpanId(2),
    :off_boundary,
  )
}

test "a damaged span is refused" {
  var saved = worked_on().save()
  saved.spans[1].passage = Passage { start: each(Int.min_value(), 1, 3, Int.max_value()), end: 3 }
  expect restored(saved) fails :bad_span(SpanId(2), :off_boundary)
}

test "a damaged id is refused" {
  var saved = worked_on().save()
  id = SpanId(each(Int.min_value(), 0, 1, 4))
  saved.spans[1].id = id
  expect restored(saved) fails :bad_id(id)
  expect restored(Saved { ..saved, spans: [], links: [], next_id: 0 }) fails :bad_id(SpanId(0))
}

test "a link to a missing span is refused" {
  var saved = worked_on().save()
  saved.links[0].to = SpanId(3)
  link = saved.links[0]
  expect restored(saved) fails :bad_link(link, :no_such_span(SpanId(3)))
}

test "a document that has used its last id refuses new spans" {
  var document = restored(Saved { ..worked_on().save(), next_id: Int.max_value() })
  expect document.mark("Place", over(document, "h")) fails :out_of_ids
  expect json.decode<Saved>(json.encode(document.save())).next_id == Int.max_value()
}
