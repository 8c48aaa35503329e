import ./document { Document, Link }
import ./marks { SpanId }
import ./passage { Passage }
import ./rules { Mark, Rules }
import ./samples { over, put, sample, spaced, span, summary, wrapped }
import ./words { Drag }

const about = Link { from: SpanId(3), kind: "Person", to: SpanId(2) }

fn interview() -> Document {
  var document = Document.new(spaced("Ada felt alone at night and Bo felt alone too"), Rules.new())
  _ = document.mark("Lonely", Drag { from: 36, to: 41 })
  put(edit document, "Person", "Ada")
  put(edit document, "Lonely", "felt alone")
  put(edit document, "Night", "night")
  document.link(about)
  document
}

test "renamed spans keep their ids, passages and links, and are returned in reading order" {
  var document = interview()
  expect document.rename_label("Lonely", "Isolation")
    == [span(3, "Isolation", 4, 14), span(1, "Isolation", 36, 41)]

  expected = [
    span(2, "Person", 0, 3),
    span(3, "Isolation", 4, 14),
    span(4, "Night", 18, 23),
    span(1, "Isolation", 36, 41),
  ]

  expect document.spans() == expected and document.links() == [about]
  restored = Document.restore(document.words, document.rules, document.save())
  expect restored.spans() == expected and restored.links() == [about]
}

test "two codes become one, and only the spans that changed are returned" {
  var document = interview()
  expect document.rename_label("Night", "Lonely") == [span(4, "Lonely", 18, 23)]
  expect document.rename_label("Lonely", "Mood")
    == [span(3, "Mood", 4, 14), span(4, "Mood", 18, 23), span(1, "Mood", 36, 41)]
}

test "a link's kind isn't renamed, and the old name can be used again" {
  var document = interview()
  expect document.rename_label("Person", "Témoin principal") == [span(2, "Témoin principal", 0, 3)]
  expect document.links() == [about]
  expect document.mark("Person", Drag { from: 28, to: 30 }).span == span(5, "Person", 28, 30)
}

test "a name that no span has, or the same name twice, changes nothing" {
  var document = interview()
  expect document.rename_label(each("lonely", "Lone", "Lonely ", ""), "Isolation") == []
  expect document.rename_label("Lonely", "Lonely") == []
  expect document.save() == interview().save()
}

test "renaming a label back gives the same save" {
  var document = interview()
  between = each("Isolation", "")
  document.rename_label("Lonely", between)
  document.rename_label(between, "Lonely")
  expect document.save() == interview().save()
}

test "new suggestions have the new name, and an earlier one keeps the old" {
  var document = Document.new(spaced("Ada met Ada and Ada"), Rules.new())
  put(edit document, "Name", "Ada")
  earlier = document.suggestions()
  document.rename_label("Name", "Person")
  expect document.suggestions().map(suggestion => suggestion.mark) == [
    Mark { label: "Person", passage: Passage { start: 8, end: 11 } },
    Mark { label: "Person", passage: Passage { start: 16, end: 19 } },
  ]

  expect document.accept(earlier[0]) == span(2, "Name", 8, 11)
}

test "layouts and merges go by the new name" {
  var document = interview()
  document.rename_label("Lonely", "Isolation")
  bars = document.layout(wrapped(document, 10), 5).rows[0].lanes[0]
  expect bars.map(bar => bar.span.label) == ["Person", "Isolation", "Night", "Isolation"]
  expect document.mark("Lonely", over(document, "alone at"), :merge) fails :conflict([SpanId(3)])
  expect document.mark("Isolation", over(document, "alone at"), :merge).span
    == span(3, "Isolation", 4, 17)
}

test "if one span can't have the new name, none gets it" {
  var document = sample()
  later = put(edit document, "Quote", "f g h")
  earlier = put(edit document, "Quote", "c d")
  people = ["a", "c", "e", "f", "h"].map(word => put(edit document, "Person", word))
  in_conflict = [earlier, people[1], later, people[3], people[4]]
  before = document.save()
  expect document.rename_label("Person", "Place") fails :conflict(in_conflict)
  expect document.save() == before
  expect document.rename_label("Person", "Theme").size == 5
}

test "two codes can't become one where they share text, unless the rules let it" {
  var rules = Rules.new(:overlapping)
  rules.set("Mood", :overlapping, "Mood")
  var document = Document.new(spaced("a b c"), rules)
  sad = put(edit document, "Sad", "a b")
  lonely = put(edit document, "Lonely", "b c")
  expect document.rename_label("Sad", "Lonely") fails :conflict([sad, lonely])
  document.rename_label("Sad", "Mood")
  document.rename_label("Lonely", "Mood")
  expect summary(document) == "Mood(a b) Mood(b c)"

  // No rule permits one label on one passage twice.
  night = put(edit document, "Night", "b c")
  expect document.rename_label("Night", "Mood") fails :conflict([lonely, night])
}

test "renamed spans are judged against each other under the new name" {
  var document = sample()
  inner = put(edit document, "Phrase", "b")
  outer = put(edit document, "Phrase", "a b c")
  put(edit document, "Phrase", "e")
  expect document.rename_label("Phrase", "Clause") fails :conflict([outer, inner])

  // A Clause can't be in a Phrase, so relabeling one at a time would be refused.
  var rules = copy document.rules
  rules.set("Clause", :nested, "Clause")
  document = Document.restore(document.words, rules, document.save())
  document.rename_label("Phrase", "Clause")
  expect summary(document) == "Clause(a b c) Clause(b) Clause(e)"
}
