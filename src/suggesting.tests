import ./document { Document, Suggestion }
import ./marks { SpanId }
import ./passage { Passage }
import ./rules { Mark }
import ./samples { put, sample, summary, wrapped }
import ./words { Drag }

fn starts(suggestions: [Suggestion]) -> List<Int> {
  suggestions.map(suggestion => suggestion.mark.passage.start)
}

test "only the same phrase on whole words is suggested" {
  var document = sample("Ada met Adam ada Nevada Ada")
  ada = put(edit document, "Person", "Ada")
  mark = Mark { label: "Person", passage: Passage { start: 24, end: 27 } }
  expect document.suggestions_from(ada) == [Suggestion { mark, source: ada }]
  expect document.suggestions_from(SpanId(9)) fails :no_such_span(SpanId(9))
}

test "long phrases that begin alike are told apart" {
  var document = sample("the night bus the night shift the night shift the night bus the night")
  put(edit document, "Place", "the night bus")
  shift = put(edit document, "Theme", "the night shift")
  expect starts(document.suggestions()) == [30, 46]
  expect starts(document.suggestions_from(shift)) == [30]
}

test "a suggestion counts for nothing until it's accepted" {
  var document = sample("a b a")
  put(edit document, "Person", "a")
  [suggestion] = document.suggestions() else panic("there's one")
  expect summary(document) == "Person(a)" and document.pick(4) is none
  expect document.layout(wrapped(document, 2), 5).rows[1].lanes.is_empty()

  var overruled = copy document
  place = overruled.mark("Place", Drag { from: 4, to: 5 }).span.id
  expect overruled.accept(suggestion) fails :conflict([place])

  accepted = document.accept(suggestion).id
  expect summary(document) == "Person(a) Person(a)" and document.suggestions() == []
  expect document.accept(suggestion) fails :conflict([accepted])
}

test "of two suggestions that conflict, only one can be accepted" {
  var document = sample("no no but no no no")
  put(edit document, "Quote", "no no")
  [first, second] = document.suggestions() else panic("there are two")
  accepted = document.accept(second).id
  expect document.accept(first) fails :conflict([accepted])
}

type Word = a | aa | aaaaaaaa
type Label = quote | person

table label_text(label: Label) -> Str {
  :quote  => "Quote"
  :person => "Person"
}

test "every repeat that could be added is suggested once" (
  words: List<Word>,
  marks: List<(Label, u8, Bool)>,
) {
  var document = sample(words.map(word => word.name).join(" "))
  list = copy document.words.list
  if list.is_empty() { return }
  for (label, pick, has_two_words) in marks {
    first = Int(pick) % list.size
    passage = list[first].joined(list[min(first + Int(has_two_words), list.size - 1)])
    _ = document.add(Mark { label: label_text(label), passage }) catch :conflict(_) { continue }
  }

  var expected = Set<Mark>()
  for span in document.spans() {
    for at, first in list {
      for last in list[at..] {
        if document.words.text[first.start..last.end] != document.phrase(span.id) { continue }
        var trial = copy document
        mark = Mark { label: span.label, passage: first.joined(last) }
        _ = trial.add(mark) catch :conflict(_) { continue }
        expected.add(mark)
      }
    }
  }

  suggested = document.suggestions().map(suggestion => suggestion.mark)
  expect Set.of(suggested) == expected and suggested.size == expected.size
}
