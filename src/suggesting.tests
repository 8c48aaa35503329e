import ./document { Document, Span, Suggestion }
import ./marks { SpanId }
import ./passage { Passage }
import ./rules { Mark }
import ./samples { fix, put, sample, sample_rules, spaced, summary, wrapped }
import ./words { Drag, Words }

fn starts(suggestions: [Suggestion]) -> List<Int> {
  suggestions.map(suggestion => suggestion.mark.passage.start)
}

test "only the same phrase on whole words is suggested" {
  var document = sample("Ada met Adam ada Nevada Ada")
  ada = put(edit document, "Person", "Ada")
  mark = Mark { label: "Person", passage: Passage { start: 24, end: 27 } }
  expect document.suggestions_from(ada)
    == [Suggestion { mark, source: ada, phrase: Frozen.of("Ada") }]
  expect document.suggestions_from(SpanId(9)) fails :no_such_span(SpanId(9))
}

test "long phrases that begin alike are told apart" {
  var document = sample("the night bus the night shift the night shift the night bus the night")
  put(edit document, "Place", "the night bus")
  shift = put(edit document, "Theme", "the night shift")
  expect starts(document.suggestions()) == [30, 46]
  expect starts(document.suggestions_from(shift)) == [30]
}

test "phrases are found among words that touch, and that have wide characters" {
  // The last word has the phrase in it, but doesn't end where the phrase does.
  list = [(0, 6), (6, 9), (9, 12), (12, 18), (18, 30)].map(((start, end)) => Passage { start, end })
  var document = Document.new(Words.new("我们走我们走我们走了", list), sample_rules())
  put(edit document, "Quote", "我们走")
  expect starts(document.suggestions()) == [9]
}

test "a suggestion's source is the first matching span in the text, and not the oldest" {
  var document = sample("a b a b a b a")
  ids = [8, 4, 12].map(from => document.mark("Person", Drag { from, to: from }).span.id)
  expect document.suggestions().map(suggestion => suggestion.source) == [ids[1]]
}

test "of two suggestions that start together, the longer is listed first" {
  var document = sample("a b c a b")
  person = put(edit document, "Person", "a")
  quote = put(edit document, "Quote", "a b")
  expect document.suggestions().map(suggestion => suggestion.source) == [quote, person]
}

test "a suggestion counts for nothing until it's accepted" {
  var document = sample("a b a")
  put(edit document, "Person", "a")
  [suggestion] = document.suggestions() else panic("there's one")
  expect summary(document) == "Person(a)" and document.pick(4) is none
  expect document.layout(wrapped(document, 2), 5).rows[1].lanes.is_empty()

  var overruled = copy document
  place = overruled.mark("Place", Drag { from: 4, to: 5 }).span.id
  expect overruled.accept(suggestion) fails :conflict([place])

  accepted = document.accept(suggestion).id
  expect summary(document) == "Person(a) Person(a)" and document.suggestions() == []
  expect document.accept(suggestion) fails :conflict([accepted])
}

test "of two suggestions that conflict, only one can be accepted" {
  var document = sample("no no but no no no")
  put(edit document, "Quote", "no no")
  [first, second] = document.suggestions() else panic("there are two")
  accepted = document.accept(second).id
  expect document.accept(first) fails :conflict([accepted])
}

test "a suggestion from before a correction is refused if its passage has another phrase" {
  var document = sample("Ada met Ada and Ada")
  put(edit document, "Person", "Ada")
  [second, third] = document.suggestions() else panic("there are two")
  _ = document.correct([fix(16, 16, "Eve and ")], spaced("Ada met Ada and Eve and Ada"))
  expect document.accept(third) fails :phrase_changed
  expect document.accept(second).passage == Passage { start: 8, end: 11 }
  expect document.suggestions().map(suggestion => suggestion.mark.passage)
    == [Passage { start: 24, end: 27 }]
}

test "an old suggestion is refused if its passage is now off the text, or splits a character" {
  var document = sample("Ada met Ada")
  put(edit document, "Person", "Ada")
  [suggestion] = document.suggestions() else panic("there's one")
  ending = each("", "Al", "Adé")
  _ = document.correct([fix(8, 11, ending)], spaced("Ada met {ending}"))
  expect document.accept(suggestion) fails :phrase_changed
}

test "an old suggestion is refused if its phrase is now part of a longer word" {
  var document = sample("Ada met Ada")
  put(edit document, "Person", "Ada")
  [suggestion] = document.suggestions() else panic("there's one")
  _ = document.correct([fix(11, 11, "m")], spaced("Ada met Adam"))
  expect document.accept(suggestion) fails :off_boundary
}

test "an old suggestion goes by the phrase it was listed for, and not by its source's new one" {
  var document = sample("Ada met Ada and Ada")
  put(edit document, "Person", "Ada")
  [second, third] = document.suggestions() else panic("there are two")
  _ = document.correct([fix(0, 3, "Eve"), fix(8, 11, "Eve")], spaced("Eve met Eve and Ada"))
  expect document.accept(second) fails :phrase_changed
  _ = document.accept(third)
  expect summary(document) == "Person(Eve) Person(Ada)"
}

type Word = a | aa | aaaaaaaa
type Label = quote | person

table label_text(label: Label) -> Str {
  :quote  => "Quote"
  :person => "Person"
}

// Tries to add these spans' labels on every passage, and takes the first span that has its phrase.
fn plain_suggestions(document: Document, sources: [Span]) -> List<Suggestion> {
  list = document.words.list
  var found = List<Suggestion>()
  for at, first in list {
    for last in reverse list[at..] {
      var here = List<Suggestion>()
      for span in sources {
        phrase = document.words.text[first.start..last.end]
        if phrase != document.phrase(span.id) { continue }
        var trial = copy document
        mark = Mark { label: span.label, passage: first.joined(last) }
        _ = trial.add(mark) catch :conflict(_) { continue }
        if not here.any(other => other.mark == mark) {
          here.push(Suggestion { mark, source: span.id, phrase: Frozen.of(copy phrase) })
        }
      }

      found.append(here.sorted_by(suggestion => suggestion.source))
    }
  }

  found
}

test "every repeat that could be added is suggested once, in order and from its first source" (
  words: List<Word>,
  marks: List<(Label, u8, Bool)>,
) {
  var document = sample(words.map(word => word.name).join(" "))
  list = copy document.words.list
  if list.is_empty() { return }
  for (label, pick, has_two_words) in marks {
    first = Int(pick) % list.size
    passage = list[first].joined(list[min(first + Int(has_two_words), list.size - 1)])
    _ = document.add(Mark { label: label_text(label), passage }) catch :conflict(_) { continue }
  }

  expect document.suggestions() == plain_suggestions(document, document.spans())
  for span in document.spans() {
    expect document.suggestions_from(span.id) == plain_suggestions(document, [span])
  }
}

type Letter = u8 where 'a' <= it <= 'b'
type Letters = List<Letter> where 1 <= it.size <= 5

test "every phrase that a text starts with is found, and no other" (
  listed: List<Letters>,
  text: List<Letter>,
) {
  sorted = listed.map(phrase => phrase.map(letter => u8(letter))).sorted()
  bytes = text.map(letter => u8(letter))
  expect find_prefixes(sorted.map(phrase => phrase[..]), bytes).sorted()
    == List.filled_by(sorted.size, at => at).filter(at => bytes.starts_with(sorted[at]))
}
