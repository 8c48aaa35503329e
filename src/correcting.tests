import ./document { Corrected, Document, Link, OnLost }
import ./marks { SpanId }
import ./passage { Passage }
import ./rules { Rules }
import ./samples { fix, over, put, sample, spaced, span, summary, wrapped }
import ./words { Words }

const works = Link { from: SpanId(1), kind: "works", to: SpanId(2) }

fn interview() -> Document {
  var document = sample("I met Ada on the nite shift")
  put(edit document, "Person", "Ada")
  put(edit document, "Work", "nite shift")
  document.link(works)
  document
}

test "a span gains the replacements within it, and keeps its link" {
  var document = interview()
  words = spaced("I met Participant 1 on the night shift")
  report = document.correct([fix(6, 9, "Participant 1"), fix(17, 21, "night")], words)
  expect document.spans() == [span(1, "Person", 6, 19), span(2, "Work", 27, 38)]
  expect report == Corrected { changed: document.spans() } and document.links() == [works]

  expect Document.restore(words, document.rules, document.save()).spans() == document.spans()
  earlier = interview().save()
  expect Document.restore(words, document.rules, earlier) fails :different_text
  expect Document.restore(interview().words, document.rules, earlier).spans() == earlier.spans
}

test "a span that only moved isn't reported" {
  var document = interview()
  words = spaced("I met Zoë Ada on the nite shift again")
  expect document.correct([fix(6, 6, "Zoë "), fix(27, 27, " again")], words) == Corrected {}
  expect document.spans() == [span(1, "Person", 11, 14), span(2, "Work", 22, 32)]
  expect summary(document) == "Person(Ada) Work(nite shift)"
}

test "a span gains an insertion inside it, and the rest of a word that grew" {
  var document = interview()
  words = spaced("I met Adam on the nite long shift")
  report = document.correct([fix(9, 9, "m"), fix(22, 22, "long ")], words)
  expect document.spans() == [span(1, "Person", 6, 10), span(2, "Work", 18, 33)]
  expect summary(document) == "Person(Adam) Work(nite long shift)"
  expect report == Corrected { changed: document.spans() }
}

fn labeled(text: Str, label: Str, phrase: Str) -> Document {
  var document = sample(text)
  put(edit document, label, phrase)
  document
}

test "a span keeps a last word that's deleted and then inserted" {
  var document = labeled("on the night shfit", "Work", "night shfit")
  report = document.correct([fix(13, 18, ""), fix(18, 18, "shift")], spaced("on the night shift"))
  expect document.spans() == [span(1, "Work", 7, 18)]
  expect report == Corrected { changed: document.spans() }
}

test "a span keeps a first word that's inserted and then deleted" {
  var document = labeled("on the night shfit", "Work", "night shfit")
  report = document.correct([fix(7, 7, "day"), fix(7, 12, "")], spaced("on the day shfit"))
  expect document.spans() == [span(1, "Work", 7, 16)]
  expect report == Corrected { changed: document.spans() }
}

test "a span keeps its only word, whether the deletion or the insertion comes first" {
  var document = labeled("I met Adda today", "Person", "Adda")
  corrections = each([fix(6, 10, ""), fix(10, 10, "Ada")], [fix(6, 6, "Ada"), fix(6, 10, "")])
  report = document.correct(corrections, spaced("I met Ada today"))
  expect document.spans() == [span(1, "Person", 6, 9)]
  expect report == Corrected { changed: document.spans() }
}

test "a span gains every insertion at a deleted end, but is lost if they have no word" {
  var document = labeled("I met Adda today", "Person", "Adda")
  expect document.correct([fix(6, 10, ""), fix(10, 10, " ")], spaced("I met   today")) fails :lost([
    SpanId(1),
  ])

  corrections = [fix(6, 10, ""), fix(10, 10, "Ada"), fix(10, 10, " Lovelace")]
  _ = document.correct(corrections, spaced("I met Ada Lovelace today"))
  expect document.spans() == [span(1, "Person", 6, 18)]
}

test "an insertion at an end stays outside, unless a deletion within the span reaches that end" {
  (first, second, text, end) = each(
    (fix(18, 18, " again"), fix(18, 24, ""), "on the night shift again", 18),
    (fix(13, 18, "bus"), fix(18, 18, " again"), "on the night bus again today", 16),
    (fix(7, 13, ""), fix(18, 18, " again"), "on the shift again today", 12),
    (fix(13, 24, ""), fix(24, 24, "bus"), "on the night bus", 12),
    (fix(18, 18, ""), fix(18, 18, " again"), "on the night shift again today", 18),
  )

  var document = labeled("on the night shift today", "Work", "night shift")
  report = document.correct([first, second], spaced(text))
  expect document.spans() == [span(1, "Work", 7, end)]
  expect report == Corrected { changed: if end == 18 { [] } else { document.spans() } }
}

// Every character is a word of three bytes.
fn chinese(text: Str) -> Words {
  Words.new(text, List.filled_by(text.size / 3, at => Passage { start: at * 3, end: at * 3 + 3 }))
}

fn at_home(rules: Rules) -> Document {
  var document = Document.new(chinese("我在家"), rules)
  put(edit document, "A", "我")
  put(edit document, "B", "在")
  document
}

test "an insertion between two spans goes to the one whose word was deleted" {
  var document = at_home(Rules.new())
  report = document.correct([fix(0, 3, ""), fix(3, 3, "你")], chinese("你在家"))
  expect document.spans() == [span(1, "A", 0, 3), span(2, "B", 3, 6)]
  expect report == Corrected { changed: [span(1, "A", 0, 3)] }
}

test "two spans that gain the same insertion have to obey the rules" {
  corrections = [fix(0, 3, ""), fix(3, 3, "你"), fix(3, 6, "")]
  var apart = at_home(Rules.new()), overlapping = at_home(Rules.new(:overlapping))
  expect apart.correct(corrections, chinese("你家")) fails :conflict([SpanId(1), SpanId(2)])

  report = overlapping.correct(corrections, chinese("你家"))
  expect overlapping.spans() == [span(1, "A", 0, 3), span(2, "B", 0, 3)]
  expect report == Corrected { changed: overlapping.spans() }
}

test "a span loses what it shared with a correction, and sheds the gap" {
  var document = interview()
  report = document.correct([fix(13, 21, "a day")], spaced("I met Ada on a day shift"))
  expect report == Corrected { changed: [span(2, "Work", 19, 24)] }
  expect summary(document) == "Person(Ada) Work(shift)"
}

test "a lost span refuses the correction, unless it may be removed" {
  var document = interview()
  words = spaced("I was on the nite shift")
  expect document.correct([fix(2, 9, "was")], words) fails :lost([SpanId(1)])
  expect document.words.text == interview().words.text and document.save() == interview().save()

  expect document.correct([fix(2, 9, "was")], words, :remove)
    == Corrected { removed: [span(1, "Person", 6, 9)], dropped_links: [works] }
  expect document.spans() == [span(2, "Work", 13, 23)] and document.links() == []
  expect put(edit document, "Person", "I") == SpanId(3)
}

// Labels "night" with A, and "shift" with this.
fn night_shift(rules: Rules, second: Str) -> Document {
  var document = Document.new(spaced("night shift"), rules)
  put(edit document, "A", "night")
  put(edit document, second, "shift")
  document
}

test "spans that would break the rules or be the same mark are a conflict" {
  var document = each(night_shift(Rules.new(), "B"), night_shift(Rules.new(:overlapping), "A"))
  expect document.correct([fix(5, 6, "")], spaced("nightshift"), each(OnLost.all)) fails :conflict([
    SpanId(1),
    SpanId(2),
  ])
}

test "spans that may overlap can end up on one word" {
  var document = night_shift(Rules.new(:overlapping), "B")
  report = document.correct([fix(5, 6, "")], spaced("nightshift"))
  expect document.spans() == [span(1, "A", 0, 10), span(2, "B", 0, 10)]
  expect report == Corrected { changed: document.spans() }
}

test "bad corrections and the wrong text are refused, and no corrections just change the words" {
  var document = sample("café au lait")
  put(edit document, "Drink", "café")
  same = copy document.words
  expect document.correct([fix(4, 5, "e")], same) fails :bad_correction(0)
  expect document.correct([fix(0, 5, "tea"), fix(3, 8, "")], same) fails :bad_correction(1)
  expect document.correct([fix(0, 5, "tea")], spaced("tea au lai")) fails :wrong_text

  words = Words.new(same.text, [Passage { start: 0, end: 8 }, Passage { start: 9, end: 13 }])
  expect document.correct([], words) == Corrected { changed: [span(1, "Drink", 0, 8)] }
  expect summary(document) == "Drink(café au)"
}

test "lost spans are named before conflicts, and both in their old reading order" {
  var document = sample("a b c d e f")
  for word in ["f", "e", "d", "c", "b", "a"] { put(edit document, "Place", word) }
  corrections = [fix(0, 4, ""), fix(5, 6, ""), fix(7, 8, "")]
  expect document.correct(corrections, spaced("cde f")) fails :lost([SpanId(6), SpanId(5)])
  expect document.correct(corrections, spaced("cde f"), :remove) fails :conflict([
    SpanId(4),
    SpanId(3),
    SpanId(2),
  ])
}

test "a span whose word is deleted from the middle of a new word is lost" {
  var document = sample("a b c")
  id = put(edit document, "Place", "b")
  expect document.correct([fix(1, 2, ""), fix(2, 3, ""), fix(3, 4, "")], spaced("ac")) fails :lost([
    id,
  ])
}

test "every span can be removed along with the whole text" {
  var document = interview()
  expect document.correct([fix(0, 27, "")], spaced(""), :remove)
    == Corrected { removed: interview().spans(), dropped_links: [works] }
  expect document.correct([fix(0, 0, "new")], spaced("new")) == Corrected {}
  expect put(edit document, "Place", "new") == SpanId(3)
}

test "editing, picking and layout work on the corrected text" {
  var document = interview()
  filler = "very ".repeat(60)  // This takes the spans into other blocks of the index.
  _ = document.correct([fix(2, 2, filler)], spaced("I {filler}met Ada on the nite shift"))
  expect document.pick(6) is none and document.pick(306) == SpanId(1)
  expect document.mark("Place", over(document, "Ada on")) fails :conflict([SpanId(1)])
  _ = document.step(SpanId(2), :start, :earlier)
  expect summary(document) == "Person(Ada) Work(the nite shift)"

  rows = document.layout(wrapped(document, 62), 5).rows
  expect rows[0].lanes.is_empty() and rows[1].lanes[0].map(bar => bar.left) == [0, 70]
}
