import ./document { Document }
import ./samples { put, sample, sample_rules, summary }

test "either end steps by a word, either way" {
  var document = sample()
  quote = put(edit document, "Quote", "c")
  _ = document.step(quote, :end, :later)
  _ = document.step(quote, :start, :earlier)
  expect document.phrase(quote) == "b c d"
  _ = document.step(quote, :end, :earlier)
  _ = document.step(quote, :start, :later)
  expect document.phrase(quote) == "c"
}

test "a span can't step out of the text, or down to nothing" {
  var document = sample(" a ")
  quote = put(edit document, "Quote", "a")
  expect document.step(quote, :start, :earlier) fails :edge_of_text
  expect document.step(quote, :end, :later) fails :edge_of_text
  expect document.step(quote, :start, :later) fails :no_words
  expect document.step(quote, :end, :earlier) fails :no_words
}

test "an end steps over a span that it can't stop inside, and back" {
  var document = sample()
  quote = put(edit document, "Quote", "a")
  put(edit document, "Person", "b c d")
  _ = document.step(quote, :end, :later)
  expect document.phrase(quote) == "a b c d"
  _ = document.step(quote, :end, :earlier)
  expect document.phrase(quote) == "a"
}

test "an end steps past the place where its span would be a copy of another" {
  var document = sample()
  put(edit document, "Phrase", "a b")
  phrase = put(edit document, "Phrase", "a")
  _ = document.step(phrase, :end, :later)
  expect document.phrase(phrase) == "a b c"
  _ = document.step(phrase, :end, :earlier)
  expect document.phrase(phrase) == "a"
}

test "an end stops at a span that it can't cover or leave" {
  var document = sample()
  place = put(edit document, "Place", "a")
  quote = put(edit document, "Quote", "b c")
  person = put(edit document, "Person", "c")
  expect document.step(quote, :start, :earlier, each(:refuse, :trim)) fails :conflict([place])
  expect document.step(person, :end, :later) fails :conflict([quote])
}

test "a step may merge with the next span of its label" {
  var document = sample()
  quote = put(edit document, "Quote", "a")
  next = put(edit document, "Quote", "b c d")
  expect document.step(quote, :end, :later) fails :conflict([next])
  expect document.step(quote, :end, :later, :merge).merged == [next]
  expect summary(document) == "Quote(a b c d)"
}

test "a step merges if that makes one word fit, and doesn't look further" {
  var rules = sample_rules()
  rules.set("Person", :nested, "Phrase")
  var document = Document.new(sample().words, rules)
  phrase = put(edit document, "Phrase", "a")
  put(edit document, "Phrase", "b c")
  put(edit document, "Person", "b c")
  _ = document.step(phrase, :end, :later, :merge)
  expect summary(document) == "Phrase(a b c) Person(b c)"
}

test "a step may leave a span that it was nested in, by merging with one around both" {
  var rules = sample_rules()
  rules.set("Person", :nested, "Phrase")
  var document = Document.new(sample().words, rules)
  put(edit document, "Phrase", "a b c")
  put(edit document, "Person", "b c")
  _ = document.step(put(edit document, "Phrase", "c"), :end, :later, :merge)
  expect summary(document) == "Phrase(a b c d) Person(b c)"
}

test "a step that merges with a span around it can also step over a name" {
  var rules = sample_rules()
  rules.set("Person", :nested, "Phrase")
  var document = Document.new(sample().words, rules)
  outer = put(edit document, "Phrase", "a b c")
  put(edit document, "Person", "b c")
  put(edit document, "Person", "d e")
  expect document.step(put(edit document, "Phrase", "c"), :end, :later, :merge).merged == [outer]
  expect summary(document) == "Phrase(a b c d e) Person(b c) Person(d e)"
}
