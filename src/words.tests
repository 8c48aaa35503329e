fn passage(start: Int, end: Int) -> Passage { Passage { start, end } }

fn snapped(words: Words, from: Int, to: Int) -> Text? {
  found = try words.snap(Drag { from, to })
  copy words.text[found.start..found.end]
}

fn sample() -> Words {
  Words.split_where(" one two,  café ", char => char is ' ' | ',')
}

test "a text is split at its gaps" {
  expect sample().list == [passage(1, 4), passage(5, 8), passage(11, 16)]
}

test "a drag grows to the words that it touches, in either direction" {
  expect snapped(sample(), 3, 6) == "one two"
  expect snapped(sample(), 6, 3) == "one two"
  expect snapped(sample(), 15, 12) == "café"
}

test "a drag drops the gaps at its ends" {
  expect snapped(sample(), 4, 11) == "two"
  expect snapped(sample(), Int.min_value(), Int.max_value()) == "one two,  café"
  expect snapped(sample(), 8, 11) is none
  expect snapped(sample(), 40, 50) is none
}

test "a drag of no length takes the word at its caret" {
  expect snapped(sample(), each(5, 6), 6) == "two"
  expect snapped(sample(), 5, 5) == "two" and snapped(sample(), 8, 8) == "two"
  expect snapped(sample(), 0, 0) is none and snapped(sample(), 9, 9) is none
}

test "words may touch" {
  words = Words.new("我们走", [passage(0, 6), passage(6, 9)])
  expect snapped(words, 0, 6) == "我们" and snapped(words, 6, 6) == "走"
}

test "a text with no words has nothing to snap to" {
  expect snapped(Words.new("", []), 0, each(0, 5)) is none
}

test "only whole words are allowed" {
  start = each(-1..18)
  end = each(-1..18)
  expect sample().allows(passage(start, end))
    == (start < end and [1, 5, 11].has(start) and [4, 8, 16].has(end))
}

test "bad words are refused" {
  second =
    each(passage(3, 3), passage(5, 3), passage(1, 5), passage(3, 4), passage(4, 5), passage(3, 6))
  expect Words.new("ab é", [passage(0, 2), second]) fails BadWord { index: 1 }
  expect Words.new("ab", [passage(-1, 2)]) fails BadWord { index: 0 }
}
