// Clicks on a layout as an app would, and checks which word gets the label.

import random
import spans { Document, Drag, Layout, Line, Passage, Point, Rules, TextBox, Words }
import /src/samples { spaced }

// Returns the passage that a click would mark.
fn clicked(document: Document, layout: Layout, point: Point) -> Passage? {
  word = try layout.word_at(point)
  var trial = copy document
  trial.mark("Clicked", Drag { from: word.start, to: word.end }).span.passage
}

// Lays out one line with a box for each word, and returns the text that a click at each x marks.
fn marked_across(text: Str, edges: [(Int, Int)], char_width: Int) -> List<Text> {
  words = Words.new(text, edges.map(((start, end)) => Passage { start, end }))
  boxes = words.list.map(word => TextBox {
    passage: word,
    left: text[..word.start].char_count() * char_width,
    right: text[..word.end].char_count() * char_width,
  })

  document = Document.new(words, Rules.new())
  layout = document.layout([Line { height: 16, boxes }], 4)
  List.filled_by(text.char_count() * char_width, x => {
    passage = clicked(document, layout, Point { x, y: 8 }) else return ""
    copy text[passage.start..passage.end]
  })
}

test "a click marks the word that was clicked, where words touch" {
  marked = marked_across("我在北京上夜班", [(0, 3), (3, 6), (6, 12), (12, 15), (15, 21)], 16)
  expect marked[60] == "北京"
  by_character = ["我", "在", "北京", "北京", "上", "夜班", "夜班"]
  for x in 0..112 { expect marked[x] == by_character[x / 16] }
}

test "a click near the end of a word doesn't mark the comma after it" {
  marked = marked_across("Ada, I said.", [(0, 3), (3, 4), (5, 6), (7, 11), (11, 12)], 8)
  expect marked[22] == "Ada" and marked[24] == ","
}

const alphabet: List<Text> = ["a", "é", "我", "😀"]

// Returns a document's characters too. Its words may touch or have gaps, and one has a span.
fn random_document(edit rng: random.Rng) -> (Document, List<Passage>) {
  var text = "", chars = List<Passage>(), list = List<Passage>()
  for _ in 0..1 + rng.below(12) {
    start = text.size
    text.add(alphabet[rng.below(alphabet.size)])
    char = Passage { start, end: text.size }
    chars.push(char)
    if rng.chance(0.2) { continue }
    if rng.chance(0.5) and edit list.last() is some(word) and word.end == start {
      word.end = char.end
    } else {
      list.push(char)
    }
  }

  var document = Document.new(Words.new(text, list), Rules.new(:overlapping))
  if rng.choice(list) is some(word) {
    _ = document.mark("Old", Drag { from: word.start, to: word.end })
  }

  (document, chars)
}

fn word_of(document: Document, char: Passage) -> Passage? {
  document.words.list.first_where(word => word.contains(char))
}

// The test sets the type itself, so it knows what's drawn at each place without any rule for it.
test "a click on any character marks its word, whichever way the line runs" (seed: u64) {
  var rng = random.new(seed)
  (document, chars) = random_document(edit rng)
  var lines = List<Line>(), drawn = List<List<Passage?>>()
  for line_chars in chars.chunks(1 + rng.below(6)) {
    is_right_to_left = rng.chance(0.5)
    var pieces = line_chars
      .chunks_by(char => word_of(document, char))
      .map(run => { run[0].joined(run[run.size - 1]) })

    if is_right_to_left { pieces.reverse() }
    var boxes = List<TextBox>(), places = List<Passage?>()
    for passage in pieces {
      left = places.size
      word = word_of(document, passage)
      places.grow_by(1 + rng.below(8), word)
      if word is not none {
        boxes.push(TextBox { passage, left, right: places.size, is_right_to_left })
      }
    }

    rng.shuffle(edit boxes)
    lines.push(Line { height: 2, boxes })
    drawn.push(places)
  }

  layout = document.layout(lines, 1)
  for number, row in layout.rows {
    for x, word in drawn[number] {
      if word is not none {
        expect clicked(document, layout, Point { x, y: row.top }) == word
      }
    }
  }
}

// Its boxes may overlap, have no width, run either way, and hold any part of the text.
fn random_line(edit rng: random.Rng, chars: [Passage]) -> Line {
  boxes = List.filled_by(rng.below(5), _ => {
    first = rng.below(chars.size)
    passage = chars[first].joined(chars[min(first + rng.below(4), chars.size - 1)])
    left = rng.below(12) - 5
    TextBox { passage, left, right: left + rng.below(14), is_right_to_left: rng.chance(0.5) }
  })

  Line { height: 1 + rng.below(3), boxes }
}

// Whether x is in the share of a box's width that one of its characters takes.
fn is_drawn_at(box: TextBox, char: Passage, x: Int) -> Bool {
  (from, to) = if box.is_right_to_left {
    (box.passage.end - char.end, box.passage.end - char.start)
  } else {
    (char.start - box.passage.start, char.end - box.passage.start)
  }

  width = box.right - box.left
  box.passage.contains(char)
    and from * width <= (x - box.left) * (box.passage.end - box.passage.start) < to * width
}

// Boxes in the very same place are in the order of their text, with any right-to-left ones first.
fn plain_char_at(line: Line, chars: [Passage], x: Int) -> Passage? {
  boxes = line.boxes.sorted_by(box => {
    start = if box.is_right_to_left { -box.passage.start } else { box.passage.start }
    (box.left, box.right, not box.is_right_to_left, start, box.passage.end)
  })

  boxes.flat_map(box => chars.filter(char => is_drawn_at(box, char, x))).first()
}

test "a click anywhere agrees with a plain version, under boxes of any shape" (seed: u64) {
  var rng = random.new(seed)
  (document, chars) = random_document(edit rng)
  lines = List.filled_by(1 + rng.below(3), _ => random_line(edit rng, chars))
  layout = document.layout(lines, 2)
  for y in -1..=layout.rows[lines.size - 1].bottom() {
    line = layout.rows.first_where(row => row.top <= y < row.top + row.line.height)?.line
    for x in -6..21 {
      char = if line is some(text) { plain_char_at(text, chars, x) } else { none }
      word = if char is some(under) { word_of(document, under) } else { none }
      expect clicked(document, layout, Point { x, y }) == word
    }
  }
}

// Each character has a box that's 10 wide, so a click on its near half is at the caret before it.
test "a layout of scattered pieces of a long text gives their own words and offsets" (seed: u64) {
  var rng = random.new(seed)
  pieces = List.filled_by(400, _ => if rng.chance(0.1) { " " } else { alphabet[rng.below(4)] })
  document = Document.new(spaced(pieces.join("")), Rules.new())
  lines = List.filled_by(1 + rng.below(4), _ => {
    boxes = List.filled_by(rng.below(6), column => {
      at = rng.below(pieces.size)
      start = pieces[..at].sum(piece => piece.size)
      passage = Passage { start, end: start + pieces[at].size }
      TextBox { passage, left: column * 10, right: column * 10 + 10 }
    })

    Line { height: 1, boxes }
  })

  layout = document.layout(lines, 1)
  for y, line in lines {
    for box in line.boxes {
      expect layout.word_at(Point { x: box.left, y }) == word_of(document, box.passage)
      expect layout.offset_at(Point { x: box.left + 4, y }) == box.passage.start
      expect layout.offset_at(Point { x: box.left + 6, y }) == box.passage.end
    }
  }
}
