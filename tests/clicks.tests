// Clicks on a layout as an app would, and checks which word gets the label.

import spans { Document, Drag, Layout, Line, Passage, Point, Rules, TextBox, Words }

// Returns the passage that a click would mark.
fn clicked(document: Document, layout: Layout, point: Point) -> Passage? {
  offset = try layout.offset_at(point)
  var trial = copy document
  (trial.mark("Clicked", Drag { from: offset, to: offset }) catch :no_words {
    return none
  }).span.passage
}

// Lays out one line with a box for each word, and returns the text that a click at each x marks.
fn marked_across(text: Str, edges: [(Int, Int)], char_width: Int) -> List<Text> {
  words = Words.new(text, edges.map(((start, end)) => Passage { start, end }))
  boxes = words.list.map(word => TextBox {
    passage: word,
    left: text[..word.start].char_count() * char_width,
    right: text[..word.end].char_count() * char_width,
  })

  document = Document.new(words, Rules.new())
  layout = document.layout([Line { height: 16, boxes }], 4)
  List.filled_by(text.char_count() * char_width, x => {
    passage = clicked(document, layout, Point { x, y: 8 }) else return ""
    copy text[passage.start..passage.end]
  })
}

test "a click marks the word that was clicked, where words touch" {
  marked = marked_across("我在北京上夜班", [(0, 3), (3, 6), (6, 12), (12, 15), (15, 21)], 16)
  expect marked[60] == "北京"
  by_character = ["我", "在", "北京", "北京", "上", "夜班", "夜班"]
  for x in 0..112 { expect marked[x] == by_character[x / 16] }
}

test "a click near the end of a word doesn't mark the comma after it" {
  marked = marked_across("Ada, I said.", [(0, 3), (3, 4), (5, 6), (7, 11), (11, 12)], 8)
  expect marked[22] == "Ada" and marked[24] == ","
}
