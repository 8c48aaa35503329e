// README.md's example, which is here so that it's tested.

import spans { Document, Drag, Line, Link, Rules, TextBox, Words }

fn main() {
  var rules = Rules.new()
  rules.set("Person", :inside, "Quote")

  // If you have a tokenizer, pass its passages to Words.new.
  words = Words.split_where("Ada said hello, and Ada left", char => char is ' ' | ',')
  var document = Document.new(words, rules)

  person = document.mark("Person", Drag { from: 1, to: 2 }).span.id       // Ada
  quote = document.mark("Quote", Drag { from: 0, to: 6 }, :trim).span.id  // Ada said
  _ = document.step(quote, :end, :later)                                  // Ada said hello
  document.link(Link { from: quote, kind: "said by", to: person })
  for suggestion in document.suggestions() {  // the other Ada
    // It may conflict with one that was just accepted.
    _ = document.accept(suggestion) catch _ { continue }
  }

  _ = document.mark("Place", Drag { from: 9, to: 12 }) catch refusal {
    Console.print("Refused: {refusal}")
  }

  // One line of text, in which each character is 8 wide.
  boxes =
    words.list.map(word => TextBox { passage: word, left: word.start * 8, right: word.end * 8 })
  for row in document.layout([Line { height: 16, boxes }], lane_height: 4).rows {
    for lane, bars in row.lanes {
      for bar in bars {
        Console.print("{bar.span.label}: x {bar.left} to {bar.right}, y {row.lane_top(lane)}")
      }
    }
  }
}
