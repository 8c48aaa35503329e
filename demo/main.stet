// Codes a short interview, and draws it in the terminal, where a character is one unit wide and
// high.

import spans { Bar, Document, Drag, Line, Link, Rules, TextBox, Words }
import unicode

const interview = "I first met Ada Lovelace on the night shift. She said the machines were never the problem, the silence was. After Ada Lovelace left, the night shift felt twice as long."
const columns = 60

// Stands in for the mouse, by dragging from one piece of the text to the end of another.
fn drag(from: Str, to: Str) -> Drag {
  start = interview.find_bytes(from) else panic("it's in the interview")
  length = interview[start..].find_bytes(to) else panic("it's later in the interview")
  Drag { from: start, to: start + length + to.size }
}

// Breaks the text into lines, and says where each word falls. A real app asks its text engine.
fn wrap(words: Words) -> List<Line> {
  var lines = List<Line>(), margin = 0
  for word in words.list {
    if lines.is_empty() or unicode.display_width(words.text[margin..word.end]) > columns {
      lines.push(Line { height: 1, boxes: [] })
      margin = word.start
    }

    left = unicode.display_width(words.text[margin..word.start])
    right = unicode.display_width(words.text[margin..word.end])
    lines[lines.size - 1].boxes.push(TextBox { passage: word, left, right })
  }

  lines
}

fn draw_bar(bar: Bar) -> Text {
  opening = if bar.has_start { "[" } else { "-" }
  closing = if bar.has_end { "]" } else { "-" }
  room = max(bar.right - bar.left - 2, 0)
  "{opening}{unicode.truncate(bar.span.label, room, "").pad_end(room, '-')}{closing}"
}

fn draw(document: Document) {
  text = document.words.text
  rows = document.layout(wrap(document.words), lane_height: 1).rows
  for number, row in rows {
    end = rows.get(number + 1)?.line.boxes[0].passage.start else text.size
    Console.print(text[row.line.boxes[0].passage.start..end].trim())
    for lane in row.lanes {
      var drawn = ""
      for bar in lane { drawn = unicode.pad_end(drawn, bar.left) + draw_bar(bar) }
      Console.print(drawn)
    }
  }
}

fn main() {
  var rules = Rules.new()
  rules.set("Person", :inside, "Isolation")
  rules.set("Quote", :overlapping, "Isolation")

  words = Words.split_where(interview, char => not unicode.is_letter(char))
  var document = Document.new(words, rules)

  // Rough drags snap to whole words.
  ada = document.mark("Person", drag("da", "Love")).span.id
  _ = document.mark("Work", drag("ight", "shi"))
  quote = document.mark("Quote", drag("the machines", "silence")).span.id
  document.link(Link { from: quote, kind: "said by", to: ada })

  // The keyboard adds the word that the drag missed.
  _ = document.step(quote, :end, :later)

  for suggestion in document.suggestions() {
    // It may conflict with one that was just accepted.
    span = document.accept(suggestion) catch _ { continue }
    Console.print("Accepted {span.label} on another \"{document.phrase(span.id) else ""}\"")
  }

  // Isolation may not overlap Work, so this drag is refused unless it can be trimmed.
  too_far = drag("the silence", "night")
  _ = document.mark("Isolation", too_far) catch refusal { Console.print("Refused: {refusal}") }
  isolation = document.mark("Isolation", too_far, :trim).span.id
  Console.print("Trimmed to \"{document.phrase(isolation) else ""}\"\n")

  draw(document)
}
