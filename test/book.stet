// Works through a text as long as a large book, checks the answers, and prints how long each job
// took.

import json
import random
import spans { Document, Drag, Line, Link, Mark, Point, Rules, Saved, SpanId, TextBox, Words }

const word_count = 300_000
const words_per_line = 12

// Every third word is a Term.
const term_count = word_count / 3

fn timed<T, E>(job: Str, work: fn() -> T fails E) -> T fails E {
  start = Clock.monotonic()
  answer = work()
  Console.print("{job}: {Clock.monotonic() - start}")
  answer
}

fn confirm(fact: Str, holds: Bool) {
  if not holds { panic("expected that {fact}") }
}

fn book() -> Words {
  var rng = random.new(1)
  text = List.filled_by(word_count, _ => "w{rng.below(1 + rng.below(20_000))}").join(" ")
  Words.split_where(text, char => char == ' ')
}

fn lines(words: Words) -> List<Line> {
  words.list.chunks(words_per_line).map(line => {
    margin = line[0].start
    boxes = line.map(passage => TextBox {
      passage,
      left: passage.start - margin,
      right: passage.end - margin,
    })

    Line { height: 20, boxes }
  })
}

fn main() {
  var rules = Rules.new()
  rules.set("Term", :inside, "Part")
  words = book()
  everything = Drag { from: 0, to: words.text.size }
  var document = Document.new(words, rules)
  part_id = document.mark("Part", everything).span.id

  timed("add and link {term_count} spans", () => {
    for index in 0..word_count by 3 {
      term = document.add(Mark { label: "Term", passage: words.list[index] })
      document.link(Link { from: term.id, kind: "in", to: part_id })
    }
  })

  layout = timed("lay out every line", () => document.layout(lines(words), 4))
  confirm("each line has two lanes", layout.rows.all(row => row.lanes.size == 2))

  clicked = timed("click on the far edge of every word", () => {
    layout.rows.flat_map(row => {
      row.line.boxes.filter_map(box => layout.word_at(Point { x: box.right - 1, y: row.top }))
    })
  })

  confirm("each click gives its own word", clicked == words.list)

  suggestions = timed("suggest from every span", () => document.suggestions())
  confirm("most other words repeat a Term", term_count < suggestions.size <= 2 * term_count)

  restored = timed("save and restore as JSON", () => {
    Document.restore(words, rules, json.decode<Saved>(json.encode(document.save())))
  })

  confirm("every span comes back", restored.spans() == document.spans())
  confirm("every link comes back", restored.links() == document.links())
  confirm("every Term is still linked", restored.links_of(part_id).size == term_count)

  _ = timed("step a short span", () => document.step(SpanId(2), :end, :later))
  _ = timed("step a span over the whole text", () => document.step(part_id, :end, :earlier))

  trimmed = timed("trim a drag over the whole text", () => document.mark("Note", everything, :trim))
  confirm("only the last word is free", trimmed.span.passage == words.list[word_count - 1])

  most = Drag { from: 0, to: words.list[word_count - 3].end }
  merged = timed("merge every Term", () => document.mark("Term", most, :merge_and_trim))
  confirm("they become one", merged.merged.size == term_count - 1 and document.links().size == 1)
}
