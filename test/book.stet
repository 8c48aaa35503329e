// Works through a text as long as a large book, checks the answers, and prints how long each job
// took.

import json
import random
import spans { Document, Drag, Point, Saved, SpanId, Words }
import ./long_text { inside_a_part, linked_terms, long_text, span_count, word_count, wrapped }

fn timed<T, E>(job: Str, work: fn() -> T fails E) -> T fails E {
  start = Clock.monotonic()
  answer = work()
  Console.print("{job}: {Clock.monotonic() - start}")
  answer
}

fn confirm(fact: Str, holds: Bool) {
  if not holds { panic("expected that {fact}") }
}

fn book() -> Words {
  var rng = random.new(1)
  long_text(_ => "w{rng.below(1 + rng.below(20_000))}")
}

fn main() {
  rules = inside_a_part(["Term"])
  words = book()
  everything = Drag { from: 0, to: words.text.size }
  var document = timed("add and link {span_count} spans", () => linked_terms(words, rules))
  part_id = SpanId(1)

  layout = timed("lay out every line", () => document.layout(wrapped(words), 4))
  confirm("each line has two lanes", layout.rows.all(row => row.lanes.size == 2))

  clicked = timed("click on the far edge of every word", () => {
    layout.rows.flat_map(row => {
      row.line.boxes.filter_map(box => layout.word_at(Point { x: box.right - 1, y: row.top }))
    })
  })

  confirm("each click gives its own word", clicked == words.list)

  suggestions = timed("suggest from every span", () => document.suggestions())
  confirm("most other words repeat a Term", span_count < suggestions.size <= 2 * span_count)

  restored = timed("save and restore as JSON", () => {
    Document.restore(words, rules, json.decode<Saved>(json.encode(document.save())))
  })

  confirm("every span comes back", restored.spans() == document.spans())
  confirm("every link comes back", restored.links() == document.links())
  confirm("every Term is still linked", restored.links_of(part_id).size == span_count)

  _ = timed("step a short span", () => document.step(SpanId(2), :end, :later))
  _ = timed("step a span over the whole text", () => document.step(part_id, :end, :earlier))

  trimmed = timed("trim a drag over the whole text", () => document.mark("Note", everything, :trim))
  confirm("only the last word is free", trimmed.span.passage == words.list[word_count - 1])

  most = Drag { from: 0, to: words.list[word_count - 3].end }
  merged = timed("merge every Term", () => document.mark("Term", most, :merge_and_trim))
  confirm("they become one", merged.merged.size == span_count - 1 and document.links().size == 1)
}
