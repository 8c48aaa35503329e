// Checks that suggestions don't slow down when many labeled passages are alike, as the turns of an
// interview are. Times are compared with each other, so the speed of the machine doesn't matter.

import spans { Document, Drag, Rules, Words }

const answer_count = 10_000

// Each answer is given twice, and labeled the first time. Returns how long it takes to find the
// rest.
fn time_to_suggest(answers: [Text]) -> Duration {
  text = (answers + answers).join(" ")
  var document = Document.new(Words.split_where(text, char => char == ' '), Rules.new())
  var from = 0
  for answer in answers {
    _ = document.mark("Answer", Drag { from, to: from + answer.size })
    from += answer.size + 1
  }

  start = Clock.monotonic()
  found = document.suggestions().size
  elapsed = Clock.monotonic() - start
  if found != answers.size { panic("expected one suggestion for each answer") }
  elapsed
}

fn main() {
  usual = time_to_suggest(List.filled_by(answer_count, n => "#{n} Participant:"))
  alike = time_to_suggest(List.filled_by(answer_count, n => "Participant: #{n}#"))
  Console.print("{alike}, against {usual}")
  if alike > usual * 10 + 200ms { panic("answers that are alike are much slower") }
}
