// Checks that suggestions don't slow down when many labeled passages are alike, as the turns of an
// interview are. Times are compared with each other, so the speed of the machine doesn't matter.

import spans { Document, Drag, Rules }
import ./long_text { words_from }

const answer_count = 10_000
const answer_length = 20

// Each answer is given twice, and labeled the first time. Returns how long it takes to find the
// rest.
fn time_to_suggest(answers: [Text]) -> Duration {
  var document = Document.new(words_from(answers + answers), Rules.new())
  var from = 0
  for answer in answers {
    _ = document.mark("Answer", Drag { from, to: from + answer.size })
    from += answer.size + 1
  }

  start = Clock.monotonic()
  found = document.suggestions().size
  elapsed = Clock.monotonic() - start
  if found != answers.size { panic("expected one suggestion for each answer") }
  elapsed
}

// The answers are the same but for a number, which comes after this many of their words.
fn answers_that_differ_after(shared: Int) -> List<Text> {
  List.filled_by(answer_count, n => {
    var words = List.filled_by(answer_length, at => "word{at}")
    words.insert(shared, "#{n}#")
    words.join(" ")
  })
}

fn main() {
  usual = time_to_suggest(answers_that_differ_after(0))
  for shared in [1, 2, answer_length / 2, answer_length] {
    alike = time_to_suggest(answers_that_differ_after(shared))
    Console.print("differing after {shared.with_noun("word", "words")}: {alike}, against {usual}")
    if alike > usual * 10 + 200ms { panic("answers that are alike are much slower") }
  }
}
