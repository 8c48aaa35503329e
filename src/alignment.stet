// How a corrected text lines up with the text that it came from.

import ./marks { SpanId }
import ./passage { Passage }

// A passage of the old text, and what replaces it. An empty passage inserts, and an empty
// replacement deletes.
pub data Correction { passage: Passage, replacement: Text }

// Why corrections were refused. The document is as it was. Spans are in their old reading order.
pub type CorrectionError =
  // The one at this index is backward, is outside the text, splits a character, or starts before
  // the previous one ends.
  | bad_correction(Int)
  | wrong_text
  | lost(List<SpanId>)      // The spans that would have no words.
  | conflict(List<SpanId>)  // Every span that would break the rules with another.

CorrectionError is Shown {
  fn text(self) -> Text {
    match self {
      :bad_correction(index) =>
        "correction {index} has to be on whole characters of the text, after the previous one"
      :wrong_text => "the text isn't what the corrections produce"
      :lost(ids) => "{ids.size.with_noun("span", "spans")} would have no words"
      :conflict(ids) => "the rules don't allow the way that {ids.size} spans would overlap"
    }
  }
}

// Where a correction's passage was in the old text, and where its replacement is in the new one.
data Swap { before: Passage, after: Passage }

internal type Alignment { swaps: List<Swap> }

// Checks that the corrections turn one text into the other.
internal fn Alignment.new(old_text: Str, corrections: [Correction], new_text: Str) -> Alignment
    fails CorrectionError {
  refuse_bad_corrections(old_text, corrections)

  var swaps = List<Swap>(), old_at = 0, new_at = 0
  for correction in corrections {
    start = read_past(new_text, new_at, old_text[old_at..correction.passage.start])
    new_at = read_past(new_text, start, correction.replacement)
    old_at = correction.passage.end
    swaps.push(Swap { before: correction.passage, after: Passage { start, end: new_at } })
  }

  if new_text.bytes[new_at..] != old_text.bytes[old_at..] { fail :wrong_text }
  Alignment { swaps }
}

fn refuse_bad_corrections(text: Str, corrections: [Correction]) fails CorrectionError {
  var previous_end = 0
  for index, correction in corrections {
    passage = correction.passage
    if passage.start < previous_end or text.slice(passage.start, passage.end) is none {
      fail :bad_correction(index)
    }

    previous_end = passage.end
  }
}

// Checks that a text has this piece at an offset, and returns where the piece ends.
fn read_past(text: [u8], offset: Int, piece: [u8]) -> Int fails CorrectionError {
  if not text[offset..].starts_with(piece) { fail :wrong_text }
  offset + piece.size
}

// Returns where a passage's text is now, or none if nothing's left of it. That's whatever wasn't
// replaced, with the replacements that were wholly within it and the insertions between its ends.
internal fn Alignment.carry(self, passage: Passage) -> Passage? {
  start = @carry_start(passage.start)
  end = @carry_end(passage.end)
  if start < end { Passage { start, end } } else { none }
}

// A start goes after any insertion at it, and after the replacement for a passage that it's inside.
fn Alignment.carry_start(self, start: Int) -> Int {
  passed = @swaps.partition_point(swap => swap.before.start < start or swap.before.end <= start)
  last = @swaps[..passed].last() else return start
  last.after.end + max(start - last.before.end, 0)
}

// An end stays before any insertion at it, and before the replacement for a passage that it's
// inside.
fn Alignment.carry_end(self, end: Int) -> Int {
  passed = @swaps.partition_point(swap => swap.before.start < end and swap.before.end <= end)
  if @swaps.get(passed) is some(next) and next.before.start < end { return next.after.start }
  last = @swaps[..passed].last() else return end
  last.after.end + (end - last.before.end)
}
