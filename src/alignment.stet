// How a corrected text lines up with the text that it came from.

import ./marks { SpanId }
import ./passage { Passage, Side }

// A passage of the old text, and what replaces it. An empty passage inserts, and an empty
// replacement deletes.
pub data Correction { passage: Passage, replacement: Text }

// Why corrections were refused. The document is as it was. Spans are in their old reading order.
pub type CorrectionError =
  // The one at this index is backward, is outside the text, splits a character, or starts before
  // the previous one ends.
  | bad_correction(Int)
  | wrong_text
  | lost(List<SpanId>)      // The spans that would have no words.
  | conflict(List<SpanId>)  // Every span that would break the rules with another.

CorrectionError is Shown {
  fn text(self) -> Text {
    match self {
      :bad_correction(index) =>
        "correction {index} has to be on whole characters of the text, after the previous one"
      :wrong_text => "the text isn't what the corrections produce"
      :lost(ids) => "{ids.size.with_noun("span", "spans")} would have no words"
      :conflict(ids) => "the rules don't allow the way that {ids.size} spans would overlap"
    }
  }
}

// Where a correction's passage was in the old text, and where its replacement is in the new one.
data Swap { before: Passage, after: Passage }

// The swaps cut the old text into stretches that are kept. Stretch k is the one after k swaps.
internal type Alignment { swaps: List<Swap> }
  claim every swap in @swaps {
    0 <= swap.before.start <= swap.before.end <= Size.largest()
      and 0 <= swap.after.start <= swap.after.end <= Size.largest()
  }
  claim every j in 0..@swaps.size {
    every i in 0..j { @swaps[i].precedes(@swaps[j]) }
  }
  claim every k, swap in @swaps { swap.after.start == swap.before.start + shift(@swaps, k) }

spec fn Swap.precedes(self, other: Swap) -> Bool {
  @before.end <= other.before.start and @after.end <= other.after.start
}

// How far a stretch has moved.
spec fn shift(swaps: [Swap], stretch: Int) -> Int {
  previous = swaps.get(stretch - 1) else return 0
  previous.after.end - previous.before.end
}

spec fn stretch_start(swaps: [Swap], stretch: Int) -> Int {
  swaps.get(stretch - 1)?.before.end else 0
}

// Whether the old text from `start` to `end` is all in this stretch.
spec fn is_in_stretch(swaps: [Swap], stretch: Int, start: Int, end: Int) -> Bool {
  stretch_start(swaps, stretch) <= start
    and (swaps.get(stretch) is not some(next) or end <= next.before.start)
}

// Checks that the corrections turn one text into the other.
internal fn Alignment.new(old_text: Str, corrections: [Correction], new_text: Str) -> Alignment
    fails CorrectionError {
  claim succeeds == produces(old_text, corrections, new_text)
  claim if succeeds { result.records(old_text, corrections, new_text) }

  refuse_bad_corrections(old_text, corrections)

  var swaps = List<Swap>(), old_at = 0, new_at = 0
  for at, correction in corrections {
    invariant swaps.size == at and 0 <= old_at <= old_text.size and 0 <= new_at <= new_text.size
    invariant old_at == stretch_start(swaps, at) and new_at == old_at + shift(swaps, at)
    invariant every k, swap in swaps {
      swap.before == corrections[k].passage
        and 0 <= swap.after.start <= swap.after.end <= new_at
        and swap.before.end <= old_at
        and swap.after.start == swap.before.start + shift(swaps, k)
        and swap.after.end == swap.after.start + corrections[k].replacement.size
    }

    invariant every j in 0..swaps.size {
      every i in 0..j { swaps[i].precedes(swaps[j]) }
    }

    invariant every k in 0..at { keeps_stretch(swaps, k, old_text, new_text) }
    invariant (new_text.bytes == corrected(old_text, 0, corrections))
      == (new_text.bytes[new_at..] == corrected(old_text, old_at, corrections[at..]))

    start = read_past(new_text, new_at, old_text.bytes[old_at..correction.passage.start])
    new_at = read_past(new_text, start, correction.replacement)
    old_at = correction.passage.end
    swaps.push(Swap { before: correction.passage, after: Passage { start, end: new_at } })
  }

  if new_text.bytes[new_at..] != old_text.bytes[old_at..] { fail :wrong_text }
  Alignment { swaps }
}

fn refuse_bad_corrections(text: Str, corrections: [Correction]) fails CorrectionError {
  claim succeeds == are_well_placed(text, corrections)

  var previous_end = 0
  for index, correction in corrections {
    passage = correction.passage
    if passage.start < previous_end or text.slice(passage.start, passage.end) is none {
      fail :bad_correction(index)
    }

    previous_end = passage.end
  }
}

// Checks that a text has this piece at an offset, and returns where the piece ends.
fn read_past(text: [u8], offset: Int, piece: [u8]) -> Int fails CorrectionError {
  proved require 0 <= offset <= text.size

  claim succeeds
    == (offset + piece.size <= text.size and text[offset..offset + piece.size] == piece)
  claim if succeeds { result == offset + piece.size }

  if not text[offset..].starts_with(piece) { fail :wrong_text }
  offset + piece.size
}

// Returns where a passage's text is now, or none if nothing's left of it. That's whatever wasn't
// replaced, with the replacements that were wholly within it, the insertions between its ends, and
// those at an end that a deletion within it reaches.
internal fn Alignment.carry(self, passage: Passage) -> Passage? {
  proved require 0 <= passage.start < passage.end <= Size.largest()

  claim if result is some(carried) { carried.start < carried.end }
  claim every at: Int {
    (result is some(carried) and carried.start <= at < carried.end) == @gives_to(passage, at)
  } by {
    tiles(self, at)
  }

  claim every k in 0..=@swaps.size {
    if is_in_stretch(@swaps, k, passage.start, passage.end) {
      result is some(carried)
        and carried.start == passage.start + shift(@swaps, k)
        and carried.end == passage.end + shift(@swaps, k)
    }
  }

  start = @carry_start(passage.start, gains_insertions: @is_deleted_at(passage, :start))
  end = @carry_end(passage.end, gains_insertions: @is_deleted_at(passage, :end))
  if start < end { Passage { start, end } } else { none }
}

// Whether a passage's first or last byte is taken by a deletion that lies wholly within it.
fn Alignment.is_deleted_at(self, passage: Passage, side: Side) -> Bool {
  proved require 0 <= passage.start < passage.end

  claim result == @deletes_up_to(passage, side)

  byte = if side == :start { passage.start } else { passage.end - 1 }
  swap = @swaps.get(@swaps.partition_point(swap => swap.before.end <= byte)) else return false
  swap.before.start <= byte and passage.contains(swap.before) and swap.after.start == swap.after.end
}

// A start goes after the replacement for a passage that it's inside, and after any insertions at it
// that it doesn't gain.
fn Alignment.carry_start(self, start: Int, gains_insertions: Bool) -> Int {
  proved require 0 <= start <= Size.largest()

  claim every k in 0..=@swaps.size {
    every at: Int {
      if is_in_stretch(@swaps, k, at, at + 1) { (result <= at + shift(@swaps, k)) == (start <= at) }
    }
  }

  claim every k in 0..=@swaps.size {
    if not gains_insertions and is_in_stretch(@swaps, k, start, start + 1) {
      result == start + shift(@swaps, k)
    }
  }

  claim every swap in @swaps {
    if swap.before.start < start or (swap.before.end <= start and not gains_insertions) {
      swap.after.end <= result
    } else {
      result <= swap.after.start
    }
  }

  passed = @swaps.partition_point(
    swap => swap.before.start < start or (swap.before.end <= start and not gains_insertions)
  )
  last = @swaps[..passed].last() else return start
  last.after.end + max(start - last.before.end, 0)
}

// An end stays before the replacement for a passage that it's inside, and before any insertions at
// it that it doesn't gain.
fn Alignment.carry_end(self, end: Int, gains_insertions: Bool) -> Int {
  proved require 0 <= end <= Size.largest()

  claim every k in 0..=@swaps.size {
    every at: Int {
      if is_in_stretch(@swaps, k, at, at + 1) { (at + shift(@swaps, k) < result) == (at < end) }
    }
  }

  claim every k in 0..=@swaps.size {
    if not gains_insertions and is_in_stretch(@swaps, k, end - 1, end) {
      result == end + shift(@swaps, k)
    }
  }

  claim every swap in @swaps {
    if swap.before.end <= end and (swap.before.start < end or gains_insertions) {
      swap.after.end <= result
    } else {
      result <= swap.after.start
    }
  }

  passed = @swaps.partition_point(
    swap => swap.before.end <= end and (swap.before.start < end or gains_insertions)
  )
  if @swaps.get(passed) is some(next) and next.before.start < end { return next.after.start }
  last = @swaps[..passed].last() else return end
  last.after.end + (end - last.before.end)
}

// The corrections are well placed, and turn one text into the other.
internal spec fn produces(old_text: Str, corrections: [Correction], new_text: Str) -> Bool {
  are_well_placed(old_text, corrections) and new_text.bytes == corrected(old_text, 0, corrections)
}

spec fn are_well_placed(text: Str, corrections: [Correction]) -> Bool {
  every at, correction in corrections {
    passage = correction.passage
    0 <= passage.start <= passage.end <= text.size
      and text.is_boundary(passage.start)
      and text.is_boundary(passage.end)
      and (at == 0 or corrections[at - 1].passage.end <= passage.start)
  }
}

// What the text from an offset on becomes.
spec fn corrected(text: [u8], from: Int, corrections: [Correction]) -> [u8] {
  if not 0 <= from <= text.size { return [] }
  first = corrections.first() else return text[from..]
  if not from <= first.passage.start <= text.size { return [] }
  text[from..first.passage.start]
    + first.replacement.bytes
    + corrected(text, first.passage.end, corrections[1..])
}

// There's a swap for each correction, and each stretch is in the new text where the swaps say.
internal spec fn Alignment.records(
  self,
  old_text: [u8],
  corrections: [Correction],
  new_text: [u8],
) -> Bool {
  @swaps.size == corrections.size
    and (every k, swap in @swaps {
      swap.before == corrections[k].passage
        and swap.after.end == swap.after.start + corrections[k].replacement.size
    })
    and every k in 0..=@swaps.size { keeps_stretch(@swaps, k, old_text, new_text) }
}

spec fn keeps_stretch(swaps: [Swap], stretch: Int, old_text: [u8], new_text: [u8]) -> Bool {
  every at in 0..old_text.size {
    if is_in_stretch(swaps, stretch, at, at + 1) {
      new_text.get(at + shift(swaps, stretch)) == old_text[at]
    }
  }
}

// Whether a byte of the new text is a passage's, because it was kept from it or gained by it.
internal spec fn Alignment.gives_to(self, passage: Passage, at: Int) -> Bool {
  (any k in 0..=@swaps.size {
    was_at = at - shift(@swaps, k)
    is_in_stretch(@swaps, k, was_at, was_at + 1) and passage.start <= was_at < passage.end
  })
    or any swap in @swaps {
      swap.after.start <= at < swap.after.end and @gains(passage, swap.before)
    }
}

spec fn Alignment.gains(self, passage: Passage, replaced: Passage) -> Bool {
  if replaced.start == replaced.end {
    passage.start < replaced.start < passage.end
      or (replaced.start == passage.start and @deletes_up_to(passage, :start))
      or (replaced.start == passage.end and @deletes_up_to(passage, :end))
  } else {
    passage.start <= replaced.start and replaced.end <= passage.end
  }
}

// Some text that lies wholly within a passage, and reaches this end of it, is replaced by nothing.
spec fn Alignment.deletes_up_to(self, passage: Passage, side: Side) -> Bool {
  any swap in @swaps {
    passage.start <= swap.before.start < swap.before.end <= passage.end
      and swap.before.at(side) == passage.at(side)
      and swap.after.start == swap.after.end
  }
}

// Each byte of the new text was kept, or is part of a replacement.
proof fn tiles(alignment: Alignment, at: Int) {
  spec swaps = alignment.swaps
  claim if at >= 0 {
    (any k in 0..=swaps.size {
      is_in_stretch(swaps, k, at - shift(swaps, k), at - shift(swaps, k) + 1)
    }) or any swap in swaps { swap.after.start <= at < swap.after.end }
  }
}

// No correction replaces any of a passage or inserts inside it, and those before it move it here.
pub spec fn only_moves(corrections: [Correction], from: Passage, to: Passage) -> Bool {
  (every correction in corrections {
    correction.passage.end <= from.start or from.end <= correction.passage.start
  })
    and to.start == from.start + growth_before(corrections, from.start)
    and to.end - to.start == from.end - from.start
}

spec fn growth_before(corrections: [Correction], offset: Int) -> Int {
  last = corrections.last() else return 0
  growth = last.replacement.size - (last.passage.end - last.passage.start)
  growth_before(corrections[..corrections.size - 1], offset)
    + if last.passage.end <= offset { growth } else { 0 }
}

internal proof fn untouched_text_is_kept(
  alignment: Alignment,
  old_text: [u8],
  corrections: [Correction],
  new_text: [u8],
  from: Passage,
  to: Passage,
) {
  require alignment.records(old_text, corrections, new_text)
  require 0 <= from.start < from.end <= old_text.size <= Size.largest()
    and only_moves(corrections, from, to)

  claim alignment.carry(from) == to
  claim 0 <= to.start
    and to.end <= new_text.size
    and new_text[to.start..to.end] == old_text[from.start..from.end]

  spec swaps = alignment.swaps
  spec stretch = swaps.find_where(swap => from.start < swap.before.end) else swaps.size
  prove is_in_stretch(swaps, stretch, from.start, from.end)
  shift_is_growth(alignment, old_text, corrections, new_text, from.start, stretch, swaps.size)
}

proof fn shift_is_growth(
  alignment: Alignment,
  old_text: [u8],
  corrections: [Correction],
  new_text: [u8],
  offset: Int,
  stretch: Int,
  count: Int,
) {
  require alignment.records(old_text, corrections, new_text)
  require 0 <= stretch <= corrections.size and 0 <= count <= corrections.size
  require is_in_stretch(alignment.swaps, stretch, offset, offset + 1)

  claim growth_before(corrections[..count], offset) == shift(alignment.swaps, min(count, stretch))

  if count > 0 {
    shift_is_growth(alignment, old_text, corrections, new_text, offset, stretch, count - 1)
  }
}
