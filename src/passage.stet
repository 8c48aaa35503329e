// A stretch of the text, in UTF-8 byte offsets. It includes `start` and stops before `end`.
pub data Passage { start: Int, end: Int }

// One end of a passage.
pub type Side = start | end

internal table Side.opposite(self) -> Side {
  :start => :end
  :end   => :start
}

pub fn Passage.at(self, side: Side) -> Int {
  match side {
    :start => @start
    :end => @end
  }
}

internal fn Passage.with_side(self, side: Side, offset: Int) -> Passage {
  match side {
    :start => Passage { ..self, start: offset }
    :end => Passage { ..self, end: offset }
  }
}

// Passages that only touch don't overlap.
pub fn Passage.overlaps(self, other: Passage) -> Bool { @start < other.end and other.start < @end }

// A passage contains itself.
pub fn Passage.contains(self, other: Passage) -> Bool {
  @start <= other.start and other.end <= @end
}

// Whether the byte at an offset is in the passage.
internal spec fn Passage.covers(self, offset: Int) -> Bool { @start <= offset < @end }

// Whether this comes first in reading order, as the longer does of two that start together.
pub spec fn Passage.precedes(self, other: Passage) -> Bool {
  @start < other.start or (@start == other.start and @end > other.end)
}

internal spec fn are_in_reading_order(passages: [Passage]) -> Bool {
  every j in 0..passages.size {
    every i in 0..j { not passages[j].precedes(passages[i]) }
  }
}

// Returns the shortest passage that contains both.
pub fn Passage.joined(self, other: Passage) -> Passage {
  Passage { start: min(@start, other.start), end: max(@end, other.end) }
}

// Whether a passage is one or more whole characters of a text.
internal fn is_part_of(text: Str, passage: Passage) -> Bool {
  0 <= passage.start < passage.end <= text.size
    and text.is_boundary(passage.start)
    and text.is_boundary(passage.end)
}
