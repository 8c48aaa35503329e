// The text and its words, which decide where a span may start and end.

import unicode
import ./passage { Passage, Side, is_part_of }

// A selection, as the caret offsets where it began and where it stopped. It may run backward, or
// past either end of the text.
pub data Drag { from: Int, to: Int }

// Toward the start of the text or toward its end, whichever way the script runs on screen.
pub type Direction = earlier | later

// Whether one offset lies this way from another.
pub spec fn Direction.leads(self, from: Int, to: Int) -> Bool {
  match self {
    :earlier => to < from
    :later => from < to
  }
}

// The word at this index is empty, isn't made of whole characters of the text, or starts before the
// previous one ends.
pub data BadWord { index: Int }

BadWord is Shown {
  fn text(self) -> Text {
    "word {@index} has to be one or more whole characters of the text, after the previous word"
  }
}

pub type Words { pub readonly text: Text, pub readonly list: List<Passage> }
  claim every word in @list { 0 <= word.start < word.end <= @text.size }
  claim every word in @list {
    @text.is_boundary(word.start) and @text.is_boundary(word.end)
  }
  claim every j in 0..@list.size {
    every i in 0..j { @list[i].end <= @list[j].start }
  }

// Takes the words in the order of the text. They may touch, as in Chinese, or have gaps between.
pub fn Words.new(take text: Text, take list: List<Passage>) -> Words fails BadWord {
  claim if succeeds { result.text == old text and result.list == old list }
  claim succeeds == every at, word in old list {
    is_part_of(old text, word) and (at == 0 or (old list)[at - 1].end <= word.start)
  }

  var previous_end = 0
  for index, word in list {
    if word.start < previous_end or not is_part_of(text, word) { fail BadWord { index } }
    previous_end = word.end
  }

  Words { text, list }
}

// Makes a word of each run of characters that aren't gaps.
pub fn Words.split_where(text: Str, is_gap: fn(Char) -> Bool) -> Words {
  var list = List<Passage>()
  for (start, char) in unicode.char_indices(text) {
    if is_gap(char) { continue }
    end = start + char.utf8_size()
    if edit list.last() is some(word) and word.end == start {
      word.end = end
    } else {
      list.push(Passage { start, end })
    }
  }

  Words.new(text, list) catch _ { panic("runs of characters are valid words") }
}

// Whether a passage is nonempty, starts where a word starts and ends where a word ends.
pub spec fn Words.is_whole_words(self, passage: Passage) -> Bool {
  passage.start < passage.end
    and (any word in @list { word.start == passage.start })
    and (any word in @list { word.end == passage.end })
}

// Whether a span could cover exactly this passage.
pub fn Words.allows(self, passage: Passage) -> Bool {
  claim result == @is_whole_words(passage)

  passage.start < passage.end and @around(passage) == passage
}

internal fn Words.text_of(self, passage: Passage) -> Str {
  require is_part_of(@text, passage)

  claim result.bytes == @text.bytes[passage.start..passage.end]

  @text[passage.start..passage.end]
}

// Returns the whole words that a drag touches, or none if it touches none. A drag of no length
// takes the word that its caret is in or beside, and the later one if it's between two.
pub fn Words.snap(self, drag: Drag) -> Passage? {
  claim if result is some(passage) { @is_whole_words(passage) }
  claim if drag.from != drag.to {
    every word in @list {
      (min(drag.from, drag.to) < word.end and word.start < max(drag.from, drag.to))
        == (result is some(passage) and passage.contains(word))
    }
  }

  claim if drag.from == drag.to {
    (if result is some(word) { @list.has(word) and word.start <= drag.from <= word.end })
      and every word in @list {
        if word.start <= drag.from <= word.end {
          result is some(taken) and word.start <= taken.start
        }
      }
  }

  if drag.from != drag.to {
    return @around(Passage { start: min(drag.from, drag.to), end: max(drag.from, drag.to) })
  }

  word = try @list[..@list.partition_point(word => word.start <= drag.from)].last()
  if drag.from <= word.end { word } else { none }
}

// Returns the nearest offset in that direction where this side of a span may be.
internal fn Words.next_boundary(self, side: Side, offset: Int, direction: Direction) -> Int? {
  claim if result is some(next) {
    direction.leads(offset, next) and any word in @list { word.at(side) == next }
  }

  claim every word in @list {
    if direction.leads(offset, word.at(side)) {
      result is some(next) and not direction.leads(word.at(side), next)
    }
  }

  index = match direction {
    :earlier => @list.partition_point(word => word.at(side) < offset) - 1
    :later => @list.partition_point(word => word.at(side) <= offset)
  }

  (try @list.get(index)).at(side)
}

// Returns the words that overlap a passage.
internal fn Words.touching(self, passage: Passage) -> [Passage] {
  claim every word in result { @list.has(word) and word.overlaps(passage) }
  claim every word in @list {
    if word.overlaps(passage) { result.has(word) }
  }

  first = @list.partition_point(word => word.end <= passage.start)
  after_last = @list.partition_point(word => word.start < passage.end)
  if first < after_last { @list[first..after_last] } else { [] }
}

fn Words.around(self, passage: Passage) -> Passage? {
  touched = @touching(passage)
  Passage { start: (try touched.first()).start, end: (try touched.last()).end }
}
