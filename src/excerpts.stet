// Copies of some parts of a text, with their words. They take memory for just those parts, and
// their offsets still count from the start of the whole text.

import ./passage { Passage, is_part_of }
import ./words { Words }

// Parts that are this close are copied as one, since each excerpt takes about as many bytes.
const max_gap = 64

// It has every word that overlaps it, even one that reaches outside it.
internal data Excerpt { passage: Passage, text: Text, words: List<Passage> }

internal type Excerpts { list: List<Excerpt>, pub readonly source: ProofOnly<Words> }
  claim every excerpt in @list { excerpt.is_from(@source) }
  claim every j in 0..@list.size {
    every i in 0..j { @list[i].passage.end < @list[j].passage.start }
  }

// The parts may overlap, and be in any order.
internal fn Excerpts.new(source: Words, parts: [Passage]) -> Excerpts {
  proved require every passage in parts { is_part_of(source.text, passage) }

  claim identical(result.source, source) and every passage in parts { result.has(passage) }

  list = join_neighbors(source.text, parts).map(passage => Excerpt {
    passage,
    text: source.text[passage.start..passage.end],
    words: source.touching(passage),
  })

  Excerpts { list, source: proof_only(source) }
}

fn join_neighbors(text: Str, parts: [Passage]) -> List<Passage> {
  proved require every passage in parts { is_part_of(text, passage) }

  claim every passage in parts {
    any run in result { run.contains(passage) }
  }

  claim every run in result { is_part_of(text, run) }
  claim every j in 0..result.size {
    every i in 0..j { result[i].end < result[j].start }
  }

  var runs = List<Passage>()
  sorted = parts.sorted_by(passage => passage.start)
  for at, passage in sorted {
    invariant every run in runs {
      every later in sorted[at..] { run.start <= later.start }
    }

    if edit runs.last() is some(run) and passage.start - run.end <= max_gap {
      run.end = max(run.end, passage.end)
    } else {
      runs.push(passage)
    }
  }

  runs
}

// Returns the excerpt that a passage is in.
internal fn Excerpts.around(self, passage: Passage) -> read Excerpt {
  proved require @has(passage)

  claim result.is_from(@source) and result.passage.contains(passage)

  @list[@list.partition_point(excerpt => excerpt.passage.end < passage.end)]
}

// Returns the word that has the byte at an offset.
internal fn Excerpt.word_at(self, offset: Int) -> Passage? {
  word = try @words.get(@words.partition_point(word => word.end <= offset))
  if word.start <= offset { word } else { none }
}

// Whether an offset is in the excerpt or at an end of it, and isn't inside a character.
internal fn Excerpt.is_boundary(self, offset: Int) -> Bool {
  proved require 0 <= @passage.start <= offset

  @text.is_boundary(offset - @passage.start)
}

internal spec fn Excerpts.has(self, passage: Passage) -> Bool {
  is_part_of(@source.text, passage) and any excerpt in @list { excerpt.passage.contains(passage) }
}

internal spec fn Excerpt.is_from(self, source: Words) -> Bool {
  is_part_of(source.text, @passage)
    and @text == source.text[@passage.start..@passage.end]
    and @words == source.touching(@passage)
}
