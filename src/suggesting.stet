// Suggesting a span's label for the same phrase elsewhere. Suggestions are worked out when they're
// asked for and never stored, so they can't affect anything.

part of document

// A mark that could be added, since `source` has the same label on the same phrase.
// The suggestions from one source share their `phrase`, since a long one may have many repeats.
pub data Suggestion { mark: Mark, source: SpanId, phrase: Frozen<Text> }

// Returns the suggestions that come from one span, in reading order.
pub fn Document.suggestions_from(self, id: SpanId) -> List<Suggestion> fails Refusal {
  claim if succeeds {
    are_in_reading_order(result.map(suggestion => suggestion.mark.passage))
      and every suggestion in result { @is_fair(suggestion) and suggestion.source == id }
  }

  claim fails == (@get(id) is none)

  _ = @existing(id)
  @suggest([id])
}

// Returns the suggestions from every span, in reading order. If several spans would suggest the
// same mark, its source is the first of them.
pub fn Document.suggestions(self) -> List<Suggestion> {
  claim every suggestion in result { @is_fair(suggestion) }
  claim are_in_reading_order(result.map(suggestion => suggestion.mark.passage))

  var sources = Map<(Text, Text), SpanId>()
  for id in @marks.all() {
    mark = @marks.by_id[id]
    _ = sources.get_or_insert((mark.label, @words.text_of(mark.passage)), id)
  }

  @suggest(sources.values())
}

// Makes a suggestion a span. It's checked again, since the text or the spans may have changed, and
// since two suggestions may conflict with each other.
pub fn Document.accept(edit self, suggestion: Suggestion) -> Span fails Refusal {
  claim succeeds
    == ((old self).has_room_for(suggestion.mark) and (old self).still_has_phrase(suggestion))
  claim if fails { identical(self, old self) }
  claim if succeeds {
    adds_only(old self, self, result) and result.mark() == suggestion.mark
  }

  claim identical(@all_links, old @all_links)

  passage = suggestion.mark.passage
  if @words.text.slice(passage.start, passage.end) != suggestion.phrase.value {
    fail :phrase_changed
  }

  @add(suggestion.mark)
}

// Finds all the sources' phrases in one pass over the words.
fn Document.suggest(self, sources: [SpanId]) -> List<Suggestion> {
  proved require every id in sources { @marks.by_id.has(id) }

  claim every suggestion in result { @is_fair(suggestion) and sources.has(suggestion.source) }
  claim are_in_reading_order(result.map(suggestion => suggestion.mark.passage))

  sorted = sources
    .map(id => (id, @words.text_of(@marks.by_id[id].passage)))
    .sorted_by(((_, phrase)) => phrase.bytes)
  by_phrase = sorted.map(((id, _)) => id)
  phrases = sorted.map(((_, phrase)) => phrase.bytes)
  texts = sorted.map(((_, phrase)) => Frozen.of(copy phrase))
  var found = List<Suggestion>()
  for word in @words.list {
    for at in find_prefixes(phrases, @words.text.bytes[word.start..]) {
      mark = @repeat_at(word.start, by_phrase[at]) else continue
      found.push(Suggestion { mark, source: by_phrase[at], phrase: texts[at] })
    }
  }

  found.sorted_by(item => (item.mark.passage.start, -i128(item.mark.passage.end), item.source))
}

// Returns the positions of the phrases that a text starts with. The phrases have to be sorted, and
// none can be empty.
fn find_prefixes(phrases: [[u8]], text: [u8]) -> List<Int> {
  claim every at in result { 0 <= at < phrases.size }

  var found = List<Int>(), head = text, end = phrases.size
  while not head.is_empty() {
    // Take the last phrase that doesn't sort after the text. Any earlier one that the text starts
    // with is a prefix of this one too, so only the part that they share can still match.
    end = phrases[..end].partition_point(phrase => phrase <= head) - 1
    if end < 0 { break }
    head = head.common_prefix(phrases[end])
    if head.size == phrases[end].size { found.push(end) }
  }

  found
}

fn Document.repeat_at(self, start: Int, source: SpanId) -> Mark? {
  proved require @marks.by_id.has(source) and 0 <= start <= @words.text.size

  claim if result is some(mark) { @is_free_repeat(mark, source) }

  original = @marks.by_id[source]
  passage = Passage { start, end: start + (original.passage.end - original.passage.start) }
  if not @words.allows(passage) { return none }
  if @words.text_of(passage) != @words.text_of(original.passage) { return none }

  mark = Mark { label: original.label, passage }
  if @conflicts(mark, Set()).is_empty() { mark } else { none }
}

spec fn Document.is_fair(self, suggestion: Suggestion) -> Bool {
  @is_free_repeat(suggestion.mark, suggestion.source) and @still_has_phrase(suggestion)
}

spec fn Document.still_has_phrase(self, suggestion: Suggestion) -> Bool {
  passage = suggestion.mark.passage
  0 <= passage.start <= passage.end <= @words.text.size
    and @words.text.bytes[passage.start..passage.end] == suggestion.phrase.value.bytes
}

// The mark repeats a span's label and phrase, on whole words where the rules allow it.
spec fn Document.is_free_repeat(self, mark: Mark, id: SpanId) -> Bool {
  source = @marks.by_id.get(id) else return false
  text = @words.text.bytes
  @words.is_whole_words(mark.passage)
    and mark.label == source.label
    and text[mark.passage.start..mark.passage.end] == text[source.passage.start..source.passage.end]
    and @fits(mark, none)
}
