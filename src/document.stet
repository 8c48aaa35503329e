// A text with its spans and links. Every change to them goes through this module.

part conflicts
part correcting
part layout
part linking
part merging
part picking
part placing
part pointing
part renaming
part resizing
part saving
part stepping
part suggesting
part trimming

import crc
import json { Json }
import ./alignment {
  Alignment, Correction, CorrectionError, only_moves, produces, untouched_text_is_kept,
}
import ./excerpts { Excerpt, Excerpts }
import ./links { Links }
import ./marks { Marks, SpanId }
import ./passage { Passage, Side, are_in_reading_order, is_part_of }
import ./rules { Mark, Rules, conflicts_are_mutual }
import ./words { Direction, Drag, Words }

// A mark that's in a document.
pub data Span { id: SpanId, label: Text, passage: Passage }

fn Span.mark(self) -> Mark { Mark { label: @label, passage: @passage } }

spec fn Span.is_well_formed(self) -> Bool { Int(@id) >= 1 and 0 <= @passage.start < @passage.end }

// Why an edit was refused. The document is as it was.
pub type Refusal =
  | no_words
  | off_boundary
  | conflict(List<SpanId>)  // The spans in the way, or both sides for a rename, in reading order.
  | no_such_span(SpanId)
  | edge_of_text
  | self_link
  | out_of_ids
  | phrase_changed  // A suggestion's passage no longer holds the phrase that it was listed for.

Refusal is Shown {
  fn text(self) -> Text {
    match self {
      :no_words => "the span would have no words"
      :off_boundary => "the passage isn't made of whole words"
      :conflict(ids) =>
        "the rules don't allow that overlap with {ids.size.with_noun("span", "spans")}"
      :no_such_span(id) => "there's no span {Int(id)}"
      :edge_of_text => "there are no more words that way"
      :self_link => "a span can't be linked to itself"
      :out_of_ids => "the document has no span ids left"
      :phrase_changed => "the suggested phrase is no longer there"
    }
  }
}

pub type Document {
  pub readonly words: Words,
  pub readonly rules: Rules,
  marks: Marks,
  all_links: Links,
  next_id: Int,
}
  claim every _, mark in @marks.by_id { @words.is_whole_words(mark.passage) }
  claim every id, mark in @marks.by_id {
    every other_id, other in @marks.by_id { id == other_id or not @rules.conflict(mark, other) }
  }
  claim @next_id >= 1 and every id, _ in @marks.by_id { 1 <= Int(id) < @next_id }
  claim every link, _ in @all_links.ranks {
    @marks.by_id.has(link.from) and @marks.by_id.has(link.to) and link.from != link.to
  }
  // These cover every edit, including any that's added later.
  claim every pub method except [correct] { identical(@words, old @words) }
  claim every pub method { identical(@rules, old @rules) }
  claim every pub method {
    every id: SpanId {
      if (old self).has_used(id) {
        @has_used(id) and (@get(id) is none or (old self).get(id) is not none)
      }
    }
  }

// Whether the id can't be given to a new span.
pub spec fn Document.has_used(self, id: SpanId) -> Bool { Int(id) < @next_id }

pub fn Document.new(take words: Words, take rules: Rules) -> Document {
  claim every id: SpanId { result.get(id) is none }
  claim every link: Link { not result.has_link(link) }
  claim identical(result.words, old words) and identical(result.rules, old rules)

  Document { words, rules, marks: Marks.new(), all_links: Links.new(), next_id: 1 }
}

pub fn Document.get(self, id: SpanId) -> Span? {
  mark = try @marks.by_id.get(id)
  Span { id, label: mark.label, passage: mark.passage }
}

// Returns the spans in reading order, with each before those that lie inside it.
pub fn Document.spans(self) -> List<Span> {
  claim every span in result { @get(span.id) == span }
  claim every id, _ in @marks.by_id {
    any span in result { span.id == id }
  }

  claim every j in 0..result.size {
    every i in 0..j { result[i].id != result[j].id }
  }

  claim are_in_reading_order(result.map(span => span.passage))

  @marks.all().map(id => @span(id))
}

// Returns the spans that share text with a passage, in reading order.
pub fn Document.overlapping(self, passage: Passage) -> List<Span> {
  claim every span in result { @get(span.id) == span and span.passage.overlaps(passage) }
  claim every id, mark in @marks.by_id {
    if passage.start < passage.end and mark.passage.overlaps(passage) {
      any span in result { span.id == id }
    }
  }

  in_text = Passage { start: max(passage.start, 0), end: min(passage.end, @words.text.size) }
  if in_text.start >= in_text.end { return [] }
  @marks.overlapping(in_text).map(id => @span(id))
}

// Returns the text that a span covers.
pub fn Document.phrase(self, id: SpanId) -> Str? {
  @words.text_of(try @marks.by_id.get(id)?.passage)
}

// Adds exactly this mark, with no snapping.
pub fn Document.add(edit self, mark: Mark) -> Span fails Refusal {
  claim succeeds == (old self).has_room_for(mark)
  claim if fails { identical(self, old self) }
  claim if succeeds { adds_only(old self, self, result) and result.mark() == mark }
  claim identical(@all_links, old @all_links)

  if not @words.allows(mark.passage) { fail :off_boundary }
  id = SpanId(@next_id)
  next_id = @next_id.checked_add(1) else fail :out_of_ids
  @refuse_conflicts(mark, Set())
  @marks.put(id, mark)
  @next_id = next_id
  @span(id)
}

pub fn Document.relabel(edit self, id: SpanId, label: Str) fails Refusal {
  claim succeeds
    == ((old self).get(id) is some(span)
      and (old self).fits(Mark { label, passage: span.passage }, id))
  claim if fails { identical(self, old self) }
  claim if succeeds {
    (old self).get(id) is some(span)
      and @get(id) == Span { ..span, label }
      and keeps_other_spans(old self, self, id)
  }

  claim identical(@all_links, old @all_links)

  mark = Mark { label, passage: @existing(id).passage }
  @refuse_conflicts(mark, Set.of([id]))
  @marks.put(id, mark)
}

// Removes a span along with its links, and returns those links.
pub fn Document.remove(edit self, id: SpanId) -> ignorable List<Link> fails Refusal {
  claim fails == ((old self).get(id) is none)
  claim if fails { identical(self, old self) }
  claim @get(id) is none and keeps_other_spans(old self, self, id)
  claim every link: Link {
    @has_link(link) == ((old self).has_link(link) and link.from != id and link.to != id)
  }

  claim if succeeds {
    every link: Link {
      result.has(link) == ((old self).has_link(link) and not @has_link(link))
    }
  }

  _ = @existing(id)
  dropped = @all_links.remove_matching(link => link.touches(id))
  @marks.remove(id)
  dropped
}

// Returns the spans that a mark conflicts with, apart from those that it would replace.
fn Document.conflicts(self, mark: Mark, replaced: Set<SpanId>) -> List<SpanId> {
  proved require @words.is_whole_words(mark.passage)

  claim every id in result {
    @marks.by_id.has(id) and not replaced.has(id) and @rules.conflict(mark, @marks.by_id[id])
  }

  claim every id, other in @marks.by_id {
    replaced.has(id) or result.has(id) or not @rules.conflict(mark, other)
  }

  @marks.overlapping(mark.passage)
    .filter(id => @rules.conflict(mark, @marks.by_id[id]) and not replaced.has(id))
}

fn Document.refuse_conflicts(self, mark: Mark, replaced: Set<SpanId>) fails Refusal {
  proved require @words.is_whole_words(mark.passage)

  claim succeeds
    == every id, other in @marks.by_id { replaced.has(id) or not @rules.conflict(mark, other) }

  in_the_way = @conflicts(mark, replaced)
  if not in_the_way.is_empty() { fail :conflict(in_the_way) }
}

// Looks up an id that came from the caller.
fn Document.existing(self, id: SpanId) -> read Mark fails Refusal {
  @marks.by_id.get(id) else fail :no_such_span(id)
}

// Looks up an id that's known to be in use.
fn Document.span(self, id: SpanId) -> Span { @get(id) else panic("the id is in use") }

spec fn Document.has_room_for(self, mark: Mark) -> Bool {
  @words.is_whole_words(mark.passage) and @fits(mark, none) and @next_id < Int.max_value()
}

// The mark conflicts with no span, apart from any that it would replace.
spec fn Document.fits(self, mark: Mark, replaced: SpanId?) -> Bool {
  every id, other in @marks.by_id { id == replaced or not @rules.conflict(mark, other) }
}

spec fn keeps_other_spans(before: Document, after: Document, changed: SpanId) -> Bool {
  every id: SpanId { id == changed or after.get(id) == before.get(id) }
}

spec fn adds_only(before: Document, after: Document, span: Span) -> Bool {
  before.get(span.id) is none
    and after.get(span.id) == span
    and keeps_other_spans(before, after, span.id)
}
