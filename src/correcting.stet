// Correcting the text, and moving the spans along with it.

part of document

// What to do if a correction leaves a span with no words.
pub type OnLost = refuse | remove

// What a correction did, apart from moving spans. Spans are in their old reading order.
pub data Corrected {
  changed: List<Span> = [],        // The spans whose phrase is different, as they are now.
  removed: List<Span> = [],        // The spans that were lost, as they were.
  dropped_links: List<Link> = [],  // The links of those, in the order they were made.
}

// Makes all the corrections, or none. They're listed in the order of the old text, and `words` has
// the text that they produce. Each span takes the new words that its text touches.
pub fn Document.correct(
  edit self,
  corrections: [Correction],
  take words: Words,
  on_lost: OnLost = :refuse,
) -> Corrected fails CorrectionError {
  claim if fails { identical(self, old self) }
  claim if succeeds {
    identical(@words, old words) and produces(old @words.text, corrections, @words.text)
  }

  claim if succeeds { on_lost is :remove or result.removed.is_empty() }
  claim if succeeds { reports_removed_spans(old self, self, result.removed) }
  claim if succeeds { reports_changed_phrases(old self, self, result.changed) }
  claim if succeeds { reports_dropped_links(old self, self, result.dropped_links) }
  claim if succeeds and Alignment.new(old @words.text, corrections, @words.text) returns lined_up {
    every id, mark in (old self).marks.by_id {
      @get(id)?.passage == destination(mark.passage, lined_up, @words)
    }
  }

  claim if Alignment.new(old @words.text, corrections, (old words).text) returns lined_up {
    succeeds
      == ((on_lost is :remove or (old self).all_survive(lined_up, old words))
        and (old self).end_up_clear(lined_up, old words))
  }

  // A span that no correction touches keeps its phrase, unless its word boundaries have changed.
  claim every id, mark in (old self).marks.by_id {
    every moved: Passage {
      if succeeds
          and only_moves(corrections, mark.passage, moved)
          and @words.is_whole_words(moved) {
        @get(id)?.passage == moved and @phrase(id) == (old self).phrase(id)
      }
    }
  }

  alignment = Alignment.new(@words.text, corrections, words.text)
  prove every _, mark in @marks.by_id {
    every moved: Passage {
      if only_moves(corrections, mark.passage, moved) and words.is_whole_words(moved) {
        destination(mark.passage, alignment, words) == moved
          and words.text_of(moved) == @words.text_of(mark.passage)
      }
    }
  } by {
    untouched_text_is_kept(alignment, @words.text, corrections, words.text, mark.passage, moved)
  }

  (survivors, removed) = @survivors_and_lost(alignment, words)
  if on_lost is :refuse and not removed.is_empty() { fail :lost(removed.map(span => span.id)) }

  marks = place_all(survivors, @rules) catch conflict { fail :conflict(conflict.ids) }
  changed = survivors.filter(span => @phrase(span.id) != words.text_of(span.passage))
  dropped_links = @all_links.remove_matching(link => not link.has_both_spans(marks))
  @marks = marks
  @words = words
  Corrected { changed, removed, dropped_links }
}

// Returns the spans that survive, on their new words, and then those that are lost, as they are.
fn Document.survivors_and_lost(
  self,
  alignment: Alignment,
  words: Words,
) -> (List<Span>, List<Span>) {
  claim every gone in result.1 {
    @get(gone.id) == gone and destination(gone.passage, alignment, words) is none
  }

  claim @are_survivors(result.0, alignment, words)
  claim every moved in result.0 { words.is_whole_words(moved.passage) }
  claim every id, _ in @marks.by_id {
    (any gone in result.1 { gone.id == id }) or any moved in result.0 { moved.id == id }
  }

  claim have_distinct_ids(result.0)

  spans = @spans()
  var survivors = List<Span>(), removed = List<Span>()
  for at, span in spans {
    invariant every gone in removed {
      @get(gone.id) == gone and destination(gone.passage, alignment, words) is none
    }

    invariant every moved in survivors {
      @get(moved.id) is some(before)
        and before.label == moved.label
        and destination(before.passage, alignment, words) == moved.passage
        and words.is_whole_words(moved.passage)
        and any done in spans[..at] { done.id == moved.id }
    }

    invariant every done in spans[..at] {
      removed.has(done) or any moved in survivors { moved.id == done.id }
    }

    invariant have_distinct_ids(survivors)

    if destination(span.passage, alignment, words) is some(passage) {
      survivors.push(Span { ..span, passage })
    } else {
      removed.push(span)
    }
  }

  (survivors, removed)
}

// Returns the new words that a passage's text touches, or none if it touches none.
fn destination(passage: Passage, alignment: Alignment, words: Words) -> Passage? {
  proved require 0 <= passage.start < passage.end <= Size.largest()

  claim if result is some(taken) { words.is_whole_words(taken) }
  claim if alignment.carry(passage) is some(carried) and words.is_whole_words(carried) {
    result == carried
  }

  claim every word in words.list {
    (result is some(taken) and taken.contains(word))
      == any at in word.start..word.end { alignment.gives_to(passage, at) }
  }

  carried = try alignment.carry(passage)
  prove every word in words.list {
    if word.overlaps(carried) { alignment.gives_to(passage, max(word.start, carried.start)) }
  }

  words.snap(Drag { from: carried.start, to: carried.end })
}

fn Link.has_both_spans(self, marks: Marks) -> Bool {
  marks.by_id.has(@from) and marks.by_id.has(@to)
}

spec fn Document.all_survive(self, alignment: Alignment, words: Words) -> Bool {
  every _, mark in @marks.by_id { destination(mark.passage, alignment, words) is not none }
}

// No two spans conflict where they end up.
spec fn Document.end_up_clear(self, alignment: Alignment, words: Words) -> Bool {
  every id, mark in @marks.by_id {
    every other_id, other in @marks.by_id {
      if id != other_id
          and destination(mark.passage, alignment, words) is some(here)
          and destination(other.passage, alignment, words) is some(there) {
        not @rules.conflict(Mark { ..mark, passage: here }, Mark { ..other, passage: there })
      }
    }
  }
}

// These are just the spans that have somewhere to go, and they're there.
spec fn Document.are_survivors(self, spans: [Span], alignment: Alignment, words: Words) -> Bool {
  (every span in spans {
    @marks.by_id.get(span.id) is some(mark)
      and mark.label == span.label
      and destination(mark.passage, alignment, words) == span.passage
  })
    and every id, mark in @marks.by_id {
      destination(mark.passage, alignment, words) is none or any span in spans { span.id == id }
    }
}

// Each span keeps its id and label, or else is reported as it was. No span is new, and no other is
// reported.
spec fn reports_removed_spans(before: Document, after: Document, removed: [Span]) -> Bool {
  (every id, mark in after.marks.by_id { before.get(id)?.label == mark.label })
    and (every id, _ in before.marks.by_id {
      after.get(id) is not none or any span in removed { span.id == id }
    })
    and every span in removed { before.get(span.id) == span and after.get(span.id) is none }
}

spec fn reports_changed_phrases(before: Document, after: Document, changed: [Span]) -> Bool {
  (every id, _ in after.marks.by_id {
    after.phrase(id) == before.phrase(id) or any span in changed { span.id == id }
  })
    and every span in changed {
      after.get(span.id) == span and after.phrase(span.id) != before.phrase(span.id)
    }
}

// A link stays if both its spans do, and is otherwise reported. No link is new.
spec fn reports_dropped_links(before: Document, after: Document, dropped: [Link]) -> Bool {
  every link: Link {
    has_spans = after.get(link.from) is not none and after.get(link.to) is not none
    after.has_link(link) == (before.has_link(link) and has_spans)
      and dropped.has(link) == (before.has_link(link) and not has_spans)
  }
}
