// Keeping a document's spans and links between sessions.

part of document

// What people have added to a text. It doesn't hold the text, its words or the rules.
pub data Saved { text_checksum: u32, spans: List<Span>, links: List<Link>, next_id: Int }

pub Saved is Json { is_saved = true }

pub type RestoreError =
  | different_text
  | bad_id(SpanId)  // It's used twice, or isn't between 1 and `next_id`.
  | bad_span(SpanId, Refusal)
  | bad_link(Link, Refusal)

RestoreError is Shown {
  fn text(self) -> Text {
    match self {
      :different_text => "the spans were saved for a different text"
      :bad_id(id) => "span id {Int(id)} is repeated or out of range"
      :bad_span(id, refusal) => "can't restore span {Int(id)}: {refusal}"
      :bad_link(link, refusal) => "can't link span {Int(link.from)} to {Int(link.to)}: {refusal}"
    }
  }
}

pub fn Document.save(self) -> Saved {
  claim @matches(result) and is_restorable(@words, @rules, result)

  Saved {
    text_checksum: crc.crc32(0, @words.text),
    spans: @spans(),
    links: @links(),
    next_id: @next_id,
  }
}

// Brings back every saved span and link with its id, or else fails. The words and the rules may
// have changed since, as long as the spans still obey them.
pub fn Document.restore(take words: Words, take rules: Rules, saved: Saved) -> Document
    fails RestoreError {
  claim succeeds == is_restorable(old words, old rules, saved)
  claim if succeeds {
    result.matches(saved)
      and identical(result.words, old words)
      and identical(result.rules, old rules)
  }

  if crc.crc32(0, words.text) != saved.text_checksum { fail RestoreError.different_text }
  if saved.next_id < 1 { fail RestoreError.bad_id(SpanId(saved.next_id)) }

  var document = Document {
    words,
    rules,
    marks: Marks.new(),
    all_links: Links.new(),
    next_id: saved.next_id,
  }

  // This doesn't use `place_all`, which needs sound ids and passages, and names both sides of every
  // conflict. Saved spans may be damaged in any way, and the error names the first that's at fault.
  for at, span in saved.spans {
    invariant indexes_only(document.marks, saved.spans[..at])
    invariant are_compatible(old rules, saved.spans[..at])

    document.restore_span(span)
  }

  for at, link in saved.links {
    invariant indexes_only(document.marks, saved.spans)
    invariant every other: Link { document.has_link(other) == saved.links[..at].has(other) }

    document.link(link) catch refusal { fail RestoreError.bad_link(link, refusal) }
  }

  document
}

fn Document.restore_span(edit self, span: Span) fails RestoreError {
  claim succeeds
    == (1 <= Int(span.id) < @next_id
      and (old self).get(span.id) is none
      and @words.is_whole_words(span.passage)
      and (old self).fits(span.mark(), none))
  claim identical(self, Document { ..old self, marks: @marks })
  claim if succeeds { adds_only(old self, self, span) }

  if not 1 <= Int(span.id) < @next_id or @marks.by_id.has(span.id) { fail :bad_id(span.id) }
  if not @words.allows(span.passage) { fail :bad_span(span.id, :off_boundary) }

  mark = span.mark()
  @refuse_conflicts(mark, Set()) catch refusal { fail :bad_span(span.id, refusal) }

  // This makes the proof quicker and steadier.
  prove every _, other in @marks.by_id { not @rules.conflict(other, mark) } by {
    conflicts_are_mutual(@rules, mark, other)
  }

  @marks.put(span.id, mark)
}

// The document has the saved spans and links and no others, and has used the same ids.
spec fn Document.matches(self, saved: Saved) -> Bool {
  indexes_only(@marks, saved.spans)
    and (every link: Link { @has_link(link) == saved.links.has(link) })
    and @next_id == saved.next_id
}

// It was saved for this text, and would make a document that keeps every rule.
spec fn is_restorable(words: Words, rules: Rules, saved: Saved) -> Bool {
  saved.text_checksum == crc.crc32(0, words.text)
    and saved.next_id >= 1
    and (every span in saved.spans {
      1 <= Int(span.id) < saved.next_id and words.is_whole_words(span.passage)
    })
    and are_compatible(rules, saved.spans)
    and every link in saved.links {
      link.from != link.to
        and (any span in saved.spans { span.id == link.from })
        and (any span in saved.spans { span.id == link.to })
    }
}
