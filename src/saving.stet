// Keeping a document's spans and links between sessions.

part of document

// What people have added to a text. It doesn't hold the text, its words or the rules.
pub data Saved { text_checksum: u32, spans: List<Span>, links: List<Link>, next_id: Int }

pub Saved is Json { is_saved = true }

pub type RestoreError =
  | different_text
  | bad_id(SpanId)  // It's used twice, or isn't between 1 and `next_id`.
  | bad_span(SpanId, Refusal)
  | bad_link(Link, Refusal)

RestoreError is Shown {
  fn text(self) -> Text {
    match self {
      :different_text => "the spans were saved for a different text"
      :bad_id(id) => "span id {Int(id)} is repeated or out of range"
      :bad_span(id, refusal) => "can't restore span {Int(id)}: {refusal}"
      :bad_link(link, refusal) => "can't link span {Int(link.from)} to {Int(link.to)}: {refusal}"
    }
  }
}

pub fn Document.save(self) -> Saved {
  Saved {
    text_checksum: crc.crc32(0, @words.text),
    spans: @spans(),
    links: @links(),
    next_id: @next_id,
  }
}

// Brings back every saved span and link with its id, or else fails. The words and the rules may
// have changed since, as long as the spans still obey them.
pub fn Document.restore(take words: Words, take rules: Rules, saved: Saved) -> Document
    fails RestoreError {
  claim if succeeds {
    every span in saved.spans { result.get(span.id) == span }
  }

  claim if succeeds {
    every link in saved.links { result.has_link(link) }
  }

  if crc.crc32(0, words.text) != saved.text_checksum { fail RestoreError.different_text }
  if saved.next_id < 1 { fail RestoreError.bad_id(SpanId(saved.next_id)) }

  var document = Document {
    words,
    rules,
    marks: Marks.new(),
    link_set: Set(),
    next_id: saved.next_id,
  }

  for at, span in saved.spans {
    invariant every done in saved.spans[..at] { document.get(done.id) == done }

    document.restore_span(span)
  }

  for at, link in saved.links {
    invariant every span in saved.spans { document.get(span.id) == span }
    invariant every done in saved.links[..at] { document.has_link(done) }

    document.link(link) catch refusal { fail RestoreError.bad_link(link, refusal) }
  }

  document
}

fn Document.restore_span(edit self, span: Span) fails RestoreError {
  claim if succeeds {
    (old self).get(span.id) is none
      and @get(span.id) == span
      and keeps_other_spans(old self, self, span.id)
  }

  if not 1 <= Int(span.id) < @next_id or @marks.by_id.has(span.id) { fail :bad_id(span.id) }
  if not @words.allows(span.passage) { fail :bad_span(span.id, :off_boundary) }

  mark = Mark { label: span.label, passage: span.passage }
  @refuse_conflicts(mark, Set()) catch refusal { fail :bad_span(span.id, refusal) }
  @marks.put(span.id, mark)
}
