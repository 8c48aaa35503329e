// Laws about several calls. This file is only here for its proofs, and users can't import it.

import ./src/alignment { Correction }
import ./src/document { Document, Link, OnConflict, OnLost, Suggestion }
import ./src/marks { SpanId }
import ./src/passage { Side }
import ./src/rules { Mark }
import ./src/words { Direction, Drag, Words }

// What was saved is never refused, and comes back with nothing lost and nothing added.
pub fn save_and_restore(document: Document) -> Document {
  claim succeeds and every id: SpanId { result.get(id) == document.get(id) }
  claim succeeds and every link: Link { result.has_link(link) == document.has_link(link) }
  claim succeeds and every id: SpanId { result.has_used(id) == document.has_used(id) }

  Document.restore(copy document.words, copy document.rules, document.save())
}

pub type Change =
  | add(Mark)
  | mark(Text, Drag, OnConflict)
  | accept(Suggestion)
  | resize(SpanId, Side, Int, OnConflict)
  | step(SpanId, Side, Direction, OnConflict)
  | relabel(SpanId, Text)
  | rename_label(Text, Text)
  | remove(SpanId)
  | link(Link)
  | unlink(Link)
  | correct(List<Correction>, Words, OnLost)
  | save_and_restore

// Once a span has been removed or merged away, its id never names a span again.
pub fn stays_gone(edit document: Document, id: SpanId, first: Change, later: [Change]) -> Bool {
  require document.get(id) is not none

  claim result

  apply(edit document, first) catch _ {}
  if document.get(id) is not none { return true }
  for change in later {
    invariant document.has_used(id) and document.get(id) is none

    apply(edit document, change) catch _ {}
  }

  document.get(id) is none
}

fn apply(edit document: Document, change: Change) {
  match change {
    :add(mark) => _ = document.add(mark)
    :mark(label, drag, on_conflict) => _ = document.mark(label, drag, on_conflict)
    :accept(suggestion) => _ = document.accept(suggestion)
    :resize(id, side, to, on_conflict) => _ = document.resize(id, side, to, on_conflict)
    :step(id, side, direction, on_conflict) => _ = document.step(id, side, direction, on_conflict)
    :relabel(id, label) => document.relabel(id, label)
    :rename_label(from, to) => document.rename_label(from, to)
    :remove(id) => document.remove(id)
    :link(link) => document.link(link)
    :unlink(link) => document.unlink(link)
    :correct(corrections, words, on_lost) => _ = document.correct(corrections, words, on_lost)
    :save_and_restore => document = save_and_restore(document)
  }
}
