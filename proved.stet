// Laws about several calls. This file is only here for its proofs, and users can't import it.

import ./src/document { Document, Link }
import ./src/marks { SpanId }

// What was saved is never refused, and comes back with nothing lost and nothing added.
pub fn save_and_restore(document: Document) -> Document {
  claim succeeds and every id: SpanId { result.get(id) == document.get(id) }
  claim succeeds and every link: Link { result.has_link(link) == document.has_link(link) }

  Document.restore(document.words, document.rules, document.save())
}
