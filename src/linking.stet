// Linking spans, and reading their links.

part of document

// Says how one span relates to another, as in "said by" or "contradicts".
pub data Link { from: SpanId, kind: Text, to: SpanId }

fn Link.touches(self, id: SpanId) -> Bool { @from == id or @to == id }

// Returns the links in the order they were made.
pub fn Document.links(self) -> List<Link> {
  claim every link: Link { result.has(link) == @has_link(link) }
  claim every link in result { @get(link.from) is not none and @get(link.to) is not none }

  @all_links.matching(_ => true)
}

// Returns the links that start or end at a span.
pub fn Document.links_of(self, id: SpanId) -> List<Link> {
  claim every link: Link {
    result.has(link) == (@has_link(link) and (link.from == id or link.to == id))
  }

  @all_links.matching(link => link.touches(id))
}

pub fn Document.has_link(self, link: Link) -> Bool { @all_links.has(link) }

// Adds a link, unless it's already there.
pub fn Document.link(edit self, link: Link) fails Refusal {
  claim succeeds
    == (link.from != link.to and @get(link.from) is not none and @get(link.to) is not none)
  claim if succeeds { @has_link(link) } else { identical(self, old self) }
  claim keeps_all_but(old self, self, link)

  _ = @existing(link.from)
  _ = @existing(link.to)
  if link.from == link.to { fail :self_link }
  @all_links.add(link)
}

// Removes a link, if it's there.
pub fn Document.unlink(edit self, link: Link) {
  claim not @has_link(link) and keeps_all_but(old self, self, link)

  @all_links.remove(link)
}

spec fn keeps_all_but(before: Document, after: Document, changed: Link) -> Bool {
  identical(after.marks, before.marks) and every link: Link {
    link == changed or after.has_link(link) == before.has_link(link)
  }
}
