// Links between spans.

part of document

// Says how one span relates to another, as in "said by" or "contradicts".
pub data Link { from: SpanId, kind: Text, to: SpanId }

fn Link.touches(self, id: SpanId) -> Bool { @from == id or @to == id }

// Returns the links in the order they were made.
pub fn Document.links(self) -> List<Link> {
  claim every link: Link { result.has(link) == @has_link(link) }
  claim every link in result { @get(link.from) is not none and @get(link.to) is not none }

  links_where(@link_ranks, _ => true)
}

// Returns the links that start or end at a span.
pub fn Document.links_of(self, id: SpanId) -> List<Link> {
  claim every link: Link {
    result.has(link) == (@has_link(link) and (link.from == id or link.to == id))
  }

  links_where(@link_ranks, link => link.touches(id))
}

// Returns the links that start or end at any of several spans.
fn links_of_any(ranks: Map<Link, Int>, spans: Set<SpanId>) -> List<Link> {
  claim every link in result {
    ranks.has(link) and (spans.has(link.from) or spans.has(link.to))
  }

  claim every link, _ in ranks {
    result.has(link) or not (spans.has(link.from) or spans.has(link.to))
  }

  // Comparing ids is much quicker than a lookup, and usually rules out almost every link.
  ids = spans.keys()
  low = ids.min() else return []
  high = ids.max() else return []
  links_where(ranks, link => {
    (low <= link.from <= high and spans.has(link.from))
      or (low <= link.to <= high and spans.has(link.to))
  })
}

// Returns the links that pass a test, in the order they were made.
fn links_where(ranks: Map<Link, Int>, is_wanted: pure fn(Link) -> Bool) -> List<Link> {
  claim every link in result { ranks.has(link) and is_wanted(link) }
  claim every link, _ in ranks { result.has(link) or not is_wanted(link) }

  var found = List<Int>()
  for at in 0..ranks.size {
    invariant every done in 0..at {
      if is_wanted(ranks.key_at(done)) { found.has(done) }
    }

    if is_wanted(ranks.key_at(at)) { found.push(at) }
  }

  found.sort_by_int(at => ranks.value_at(at))
  found.map(at => copy ranks.key_at(at))
}

pub fn Document.has_link(self, link: Link) -> Bool { @link_ranks.has(link) }

// Adds a link, unless it's already there.
pub fn Document.link(edit self, link: Link) fails Refusal {
  claim succeeds
    == (link.from != link.to and @get(link.from) is not none and @get(link.to) is not none)
  claim if succeeds { @has_link(link) } else { identical(self, old self) }
  claim keeps_all_but(old self, self, link)

  _ = @existing(link.from)
  _ = @existing(link.to)
  if link.from == link.to { fail :self_link }
  _ = @link_ranks.get_or_insert(link, @next_rank)
  @next_rank += 1
}

// Removes a link, if it's there.
pub fn Document.unlink(edit self, link: Link) {
  claim not @has_link(link) and keeps_all_but(old self, self, link)

  @link_ranks.retain((other, _) => other != link)
}

spec fn keeps_all_but(before: Document, after: Document, changed: Link) -> Bool {
  identical(after.marks, before.marks) and every link: Link {
    link == changed or after.has_link(link) == before.has_link(link)
  }
}
