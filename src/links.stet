// A document's links, and the order that they're listed in. `Link` itself is declared in
// linking.stet, since moving a saved type to another module would make its users accept it again.

import ./document { Link }
import ./marks { SpanId }

// Each link gets a higher rank than those made before it, and they're always listed by rank. The
// map's own order means nothing, so a link can be moved to another span and keep its place.
internal type Links { pub readonly ranks: Map<Link, Int> = Map(), next_rank: Int = 0 }

internal fn Links.new() -> Links { Links {} }

internal fn Links.has(self, link: Link) -> Bool { @ranks.has(link) }

// Returns the links that pass a test, in the order they were made.
internal fn Links.matching(self, is_wanted: pure fn(Link) -> Bool) -> List<Link> {
  claim every link in result { @ranks.has(link) and is_wanted(link) }
  claim every link, _ in @ranks { result.has(link) or not is_wanted(link) }

  var found = List<Int>()
  for at in 0..@ranks.size {
    invariant every done in 0..at {
      if is_wanted(@ranks.key_at(done)) { found.has(done) }
    }

    if is_wanted(@ranks.key_at(at)) { found.push(at) }
  }

  found.sort_by_int(at => @ranks.value_at(at))
  found.map(at => copy @ranks.key_at(at))
}

// Returns the links that start or end at any of several spans.
fn Links.touching_any(self, spans: Set<SpanId>) -> List<Link> {
  claim every link in result {
    @ranks.has(link) and (spans.has(link.from) or spans.has(link.to))
  }

  claim every link, _ in @ranks {
    result.has(link) or not (spans.has(link.from) or spans.has(link.to))
  }

  // Comparing ids is much quicker than a lookup, and usually rules out almost every link.
  ids = spans.keys()
  low = ids.min() else return []
  high = ids.max() else return []
  @matching(link => {
    (low <= link.from <= high and spans.has(link.from))
      or (low <= link.to <= high and spans.has(link.to))
  })
}

// Puts a link last, unless it's already there.
internal fn Links.add(edit self, link: Link) {
  _ = @ranks.get_or_insert(link, @next_rank)
  @next_rank += 1
}

internal fn Links.remove(edit self, link: Link) { @ranks.retain((other, _) => other != link) }

// Removes the links that pass a test, and returns them in the order they were made.
internal fn Links.remove_matching(edit self, is_dropped: pure fn(Link) -> Bool) -> List<Link> {
  claim every link: Link {
    @has(link) == ((old self).has(link) and not is_dropped(link))
  }

  claim every link: Link {
    result.has(link) == ((old self).has(link) and is_dropped(link))
  }

  dropped = @matching(is_dropped)
  @ranks.retain((link, _) => not is_dropped(link))
  dropped
}

// Moves the links of several spans to another, and returns those that would join it to itself.
// Links that become the same are kept once, in the earlier one's place.
internal fn Links.redirect(edit self, spans: Set<SpanId>, survivor: SpanId) -> List<Link> {
  proved require not spans.has(survivor) and every link, _ in @ranks { link.from != link.to }

  claim every link, _ in old @ranks {
    moved = redirected(link, spans, survivor)
    if moved.from == moved.to { result.has(link) } else { @ranks.has(moved) }
  }

  claim every link in result {
    moved = redirected(link, spans, survivor)
    (old @ranks).has(link) and moved.from == moved.to
  }

  claim every link, _ in @ranks {
    link.from != link.to
      and any before, _ in old @ranks { link == redirected(before, spans, survivor) }
  }

  var dropped = List<Link>()
  moving = @touching_any(spans)
  places = moving.map(link => @ranks[link])
  for at, link in moving {
    invariant every done in moving[..at] {
      moved = redirected(done, spans, survivor)
      if moved.from == moved.to { dropped.has(done) } else { @ranks.has(moved) }
    }

    invariant every other, _ in old @ranks { moving.has(other) or @ranks.has(other) }
    invariant every other, _ in @ranks {
      moving[at..].has(other)
        or (other.from != other.to
          and any before, _ in old @ranks { other == redirected(before, spans, survivor) })
    }

    @ranks.swap_remove(link)
    moved = redirected(link, spans, survivor)
    if moved.from == moved.to {
      dropped.push(link)
    } else {
      edit kept = @ranks.get_or_insert(moved, places[at])
      kept = min(kept, places[at])
    }
  }

  dropped
}

fn redirected(link: Link, spans: Set<SpanId>, survivor: SpanId) -> Link {
  Link {
    from: if spans.has(link.from) { survivor } else { link.from },
    kind: link.kind,
    to: if spans.has(link.to) { survivor } else { link.to },
  }
}
