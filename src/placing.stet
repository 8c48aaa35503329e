// Placing a mark that may conflict with the spans that are already there.

part of document

// What to do with a mark that breaks the rules. If that doesn't make it fit, it's refused.
pub table OnConflict | merges: Bool | trims: Bool {
  refuse             | false        | false
  trim               | false        | true
  merge              | true         | false
  merge_and_trim     | true         | true
}

// What became of a mark that was accepted.
pub data Outcome {
  span: Span,
  was_trimmed: Bool,
  merged: List<SpanId> = [],       // The spans that are gone, and are now part of `span`.
  dropped_links: List<Link> = [],  // The links between spans that are now one.
}

// A mark that someone asked for. Its anchor is the end that they began from.
type Request {
  mark: Mark,
  anchor: Side,
  merges: Bool,
  trims: Bool,
  resized: SpanId? = none,  // The span that the mark would replace.
}

// Labels the words that a drag touches. If it merges with spans, it takes the oldest one's id.
pub fn Document.mark(
  edit self,
  label: Str,
  drag: Drag,
  on_conflict: OnConflict = :refuse,
) -> Outcome fails Refusal {
  claim if fails { identical(self, old self) }
  claim if succeeds {
    result.span.label == label and loses_nothing(old self, self, result)
  }

  claim if succeeds and (old self).get(result.span.id) is some(before) {
    on_conflict.merges and before.label == label and result.span.passage.contains(before.passage)
  }

  claim if succeeds {
    @words.snap(drag) is some(dragged)
      and changes_only_as_allowed(dragged, on_conflict, result)
      and (old self).labels_nothing_beyond(dragged, result.span.mark())
  }

  claim if (old self).words.snap(drag) is some(dragged)
      and (old self).has_room_for(Mark { label, passage: dragged }) {
    succeeds and result.span.passage == dragged and result.merged.is_empty()
  }

  passage = @words.snap(drag) else fail :no_words
  anchor: Side = if drag.from <= drag.to { :start } else { :end }
  mark = Mark { label, passage }
  plan = @plan(Request { mark, anchor, merges: on_conflict.merges, trims: on_conflict.trims })
  oldest = plan.absorbed.keys().min() else return Outcome {
    span: @add(plan.mark),
    was_trimmed: not plan.mark.passage.contains(passage),
  }

  @carry_out(plan, oldest, passage)
}

// Merges and trims a request as far as it allows. The plan may still have conflicts.
fn Document.plan(self, request: Request) -> Plan {
  proved require @words.is_whole_words(request.mark.passage)

  claim @is_sound(result) and result.mark.label == request.mark.label
  claim request.merges or result.absorbed.is_empty()
  claim if @fits(request.mark, request.resized) {
    result.mark == request.mark and result.absorbed.is_empty()
  }

  claim request.merges or request.mark.passage.contains(result.mark.passage)
  claim @labels_nothing_beyond(request.mark.passage, result.mark)
  claim request.trims or result.mark.passage.contains(request.mark.passage)
  claim if request.resized is not none and not request.merges {
    result.mark.passage.at(request.anchor) == request.mark.passage.at(request.anchor)
  }

  claim if request.resized is not none {
    reaches(result.mark.passage, request.mark.passage, request.anchor)
  }

  // Merging comes first, since it may cure a conflict that a trim would otherwise cut away.
  plan = @merged(request, request.mark.passage)
  if not request.trims { return plan }
  trimmed = @trimmed(Request { ..request, mark: plan.mark }) else return plan
  @merged(request, trimmed, plan.absorbed.keys())
}

// Gives a plan's mark to an existing span, which takes over from the others that the plan absorbs.
fn Document.carry_out(edit self, plan: Plan, id: SpanId, wanted: Passage) -> Outcome fails Refusal {
  proved require @is_sound(plan) and @marks.by_id.has(id)

  claim succeeds == every other_id, other in (old self).marks.by_id {
    other_id == id or plan.absorbed.has(other_id) or not @rules.conflict(plan.mark, other)
  }

  claim if fails { identical(self, old self) }
  claim if succeeds {
    result.span == Span { id, label: plan.mark.label, passage: plan.mark.passage }
      and result.was_trimmed != plan.mark.passage.contains(wanted)
      and loses_nothing(old self, self, result)
  }

  claim if succeeds {
    every other in result.merged { plan.absorbed.has(other) }
  }

  var replaced = copy plan.absorbed
  replaced.add(id)
  @refuse_conflicts(plan.mark, replaced)

  merged = plan.absorbed.keys().filter(other => other != id)
  var dropped_links = List<Link>()
  if not merged.is_empty() { dropped_links = @all_links.redirect(Set.of(merged), id) }

  prove every other: SpanId { replaced.has(other) == (other == id or merged.has(other)) }
  @marks.remove_all(merged)
  prove every other_id, other in @marks.by_id {
    other_id == id or not (@rules.conflict(plan.mark, other) or @rules.conflict(other, plan.mark))
  } by {
    conflicts_are_mutual(@rules, plan.mark, other)
  }

  @marks.put(id, plan.mark)
  Outcome {
    span: @span(id),
    was_trimmed: not plan.mark.passage.contains(wanted),
    merged,
    dropped_links,
  }
}

// A span has more than was wanted only by a merge, and less only by a trim, which it reports.
spec fn changes_only_as_allowed(
  wanted: Passage,
  on_conflict: OnConflict,
  outcome: Outcome,
) -> Bool {
  passage = outcome.span.passage
  (on_conflict is :merge | :merge_and_trim
      or (wanted.contains(passage) and outcome.merged.is_empty()))
    and (on_conflict is :trim | :merge_and_trim or passage.contains(wanted))
    and outcome.was_trimmed != passage.contains(wanted)
}

// The outcome's span is in the document. Each span that it reports as merged had the same label,
// and lies within it. The other spans are as they were, and each link has followed its spans.
spec fn loses_nothing(before: Document, after: Document, outcome: Outcome) -> Bool {
  span = outcome.span
  after.get(span.id) == span
    and (every id in outcome.merged {
      after.get(id) is none
        and before.get(id) is some(gone)
        and gone.label == span.label
        and span.passage.contains(gone.passage)
    })
    and (every id: SpanId {
      id == span.id or outcome.merged.has(id) or after.get(id) == before.get(id)
    })
    and links_follow(before, after, outcome)
}

// Each link has moved with its spans, or is reported as dropped because they're now one. No other
// link is there, and no other is reported.
spec fn links_follow(before: Document, after: Document, outcome: Outcome) -> Bool {
  (every link, _ in before.all_links.ranks {
    moved = outcome.relinked(link)
    if moved.from == moved.to { outcome.dropped_links.has(link) } else { after.has_link(moved) }
  })
    and (every link, _ in after.all_links.ranks {
      any original, _ in before.all_links.ranks { link == outcome.relinked(original) }
    })
    and every link in outcome.dropped_links {
      before.has_link(link) and outcome.relinked(link).from == outcome.relinked(link).to
    }
}

// What a link becomes, once the merged spans are part of the outcome's span.
spec fn Outcome.relinked(self, link: Link) -> Link {
  from = if @merged.has(link.from) { @span.id } else { link.from }
  to = if @merged.has(link.to) { @span.id } else { link.to }
  Link { from, kind: link.kind, to }
}
