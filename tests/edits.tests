// Runs random edits under random rules, on a document and on the model.

import random
import spans {
  Correction, Document, Drag, Link, OnConflict, Outcome, Passage, Refusal, Relation, Rules, Side,
  Span, SpanId, Words,
}
import ./model { Item, Model, Placed, word_count }
import ./random_rules { random_relations, rules_from }

const label_count = 3

// The words are long enough to cross the index's blocks, and every other one touches the next.
fn word(index: Int) -> Passage {
  Passage { start: index * 50 + 2, end: index * 50 + 40 + index % 2 * 12 }
}

// The model doesn't take the package's word for what each choice means.
fn may_merge(on_conflict: OnConflict) -> Bool { on_conflict is :merge | :merge_and_trim }

fn may_trim(on_conflict: OnConflict) -> Bool { on_conflict is :trim | :merge_and_trim }

fn start(edit rng: random.Rng) -> (Document, Model) {
  relations = random_relations(edit rng, label_count)
  rules = rules_from(List.filled_by(label_count, label => "{label}"), relations)
  words = Words.new("x".repeat(500), List.filled_by(word_count, word))
  (Document.new(words, rules), Model { relations })
}

fn mark_both(edit rng: random.Rng, edit document: Document, edit model: Model) {
  on_conflict = OnConflict.all[rng.below(4)]
  label = rng.below(label_count)
  first = rng.below(word_count)
  last = min(first + rng.below(1 + rng.below(word_count)), word_count - 1)
  (low, high) = (word(first).start + rng.below(10), word(last).end - rng.below(10))
  anchor = Side.all[rng.below(2)]
  drag = if anchor == :start { Drag { from: low, to: high } } else { Drag { from: high, to: low } }

  item = Item { id: model.next_id, label, first, last }
  expect_same_outcome(
    answer(() => document.mark("{label}", drag, on_conflict)),
    answer(() => model.place(item, anchor, may_merge(on_conflict), may_trim(on_conflict))),
  )
}

// It's usually the id of a span, but may be one that's gone or hasn't been used yet.
fn some_id(edit rng: random.Rng, model: Model) -> SpanId {
  if rng.below(10) > 0 and rng.choice(model.items) is some(item) { return SpanId(item.id) }
  SpanId(rng.below(model.next_id + 1))
}

fn change_both(edit rng: random.Rng, edit document: Document, edit model: Model) {
  id = some_id(edit rng, model)
  on_conflict = OnConflict.all[rng.below(4)]
  side = Side.all[rng.below(2)]
  match rng.below(8) {
    0..=2 => {
      to = rng.below(word_count)
      expect_same_outcome(
        answer(() => document.resize(id, side, word(to).start + 5, on_conflict)),
        answer(() => model.resize(id, side, to, may_merge(on_conflict), may_trim(on_conflict))),
      )
    }
    3..=5 => {
      is_later = rng.below(2) == 0
      expect_same_outcome(
        answer(
          () => document.step(id, side, if is_later { :later } else { :earlier }, on_conflict)
        ),
        answer(() => model.step(id, side, if is_later { 1 } else { -1 }, may_merge(on_conflict))),
      )
    }
    6 => {
      label = rng.below(label_count)
      expect refusal_of(() => document.relabel(id, "{label}")) == refusal_of(() => {
        _ = model.place(Item { ..model.get(id), label }, side, false, false)
      })
    }
    else => expect answer(() => document.remove(id)) == answer(() => model.remove(id))
  }
}

fn link_both(edit rng: random.Rng, edit document: Document, edit model: Model) {
  link = Link {
    from: some_id(edit rng, model),
    kind: "{rng.below(3)}",
    to: some_id(edit rng, model),
  }

  if rng.below(5) > 0 {
    expect refusal_of(() => document.link(link)) == refusal_of(() => model.link(link))
    return
  }

  unwanted = copy rng.choice(model.links + [link]) else panic("there's a choice")
  document.unlink(unwanted)
  model.links.retain(other => other != unwanted)
}

// The words are in the same places afterward, since every other one is alike.
fn correct_both(edit rng: random.Rng, edit document: Document, edit model: Model) {
  first_cut = rng.below(word_count - 1)
  cut = Passage { start: word(first_cut).start, end: word(first_cut + 2).start }
  corrections = [
    Correction { passage: cut, replacement: "" },
    Correction { passage: Passage { start: 500, end: 500 }, replacement: "x".repeat(100) },
  ]

  var corrected = copy model
  dropped_links = corrected.cut_two_words(first_cut)
  if corrected.has_conflict() {
    expect document.correct(corrections, document.words, :remove) fails :conflict(_)
  } else {
    expect document.correct(corrections, document.words, :remove).dropped_links == dropped_links
    model = corrected
  }
}

fn rename_both(edit rng: random.Rng, edit document: Document, edit model: Model) {
  from = rng.below(label_count)
  to = rng.below(label_count)
  expect answer(() => document.rename_label("{from}", "{to}"))
    == answer(() => model.rename_label(from, to).map(span_of))
}

type Answer<T> = accepted(T) | refused(Refusal)

fn answer<T>(change: fn() -> T fails Refusal) -> Answer<T> {
  :accepted(change() catch refusal { return :refused(refusal) })
}

fn refusal_of(change: fn() fails Refusal) -> Refusal? {
  change() catch refusal { return refusal }
  none
}

fn span_of(item: Item) -> Span {
  passage = Passage { start: word(item.first).start, end: word(item.last).end }
  Span { id: SpanId(item.id), label: "{item.label}", passage }
}

// The merged spans may be reported in any order.
fn expect_same_outcome(actual: Answer<Outcome>, expected: Answer<Placed>) {
  match expected {
    :refused(refusal) => expect actual == :refused(refusal)
    :accepted(placed) => {
      :accepted(outcome) = actual else panic("the model accepts an edit that was refused")
      expect Outcome { ..outcome, merged: outcome.merged.sorted() } == Outcome {
        span: span_of(placed.item),
        was_trimmed: placed.was_trimmed,
        merged: placed.merged.map(id => SpanId(id)),
        dropped_links: placed.dropped_links,
      }
    }
  }
}

fn expect_same(document: Document, model: Model) {
  expect document.spans() == model.in_reading_order().map(span_of)
  expect document.links() == model.links
  for span in document.spans() { expect document.links_of(span.id) == model.links_of(span.id) }
}

test "a document agrees with the model after every edit" (seed: u64) {
  var rng = random.new(seed)
  var (document, model) = start(edit rng)
  for _ in 0..110 {
    match rng.below(22) {
      0..=4 => mark_both(edit rng, edit document, edit model)
      5..=12 => change_both(edit rng, edit document, edit model)
      13..=18 => link_both(edit rng, edit document, edit model)
      19 => correct_both(edit rng, edit document, edit model)
      20 => rename_both(edit rng, edit document, edit model)
      else => document = Document.restore(document.words, document.rules, document.save())
    }

    expect_same(document, model)
  }
}

// The edits above seldom make two links the same, with a third between them in the order.
test "links keep the model's order as many linked spans merge" (seed: u64) {
  var rng = random.new(seed)
  words = Words.new("x".repeat(500), List.filled_by(word_count, word))
  var document = Document.new(words, Rules.new())
  var model = Model { relations: Map.of_pairs([((0, 0), Relation.apart)]) }

  // Each word gets a span, and then the marks grow.
  for turn in 0..word_count + 6 {
    first = if turn < word_count { turn } else { rng.below(word_count - 2) }
    last = if turn < word_count { turn } else { first + 1 + rng.below(2) }
    drag = Drag { from: word(first).start, to: word(last).end }
    item = Item { id: model.next_id, label: 0, first, last }
    expect_same_outcome(
      answer(() => document.mark("0", drag, :merge)),
      answer(() => model.place(item, :start, true, false)),
    )

    for _ in 0..8 { link_both(edit rng, edit document, edit model) }
    expect_same(document, model)
  }
}
