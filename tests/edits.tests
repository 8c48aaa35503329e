// Runs random edits under random rules, on a document and on the model.

import random
import spans { Document, Drag, Link, OnConflict, Passage, Relation, Rules, Side, SpanId, Words }
import ./model { Item, Model, word_count }

const label_count = 3

// The words are long enough to cross the index's blocks, and every other one touches the next.
fn word(index: Int) -> Passage {
  Passage { start: index * 50 + 2, end: index * 50 + 40 + index % 2 * 12 }
}

// The model doesn't take the package's word for what each choice means.
fn may_merge(on_conflict: OnConflict) -> Bool { on_conflict is :merge | :merge_and_trim }

fn may_trim(on_conflict: OnConflict) -> Bool { on_conflict is :trim | :merge_and_trim }

fn start(edit rng: random.Rng) -> (Document, Model) {
  var rules = Rules.new(), model = Model { relations: Map() }
  for low in 0..label_count {
    for high in low..label_count {
      relation = Relation.all[rng.below(Relation.all.size)]
      rules.set("{low}", relation, "{high}")
      model.relations[(low, high)] = relation
    }
  }

  words = Words.new("x".repeat(500), List.filled_by(word_count, word))
  (Document.new(words, rules), model)
}

fn mark_both(edit rng: random.Rng, edit document: Document, edit model: Model) {
  on_conflict = OnConflict.all[rng.below(4)]
  label = rng.below(label_count)
  first = rng.below(word_count)
  last = min(first + rng.below(1 + rng.below(word_count)), word_count - 1)
  (low, high) = (word(first).start + rng.below(10), word(last).end - rng.below(10))
  anchor = Side.all[rng.below(2)]
  drag = if anchor == :start { Drag { from: low, to: high } } else { Drag { from: high, to: low } }

  item = Item { id: model.next_id, label, first, last }
  expect model.place(item, anchor, may_merge(on_conflict), may_trim(on_conflict))
    == accepts(() => { _ = document.mark("{label}", drag, on_conflict) })
}

fn change_both(edit rng: random.Rng, edit document: Document, edit model: Model, item: Item) {
  id = SpanId(item.id)
  on_conflict = OnConflict.all[rng.below(4)]
  side = Side.all[rng.below(2)]
  match rng.below(10) {
    0..=2 => {
      to = rng.below(word_count)
      moved = if side == :start { Item { ..item, first: to } } else { Item { ..item, last: to } }
      merges = may_merge(on_conflict) and not item.first <= to <= item.last
      anchor: Side = if side == :start { :end } else { :start }
      expect (moved.first <= moved.last
          and model.place(moved, anchor, merges, may_trim(on_conflict)))
        == accepts(() => {
          _ = document.resize(id, side, word(to).start + 5, on_conflict)
        })
    }
    3..=5 => {
      is_later = rng.below(2) == 0
      expect model.step(item, side, if is_later { 1 } else { -1 }, may_merge(on_conflict))
        == accepts(() => {
          _ = document.step(id, side, if is_later { :later } else { :earlier }, on_conflict)
        })
    }
    6 => {
      label = rng.below(label_count)
      expect model.place(Item { ..item, label }, side, false, false)
        == accepts(() => document.relabel(id, "{label}"))
    }
    7 | 8 => {
      to = model.items[rng.below(model.items.size)].id
      if to != item.id { model.links.add((item.id, to)) }
      expect (to != item.id)
        == accepts(() => document.link(Link { from: id, kind: "", to: SpanId(to) }))
    }
    else => {
      model.remove(item.id)
      document.remove(id)
    }
  }
}

fn accepts(change: fn() fails spans.Refusal) -> Bool {
  change() catch _ { return false }
  true
}

fn expect_same(document: Document, model: Model) {
  in_order = model.items.sorted_by(item => (item.first, -item.last, item.id))
  expect document.spans().map(span => (Int(span.id), copy span.label, span.passage))
    == in_order.map(item => {
      (item.id, "{item.label}", Passage { start: word(item.first).start, end: word(item.last).end })
    })

  expect Set.of(document.links().map(link => (Int(link.from), Int(link.to)))) == model.links
}

test "a document agrees with the model after every edit" (seed: u64) {
  var rng = random.new(seed)
  var (document, model) = start(edit rng)
  for _ in 0..60 {
    if model.items.is_empty() or rng.below(3) == 0 {
      mark_both(edit rng, edit document, edit model)
    } else {
      item = model.items[rng.below(model.items.size)]
      change_both(edit rng, edit document, edit model, item)
    }

    expect_same(document, model)
  }
}
