// A slow, plain version of a document's edits, written from README.md. It counts in words, tries
// every passage and compares every span, and calls nothing of the package's.

import spans { Link, Refusal, Relation, Side, SpanId }

pub const word_count = 9

// It covers the words from `first` to `last`.
pub data Item { id: Int, label: Int, first: Int, last: Int }

// What became of an item that was accepted.
pub data Placed { item: Item, was_trimmed: Bool, merged: List<Int>, dropped_links: List<Link> }

pub data Model {
  relations: Map<(Int, Int), Relation>,  // Keyed by the lower label, and then the higher.
  items: List<Item> = [],
  links: List<Link> = [],
  next_id: Int = 1,
}

fn Item.words(self) -> Set<Int> { Set.of(List.filled_by(@last - @first + 1, n => @first + n)) }

pub fn Model.in_reading_order(self) -> List<Item> {
  @items.sorted_by(item => (item.first, -item.last, item.id))
}

pub fn Model.get(self, id: SpanId) -> Item fails Refusal {
  @items.first_where(item => item.id == Int(id)) else fail :no_such_span(id)
}

fn Model.permits(self, a: Item, b: Item) -> Bool {
  if a.label > b.label { return @permits(b, a) }
  if not a.words().has_any(b.words()) { return true }

  a_in_b = b.words().has_all(a.words())
  b_in_a = a.words().has_all(b.words())
  match @relations[(a.label, b.label)] {
    :apart => false
    :inside if a.label != b.label => a_in_b
    :around if a.label != b.label => b_in_a
    :inside | :around | :nested => a_in_b or b_in_a
    :overlapping => true
  }
}

fn Model.conflicts(self, a: Item, b: Item) -> Bool {
  a.id != b.id and (not @permits(a, b) or (a.label, a.first, a.last) == (b.label, b.first, b.last))
}

// Returns the item after it has absorbed all that it can, and the ids of those.
fn Model.merged(self, item: Item, already: [Int]) -> (Item, List<Int>) {
  var grown = item, absorbed = copy already
  loop {
    more = @items.filter(other => {
      other.label == item.label and not absorbed.has(other.id) and @conflicts(grown, other)
    })

    if more.is_empty() { return (grown, absorbed) }
    for other in more {
      grown = Item {
        ..grown,
        first: min(grown.first, other.first),
        last: max(grown.last, other.last),
      }

      absorbed.push(other.id)
    }
  }
}

fn Model.trimmed(self, item: Item, anchor: Side, merges: Bool) -> Item? {
  var parts = List<Item>()
  for first in item.first..=item.last {
    for last in first..=item.last { parts.push(Item { ..item, first, last }) }
  }

  gap = parts.map(part => if anchor == :start {
    part.first - item.first
  } else {
    item.last - part.last
  })

  is_resize = item.id != @next_id
  var ranked = List<((Int, Int), Item)>()
  for at, part in parts {
    fits = @items.all(other => {
      other.id == item.id or (merges and other.label == item.label) or @permits(part, other)
    })

    if fits and not (is_resize and gap[at] > 0) {
      ranked.push(((gap[at], part.first - part.last), part))
    }
  }

  ranked.min_by(entry => entry.0)?.1
}

// Adds an item whose id is `next_id`, or else changes the one with its id.
pub fn Model.place(edit self, wanted: Item, anchor: Side, merges: Bool, trims: Bool) -> Placed
    fails Refusal {
  var item = wanted, absorbed = List<Int>()
  if merges { (item, absorbed) = @merged(item, []) }
  if trims and @trimmed(item, anchor, merges) is some(part) {
    item = part
    covered = @items.filter(other => absorbed.has(other.id) and item.words().has_all(other.words()))
    if merges {
      (item, absorbed) = @merged(item, covered.map(other => other.id))
    }
  }

  in_the_way =
    @in_reading_order().filter(other => not absorbed.has(other.id) and @conflicts(item, other))
  if not in_the_way.is_empty() { fail :conflict(in_the_way.map(other => SpanId(other.id))) }

  if item.id == @next_id {
    if absorbed.min() is some(oldest) { item.id = oldest } else { @next_id += 1 }
  }

  @items.retain(other => other.id != item.id and not absorbed.has(other.id))
  @items.push(item)
  Placed {
    item,
    was_trimmed: not item.words().has_all(wanted.words()),
    merged: absorbed.filter(id => id != item.id).sorted(),
    dropped_links: @move_links(absorbed, SpanId(item.id)),
  }
}

// Returns the links that would have joined the survivor to itself.
fn Model.move_links(edit self, absorbed: [Int], survivor: SpanId) -> List<Link> {
  var dropped = List<Link>()
  for link in replace(edit @links, []) {
    from = if absorbed.has(Int(link.from)) { survivor } else { link.from }
    to = if absorbed.has(Int(link.to)) { survivor } else { link.to }
    if from == to {
      dropped.push(link)
    } else {
      @links.push_unique(Link { from, kind: link.kind, to })
    }
  }

  dropped
}

// Drags one end to a word.
pub fn Model.resize(
  edit self,
  id: SpanId,
  side: Side,
  to: Int,
  may_merge: Bool,
  trims: Bool,
) -> Placed fails Refusal {
  item = @get(id)
  moved = if side == :start { Item { ..item, first: to } } else { Item { ..item, last: to } }
  if moved.first > moved.last { fail :no_words }

  anchor: Side = if side == :start { :end } else { :start }
  @place(moved, anchor, may_merge and not item.words().has(to), trims)
}

pub fn Model.step(edit self, id: SpanId, side: Side, by: Int, may_merge: Bool) -> Placed
    fails Refusal {
  grows = (side == :end) == (by > 0)
  merges = may_merge and grows
  var moved = @get(id), stops = List<Item>()
  loop {
    if side == :start { moved.first += by } else { moved.last += by }
    if not 0 <= moved.first <= moved.last < word_count { break }
    stops.push(moved)
  }

  one_word = stops.first() else fail if grows { Refusal.edge_of_text } else { Refusal.no_words }
  @place(one_word, side, merges, false) catch refusal {
    further = stops.first_where(stop => {
      // The other end is wherever a merge would take it.
      grown = if merges { @merged(stop, []).0 } else { stop }
      there = if side == :start {
        Item { ..grown, first: stop.first }
      } else {
        Item { ..grown, last: stop.last }
      }

      @items.all(other => (merges and other.label == stop.label) or not @conflicts(there, other))
    })

    @place(further else fail refusal, side, merges, false)
  }
}

// Cuts two words out of the text, and adds two at its end. Returns the links that are dropped.
pub fn Model.cut_two_words(edit self, first_cut: Int) -> List<Link> {
  links = copy @links
  for item in replace(edit @items, []) {
    kept = item.words().keys().filter(word => word < first_cut or word >= first_cut + 2)
    moved = kept.map(word => if word < first_cut { word } else { word - 2 })
    if moved.min() is some(first) and moved.max() is some(last) {
      @items.push(Item { ..item, first, last })
    } else {
      @links.retain(link => Int(link.from) != item.id and Int(link.to) != item.id)
    }
  }

  links.filter(link => not @links.has(link))
}

pub fn Model.has_conflict(self) -> Bool { @items.any(a => @items.any(b => @conflicts(a, b))) }

pub fn Model.rename_label(edit self, from: Int, to: Int) -> List<Item> fails Refusal {
  var after = copy self
  for edit item in after.items {
    if item.label == from { item.label = to }
  }

  in_conflict = after.in_reading_order().filter(a => after.items.any(b => after.conflicts(a, b)))
  if not in_conflict.is_empty() { fail :conflict(in_conflict.map(item => SpanId(item.id))) }

  changed = after.in_reading_order().filter(item => not @items.has(item))
  self = after
  changed
}

pub fn Model.link(edit self, link: Link) fails Refusal {
  if @get(link.from) == @get(link.to) { fail :self_link }
  @links.push_unique(link)
}

pub fn Model.links_of(self, id: SpanId) -> List<Link> {
  @links.filter(link => link.from == id or link.to == id)
}

pub fn Model.remove(edit self, id: SpanId) -> List<Link> fails Refusal {
  removed = @get(id)
  dropped = @links_of(id)
  @items.retain(item => item != removed)
  @links.retain(link => not dropped.has(link))
  dropped
}
