// A slow, plain version of a document's edits, written from README.md. It counts in words, tries
// every passage and compares every span, and calls nothing of the package's.

import spans { Relation, Side }

pub const word_count = 9

// It covers the words from `first` to `last`.
pub data Item { id: Int, label: Int, first: Int, last: Int }

pub data Model {
  relations: Map<(Int, Int), Relation>,  // Keyed by the lower label, and then the higher.
  items: List<Item> = [],
  links: Set<(Int, Int)> = Set(),
  next_id: Int = 1,
}

fn Item.words(self) -> Set<Int> { Set.of(List.filled_by(@last - @first + 1, n => @first + n)) }

fn Model.permits(self, a: Item, b: Item) -> Bool {
  if a.label > b.label { return @permits(b, a) }
  if not a.words().has_any(b.words()) { return true }

  a_in_b = b.words().has_all(a.words())
  b_in_a = a.words().has_all(b.words())
  match @relations[(a.label, b.label)] {
    :apart => false
    :inside if a.label != b.label => a_in_b
    :around if a.label != b.label => b_in_a
    :inside | :around | :nested => a_in_b or b_in_a
    :overlapping => true
  }
}

fn Model.conflicts(self, a: Item, b: Item) -> Bool {
  a.id != b.id and (not @permits(a, b) or (a.label, a.first, a.last) == (b.label, b.first, b.last))
}

// Returns the item after it has absorbed all that it can, and the ids of those.
fn Model.merged(self, item: Item, already: [Int]) -> (Item, List<Int>) {
  var grown = item, absorbed = copy already
  loop {
    more = @items.filter(other => {
      other.label == item.label and not absorbed.has(other.id) and @conflicts(grown, other)
    })

    if more.is_empty() { return (grown, absorbed) }
    for other in more {
      grown = Item {
        ..grown,
        first: min(grown.first, other.first),
        last: max(grown.last, other.last),
      }

      absorbed.push(other.id)
    }
  }
}

fn Model.trimmed(self, item: Item, anchor: Side, merges: Bool) -> Item? {
  var parts = List<Item>()
  for first in item.first..=item.last {
    for last in first..=item.last { parts.push(Item { ..item, first, last }) }
  }

  gap = parts.map(part => if anchor == :start {
    part.first - item.first
  } else {
    item.last - part.last
  })

  is_resize = item.id != @next_id
  var ranked = List<((Int, Int), Item)>()
  for at, part in parts {
    fits = @items.all(other => {
      other.id == item.id or (merges and other.label == item.label) or @permits(part, other)
    })

    if fits and not (is_resize and gap[at] > 0) {
      ranked.push(((gap[at], part.first - part.last), part))
    }
  }

  ranked.min_by(entry => entry.0)?.1
}

// Adds an item whose id is `next_id`, or else changes the one with its id. Returns false to refuse.
pub fn Model.place(edit self, wanted: Item, anchor: Side, merges: Bool, trims: Bool) -> Bool {
  var item = wanted, absorbed = List<Int>()
  if merges { (item, absorbed) = @merged(item, []) }
  if trims {
    item = @trimmed(item, anchor, merges) else return false
    covered = @items.filter(other => absorbed.has(other.id) and item.words().has_all(other.words()))
    if merges {
      (item, absorbed) = @merged(item, covered.map(other => other.id))
    }
  }

  if @items.any(other => not absorbed.has(other.id) and @conflicts(item, other)) { return false }

  if item.id == @next_id {
    if absorbed.min() is some(oldest) { item.id = oldest } else { @next_id += 1 }
  }

  @items.retain(other => other.id != item.id and not absorbed.has(other.id))
  @items.push(item)
  moved = @links.map(((from, to)) => {
    (if absorbed.has(from) { item.id } else { from }, if absorbed.has(to) { item.id } else { to })
  })

  @links = Set.of(moved.filter(link => link.0 != link.1))
  true
}

pub fn Model.step(edit self, item: Item, side: Side, by: Int, may_merge: Bool) -> Bool {
  merges = may_merge and (side == :end) == (by > 0)
  var moved = item
  loop {
    is_first_word = moved == item
    if side == :start { moved.first += by } else { moved.last += by }
    if not 0 <= moved.first <= moved.last < word_count { return false }
    if is_first_word and @place(moved, side, merges, false) { return true }
    if @items.all(other => (merges and other.label == item.label) or not @conflicts(moved, other)) {
      return @place(moved, side, merges, false)
    }
  }
}

pub fn Model.remove(edit self, id: Int) {
  @items.retain(item => item.id != id)
  @links.retain(link => link.0 != id and link.1 != id)
}
