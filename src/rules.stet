// Which labels may share text, and how.

import ./passage { Passage }

// How a span with one label may lie relative to a span with another. Being apart is always allowed,
// and two spans on the same passage count as inside each other.
pub type Relation =
  | apart        // They share no text.
  | inside       // The first may lie within the second.
  | around       // The second may lie within the first.
  | nested       // Either may lie within the other.
  | overlapping  // They may overlap in any way, even partly.

table mirrored(relation: Relation) -> Relation {
  :apart       => :apart
  :inside      => :around
  :around      => :inside
  :nested      => :nested
  :overlapping => :overlapping
}

// The rule for the pairs of labels that have no rule of their own. It can't favor either label.
pub type DefaultRelation = Relation where it is not :inside | :around

// Each pair is stored in both orders.
pub type Rules { default: DefaultRelation, pairs: Map<(Text, Text), Relation> }
  claim every pair, relation in @pairs { @pairs.get((pair.1, pair.0)) == mirrored(relation) }

// Starts with one rule for every two different labels. Spans with the same label stay apart, unless
// `set` says otherwise.
pub fn Rules.new(default: DefaultRelation = :apart) -> Rules {
  claim every first: Text {
    every second: Text {
      result.relation(first, second) == if first == second { :apart } else { default }
    }
  }

  Rules { default, pairs: Map() }
}

// Sets the rule for two labels, in place of any that they had in either order.
pub fn Rules.set(edit self, first: Str, relation: Relation, second: Str) {
  claim @relation(first, second)
    == if first == second and relation is :inside | :around { :nested } else { relation }
  claim every a: Text {
    every b: Text {
      (a == first and b == second)
        or (a == second and b == first)
        or @relation(a, b) == (old self).relation(a, b)
    }
  }

  // A label that may lie inside itself also lies around itself.
  stored: Relation = if first == second and relation is :inside | :around {
    :nested
  } else {
    relation
  }

  @pairs[(first, second)] = stored
  @pairs[(second, first)] = mirrored(stored)
}

pub fn Rules.relation(self, first: Str, second: Str) -> Relation {
  @pairs.get((first, second)) else if first == second { :apart } else { @default }
}

// A label on a passage.
pub data Mark { label: Text, passage: Passage }

// Whether the rule for their labels lets two marks lie as they do.
internal fn Rules.permits(self, a: Mark, b: Mark) -> Bool {
  if not a.passage.overlaps(b.passage) { return true }
  match @relation(a.label, b.label) {
    :apart => false
    :inside => b.passage.contains(a.passage)
    :around => a.passage.contains(b.passage)
    :nested => a.passage.contains(b.passage) or b.passage.contains(a.passage)
    :overlapping => true
  }
}

// Whether two marks can't both be in a document. No rule permits the very same mark twice, since
// it would be counted twice.
pub fn Rules.conflict(self, a: Mark, b: Mark) -> Bool { a == b or not @permits(a, b) }

// The order in which two marks are made doesn't matter.
pub proof fn conflicts_are_mutual(rules: Rules, a: Mark, b: Mark) {
  claim rules.conflict(a, b) == rules.conflict(b, a)
}

// What the rules are for, said of single bytes so that it doesn't depend on Passage's methods.
pub proof fn shared_bytes_need_a_rule(rules: Rules, a: Mark, b: Mark, shared: Int, other: Int) {
  require not rules.conflict(a, b), covers(a, shared), covers(b, shared)

  spec relation = rules.relation(a.label, b.label)
  claim relation != :apart and a != b
  claim if relation == :inside and covers(a, other) { covers(b, other) }
  claim if relation == :around and covers(b, other) { covers(a, other) }
  claim if relation == :nested and covers(a, other) and not covers(b, other) {
    every at: Int { covers(a, at) or not covers(b, at) }
  }
}

// The other half: the rules refuse nothing that they weren't asked to.
pub proof fn only_forbidden_overlaps_conflict(rules: Rules, a: Mark, b: Mark) {
  require a.passage.start < a.passage.end, b.passage.start < b.passage.end
  require rules.conflict(a, b)

  spec relation = rules.relation(a.label, b.label)
  spec shared = max(a.passage.start, b.passage.start)
  claim covers(a, shared) and covers(b, shared)
  claim if a != b and relation is :inside | :nested { sticks_out(a, b) }
  claim if a != b and relation is :around | :nested { sticks_out(b, a) }
  claim a == b or relation != :overlapping
}

spec fn sticks_out(mark: Mark, other: Mark) -> Bool {
  not covers(other, mark.passage.start) or not covers(other, mark.passage.end - 1)
}

spec fn covers(mark: Mark, at: Int) -> Bool { mark.passage.start <= at < mark.passage.end }
