// Random rules, for the tests that make random documents.

import random
import spans { Relation, Rules }

// Draws a relation for each two labels, and for each label with itself. A relation that's listed in
// `favored` gets one more chance each time that it's listed.
pub fn random_rules(edit rng: random.Rng, labels: [Text], favored: [Relation] = []) -> Rules {
  rules_from(labels, random_relations(edit rng, labels.size, favored))
}

// They're keyed by the lower label's position, and then the higher's.
pub fn random_relations(
  edit rng: random.Rng,
  label_count: Int,
  favored: [Relation] = [],
) -> Map<(Int, Int), Relation> {
  choices = Relation.all + favored
  var relations = Map<(Int, Int), Relation>()
  for low in 0..label_count {
    for high in low..label_count { relations[(low, high)] = choices[rng.below(choices.size)] }
  }

  relations
}

pub fn rules_from(labels: [Text], relations: Map<(Int, Int), Relation>) -> Rules {
  var rules = Rules.new()
  for (low, high), relation in relations { rules.set(labels[low], relation, labels[high]) }
  rules
}
