fn mark(label: Str, start: Int, end: Int) -> Mark {
  Mark { label, passage: Passage { start, end } }
}

// Lists the ways in which an "a" may lie relative to a span with this label.
fn allowed_shapes(rules: Rules, label: Str) -> Text {
  shapes = [("touching", 0, 4), ("within", 4, 6), ("same", 4, 8), ("over", 4, 9), ("across", 2, 6)]
  shapes
    .filter(((_, start, end)) => not rules.conflict(mark("a", start, end), mark(label, 4, 8)))
    .map(shape => shape.0)
    .join(" ")
}

table expected_shapes(relation: Relation) -> Str {
  :apart       => "touching"
  :inside      => "touching within same"
  :around      => "touching same over"
  :nested      => "touching within same over"
  :overlapping => "touching within same over across"
}

test "each relation allows its own shapes" {
  relation = each(Relation.all)
  var rules = Rules.new()
  rules.set("a", relation, "b")
  expect allowed_shapes(rules, "b") == expected_shapes(relation)
  expect allowed_shapes(rules, "c") == "touching"
}

test "a later rule replaces an earlier one, in either order" {
  var rules = Rules.new(:overlapping)
  rules.set("a", :inside, "b")
  rules.set("b", :inside, "a")
  expect allowed_shapes(rules, "b") == "touching same over"
}

test "the default is only for different labels" {
  expect allowed_shapes(Rules.new(:overlapping), "b") == "touching within same over across"
  expect allowed_shapes(Rules.new(:overlapping), "a") == "touching"
}

test "a label may nest in itself, but can't be on one passage twice" {
  var rules = Rules.new()
  rules.set("a", each(Relation.inside, :around, :nested), "a")
  expect allowed_shapes(rules, "a") == "touching within over"
}
