// What an edit must never do, whatever the rules. These don't use the model, which shares the
// package's reading of how to trim, merge and step. Each tries every edit on a crowded document.

import random
import spans { Direction, Document, Drag, Mark, OnConflict, Passage, Relation, Side, Span }
import /src/samples { spaced }
import ./random_rules { random_rules }

const labels: List<Text> = ["A", "B", "C"]

// Most labels may nest, since that's what lets spans pile up.
fn crowded_document(seed: u64) -> Document {
  var rng = random.new(seed)
  rules = random_rules(edit rng, labels, [Relation.nested; 5])
  var document = Document.new(spaced("a b c d e f g"), rules)
  words = copy document.words.list
  for _ in 0..rng.below(24) {
    first = rng.below(words.size)
    passage = words[first].joined(words[min(first + rng.below(4), words.size - 1)])
    mark = Mark { label: labels[rng.below(labels.size)], passage }
    _ = document.add(mark) catch :conflict(_) { continue }
  }

  document
}

// These return where an edit would leave its span, or none if it would be refused.
fn marked(document: Document, label: Str, drag: Drag, on_conflict: OnConflict) -> Passage? {
  var trial = copy document
  (trial.mark(label, drag, on_conflict) catch _ { return none }).span.passage
}

fn resized(
  document: Document,
  span: Span,
  side: Side,
  to: Int,
  on_conflict: OnConflict,
) -> Passage? {
  var trial = copy document
  (trial.resize(span.id, side, to, on_conflict) catch _ { return none }).span.passage
}

fn stepped(
  document: Document,
  span: Span,
  side: Side,
  direction: Direction,
  on_conflict: OnConflict,
) -> Passage? {
  var trial = copy document
  (trial.step(span.id, side, direction, on_conflict) catch _ { return none }).span.passage
}

test "the keyboard reaches the nearest place that a drag of the same end could" (seed: u64) {
  document = crowded_document(seed)
  for span in document.spans() {
    for side in Side.all {
      offsets = document.words.list.map(word => word.at(side))
      for on_conflict in [OnConflict.refuse, :merge] {
        places = offsets.map(to => resized(document, span, side, to, on_conflict))
        here = offsets.find(span.passage.at(side)) else panic("a span ends on a word")
        expect stepped(document, span, side, :later, on_conflict)
          == places[here + 1..].filter_map(place => place).first()
        expect stepped(document, span, side, :earlier, on_conflict)
          == places[..here].filter_map(place => place).last()
      }
    }
  }
}

test "merging and trimming keeps some of the drag, and succeeds whenever either would" (seed: u64) {
  document = crowded_document(seed)
  for from in document.words.list {
    for to in document.words.list {
      drag = if from.start <= to.start {
        Drag { from: from.start, to: to.end }
      } else {
        Drag { from: from.end, to: to.start }
      }

      both = marked(document, "A", drag, :merge_and_trim)
      if both is some(passage) { expect passage.overlaps(from.joined(to)) }
      if marked(document, "A", drag, :merge) is some(passage) { expect both == passage }
      if marked(document, "A", drag, :trim) is not none { expect both is not none }
    }
  }
}

test "a span keeps the word at its other end, and all its words if it's dragged outward" (
  seed: u64,
) {
  document = crowded_document(seed)
  for span in document.spans() {
    for side in Side.all {
      for word in document.words.list {
        for on_conflict in OnConflict.all {
          passage = resized(document, span, side, word.at(side), on_conflict) else continue
          fixed = if side == :start { span.passage.end - 1 } else { span.passage.start }
          expect passage.start <= fixed < passage.end
          expect span.passage.contains(word) or passage.contains(span.passage)
        }
      }
    }
  }
}

test "a rename is refused just when its save couldn't be restored, and is never half done" (
  seed: u64,
) {
  document = crowded_document(seed)
  for from in labels {
    for to in labels + ["New"] {
      var wanted = document.save()
      for edit span in wanted.spans {
        if span.label == from { span.label = to }
      }

      var trial = copy document
      trial.rename_label(from, to) catch :conflict(_) {
        expect Document.restore(document.words, document.rules, wanted) fails :bad_span(_, _)
        expect trial.save() == document.save()
        continue
      }

      expect trial.save() == wanted
      expect Document.restore(document.words, document.rules, wanted).save() == wanted
    }
  }
}
