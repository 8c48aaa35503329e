// Placing a mark that may conflict with the spans that are already there.

part of document

// What to do with a mark that breaks the rules. If that doesn't make it fit, it's refused.
pub table OnConflict | trims: Bool {
  refuse             | false
  trim               | true
}

// What became of a mark that was accepted.
pub data Outcome { span: Span, was_trimmed: Bool }

// A mark that someone asked for. Its anchor is the end that they began from.
type Request { mark: Mark, anchor: Side }

// Labels the words that a drag touches.
pub fn Document.mark(
  edit self,
  label: Str,
  drag: Drag,
  on_conflict: OnConflict = :refuse,
) -> Outcome fails Refusal {
  claim if fails { identical(self, old self) }
  claim if succeeds { keeps_other_spans(old self, self, result.span.id) }

  passage = @words.snap(drag) else fail :no_words
  anchor: Side = if drag.from <= drag.to { :start } else { :end }
  request = Request { mark: Mark { label, passage }, anchor }
  fitted = if on_conflict.trims { @trimmed(request) else passage } else { passage }
  Outcome { span: @add(Mark { label, passage: fitted }), was_trimmed: fitted != passage }
}
