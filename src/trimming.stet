// Shortening a mark until the rules permit it.
//
// This ignores the rule against the same mark twice. A mark that trims to a copy of a span should
// be refused, and not lose one more word to slip past.

part of document

// Returns the permitted part of a request that begins nearest its anchor, and the longest such. A
// span that's being resized keeps its anchor.
fn Document.trimmed(self, request: Request) -> Passage? {
  proved require @words.is_whole_words(request.mark.passage)

  claim if result is some(fit) {
    @words.is_whole_words(fit) and request.mark.passage.contains(fit)
  }

  claim if result is some(fit) and request.resized is not none {
    fit.at(request.anchor) == request.mark.passage.at(request.anchor)
  }

  claim if @fits(request.mark, request.resized) { result == request.mark.passage }

  wanted = request.mark.passage
  if @obstacles(request, wanted, wanted).is_empty() { return wanted }

  words = @words.touching(wanted)
  if request.resized is not none { return @longest_fit(request, words) }
  for skipped in 0..words.size {
    rest = match request.anchor {
      :start => words[skipped..]
      :end => words[..words.size - skipped]
    }

    if @longest_fit(request, rest) is some(fit) { return fit }
  }

  none
}

// Grows a passage over these words from the anchor's side, and returns the last that was permitted.
// It carries on past a conflict that growing may cure, as a quote does halfway through a name.
fn Document.longest_fit(self, request: Request, words: [Passage]) -> Passage? {
  require not words.is_empty()
  proved require every j in 0..words.size {
    every i in 0..j { words[i].end <= words[j].start }
  }

  proved require every word in words { 0 <= word.start < word.end }

  claim if result is some(fit) {
    (any word in words { word.start == fit.start }) and (any word in words { word.end == fit.end })
  }

  claim if result is some(fit) { fit.start < fit.end }
  claim if result is some(fit) {
    fit.at(request.anchor) == nth_from(request.anchor, words, 0).at(request.anchor)
  }

  first = nth_from(request.anchor, words, 0)
  var previous = first, longest: Passage? = none
  for count in 0..words.size {
    word = nth_from(request.anchor, words, count)
    candidate = first.joined(word)

    // One more word changes nothing for the spans that end further back.
    obstacles = @obstacles(request, candidate, previous.joined(word))
    if obstacles.is_empty() { longest = candidate }
    if not obstacles.all(id => @can_outgrow(request, candidate, id)) { break }
    previous = word
  }

  longest
}

fn nth_from(side: Side, words: [Passage], count: Int) -> Passage {
  proved require 0 <= count < words.size

  match side {
    :start => words[count]
    :end => words[words.size - 1 - count]
  }
}

// Returns the spans that overlap `near` and don't permit the request's label on `candidate`.
fn Document.obstacles(self, request: Request, candidate: Passage, near: Passage) -> List<SpanId> {
  proved require 0 <= near.start < near.end

  mark = Mark { label: request.mark.label, passage: candidate }
  @neighbors(request, near).filter(id => not @rules.permits(mark, @marks.by_id[id]))
}

// Returns the spans that overlap `near`, apart from those that the request could replace.
fn Document.neighbors(self, request: Request, near: Passage) -> List<SpanId> {
  proved require 0 <= near.start < near.end

  @marks.overlapping(near).filter(id => {
    is_mergeable = request.merges and @marks.by_id[id].label == request.mark.label
    id != request.resized and not is_mergeable
  })
}

// Whether an obstacle would permit the candidate once that had grown to the obstacle's far end. If
// not, no longer candidate is permitted either.
fn Document.can_outgrow(self, request: Request, candidate: Passage, obstacle: SpanId) -> Bool {
  proved require @marks.by_id.has(obstacle)

  other = @marks.by_id[obstacle]
  grown = match request.anchor {
    :start => Passage { ..candidate, end: max(candidate.end, other.passage.end) }
    :end => Passage { ..candidate, start: min(candidate.start, other.passage.start) }
  }

  @rules.permits(Mark { label: request.mark.label, passage: grown }, other)
}
