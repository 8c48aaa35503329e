// Lays out random spans under random boxes, which may overlap, have no width, run either way and be
// in any order, and compares the rows with those of a plain version that takes one span at a time.

import random
import spans { Bar, Document, Drag, Layout, Line, Passage, Point, Rules, Span, SpanId, TextBox }
import /src/samples { spaced }

const text = "aa bb cc dd ee ff"
const lane_height = 3

fn random_document(edit rng: random.Rng) -> Document {
  var document = Document.new(spaced(text), Rules.new(:overlapping))
  for label in 0..rng.below(7) {
    drag = Drag { from: rng.below(text.size), to: rng.below(text.size) }

    // A drag that only covers a space makes no span.
    _ = document.mark("{label}", drag) catch :no_words { continue }
  }

  document
}

fn random_line(edit rng: random.Rng) -> Line {
  boxes = List.filled_by(rng.below(6), _ => {
    start = rng.below(text.size)
    passage = Passage { start, end: min(start + 1 + rng.below(4), text.size) }
    left = rng.below(20) - 5
    TextBox { passage, left, right: left + rng.below(8), is_right_to_left: rng.chance(0.5) }
  })

  Line { height: 1 + rng.below(4), boxes }
}

fn has_byte(passage: Passage, at: Int) -> Bool { passage.start <= at < passage.end }

// A span has a bar for each run of boxes that have some of its text.
fn plain_bars(span: Span, line: Line) -> List<Bar> {
  passage = span.passage
  runs = line.boxes
    .sorted_by(box => {
      start = if box.is_right_to_left { -box.passage.start } else { box.passage.start }
      (box.left, box.right, not box.is_right_to_left, start, box.passage.end)
    })
    .split_where(box => box.passage.end <= passage.start or passage.end <= box.passage.start)
  runs.filter_map(run => Bar {
    span,
    left: try run.map(box => box.left).min(),
    right: try run.map(box => box.right).max(),
    has_start: run.any(box => has_byte(box.passage, passage.start)),
    has_end: run.any(box => has_byte(box.passage, passage.end - 1)),
    start_x: run
      .first_where(box => has_byte(box.passage, passage.start))
      .map(box => if box.is_right_to_left { box.right } else { box.left }),
    end_x: run
      .first_where(box => has_byte(box.passage, passage.end - 1))
      .map(box => if box.is_right_to_left { box.left } else { box.right }),
  })
}

fn has_room(lanes: [List<Bar>], lane: Int, bar: Bar) -> Bool {
  lane >= lanes.size or lanes[lane].all(other => other.right <= bar.left or bar.right <= other.left)
}

// The spans that have had a lane go first, and keep it if it has room. Any other bar takes the
// nearest lane that does.
fn plain_lanes(spans: [Span], line: Line, edit last_lanes: Map<SpanId, Int>) -> List<List<Bar>> {
  var lanes = List<List<Bar>>()
  in_turn = spans.filter(span => last_lanes.has(span.id))
    + spans.filter(span => not last_lanes.has(span.id))
  for bar in in_turn.flat_map(span => plain_bars(span, line)) {
    var lane = last_lanes.get(bar.span.id) else 0
    if not has_room(lanes, lane, bar) { lane = 0 }
    while not has_room(lanes, lane, bar) { lane += 1 }
    lanes.grow_to(lane + 1, [])
    lanes[lane].push(bar)
    last_lanes[bar.span.id] = lane
  }

  lanes.map(lane => lane.sorted_by(bar => (bar.left, bar.right)))
}

fn spans_over(bars: [Bar], x: Int) -> List<Span> {
  bars.filter(bar => bar.left <= x < bar.right).map(bar => bar.span)
}

// Clicks on the text go through the spans under it, and a click on a lane picks the bar there.
fn expect_picks(layout: Layout, lanes: [List<Bar>], x: Int, top: Int, height: Int) {
  var stack = lanes.flat_map(lane => spans_over(lane, x))
  stack.sort_by(span => (span.passage.end - span.passage.start, -Int(span.id)))
  stack.dedup()
  for y in [top, top + height - 1] {
    expect layout.pick(Point { x, y }) == stack.first()?.id
    for at, span in stack {
      expect layout.pick(Point { x, y }, span.id) == stack[(at + 1) % stack.size].id
    }
  }

  for depth in 0..lanes.size * lane_height {
    expect layout.pick(Point { x, y: top + height + depth })
      == spans_over(lanes[depth / lane_height], x).first()?.id
  }
}

test "rows and clicks on them agree with a plain version" (seed: u64) {
  var rng = random.new(seed)
  document = random_document(edit rng)
  lines = List.filled_by(4, _ => random_line(edit rng))
  layout = document.layout(lines, lane_height)

  var top = 0, last_lanes = Map<SpanId, Int>()
  for number, line in lines {
    lanes = plain_lanes(document.spans(), line, edit last_lanes)
    expect layout.rows[number].top == top and layout.rows[number].lanes == lanes
    for x in -6..23 { expect_picks(layout, lanes, x, top, line.height) }
    top += line.height + lanes.size * lane_height
  }

  expect layout.pick(Point { x: rng.below(10), y: top }) is none
}

test "the order in which a line's boxes are listed changes nothing" (seed: u64) {
  var rng = random.new(seed)
  document = random_document(edit rng)
  lines = List.filled_by(4, _ => random_line(edit rng))
  var shuffled_lines = copy lines
  for edit line in shuffled_lines { rng.shuffle(edit line.boxes) }

  layout = document.layout(lines, lane_height)
  shuffled = document.layout(shuffled_lines, lane_height)
  for number, row in layout.rows {
    expect shuffled.rows[number].lanes == row.lanes
    for x in -6..23 {
      point = Point { x, y: row.top }
      expect shuffled.offset_at(point) == layout.offset_at(point)
    }
  }
}
