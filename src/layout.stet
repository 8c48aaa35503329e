// Drawing spans as bars, stacked in lanes under each line of the text.

part of document

// Where a piece of the text is drawn on its line. It's usually a word, or the part of one that
// fits.
pub data TextBox { passage: Passage, left: Int, right: Int, is_right_to_left: Bool = false }

// From left to right. Boxes in the same place follow their text, so that the order in which they
// were listed never matters.
fn TextBox.screen_order(self) -> (Int, Int, Int, Int) {
  // `~start` is `-1 - start`, which does two jobs. It reverses the order, so that of right-to-left
  // boxes the later text is further left. And it's below every offset, even for a start of 0, so
  // those boxes come before any left-to-right ones in the same place.
  text_order = if @is_right_to_left { ~@passage.start } else { @passage.start }
  (@left, @right, text_order, @passage.end)
}

// The edge where reading the box begins, or where it stops.
fn TextBox.edge(self, side: Side) -> Int {
  match side {
    :start => if @is_right_to_left { @right } else { @left }
    :end => if @is_right_to_left { @left } else { @right }
  }
}

pub type Height = Int where 0 < it < 1 << 32

// One line of the wrapped text. Its boxes may be in any order.
pub data Line { height: Height, boxes: List<TextBox> }

// This box has no text, isn't made of whole characters of the text, or has its right edge before
// its left.
pub data BadBox { line: Int, index: Int }

BadBox is Shown {
  fn text(self) -> Text {
    "box {@index} of line {@line} is backward, or isn't a part of the text"
  }
}

// The part of a span that's on one line. `has_start` and `has_end` say whether the span's own ends
// are in this bar, and `start_x` and `end_x` say where to put the handles of those that are.
pub data Bar {
  span: Span,
  left: Int,
  right: Int,
  has_start: Bool,
  has_end: Bool,
  start_x: Int? = none,
  end_x: Int? = none,
}

// A line, and the lanes under it. Lane 0 is nearest the text, and its bars go from left to right.
pub type Row {
  pub readonly line: Line,
  pub readonly top: Int,
  pub readonly lanes: List<List<Bar>>,
  lane_height: Height,
}
  claim every lane in @lanes { are_apart(lane) }
  claim @top >= 0

spec fn are_apart(lane: [Bar]) -> Bool {
  (every bar in lane { bar.left <= bar.right }) and every j in 0..lane.size {
    every i in 0..j { lane[i].right <= lane[j].left }
  }
}

pub fn Row.lane_top(self, lane: Int) -> Int {
  Int.of(i128(@top) + @line.height + i128(lane) * @lane_height)
    else panic("the lane's top fits in an Int")
}

pub fn Row.bottom(self) -> Int { @lane_top(@lanes.size) }

spec fn Row.exact_bottom(self) -> Int { @top + @line.height + @lanes.size * @lane_height }

// Each row starts where the one above it ends, and so lies below all the earlier ones.
spec fn are_stacked(rows: [Row]) -> Bool {
  every j in 0..rows.size {
    rows[j].top == (if j == 0 { 0 } else { rows[j - 1].exact_bottom() })
      and every i in 0..j { rows[i].exact_bottom() <= rows[j].top }
  }
}

// A picture of the document as it was when it was laid out. The rows are stacked from y = 0.
pub type Layout {
  pub readonly rows: List<Row>,
  shown: Excerpts,  // Just the text in its boxes, so that laying out a page doesn't copy a book.
}
  claim are_stacked(@rows)
  claim every row in @rows {
    every box in row.line.boxes { @shown.has(box.passage) }
  }
  claim every row in @rows {
    every lane in row.lanes {
      every bar in lane { bar.span.is_well_formed() }
    }
  }

// Arranges the bars under these lines, which may be all of the text or just the part on screen.
pub fn Document.layout(self, lines: [Line], lane_height: Height) -> Layout fails BadBox {
  claim succeeds == every line in lines {
    every box in line.boxes { @is_drawable(box) }
  }

  claim if succeeds {
    result.rows.size == lines.size and every at, row in result.rows { @is_drawn(lines[at], row) }
  }

  claim if succeeds { identical(result.shown.source, @words) }

  var rows = List<Row>(), last_lanes = Map<SpanId, Size>()
  for number, line in lines {
    invariant rows.size == number and every at, row in rows { @is_drawn(lines[at], row) }
    invariant are_stacked(rows)

    if line.boxes.find_where(box => not @is_drawable(box)) is some(index) {
      fail BadBox { line: number, index }
    }

    var row = Row { line, top: rows.last()?.bottom() else 0, lanes: [], lane_height }

    // The spans that carry on from an earlier line go first, so that their lanes are still free.
    bars = @bars(line).sorted_by(bar => {
      (not last_lanes.has(bar.span.id), @marks.reading_order(bar.span.id))
    })

    for at, bar in bars {
      invariant every other: Bar { row.shows(other) == bars[..at].has(other) }

      last_lanes[bar.span.id] = row.add(bar, last_lanes.get(bar.span.id))
    }

    rows.push(row)
  }

  passages = lines.flat_map(line => line.boxes.map(box => box.passage))
  Layout { rows, shown: Excerpts.new(@words, passages) }
}

fn Document.is_drawable(self, box: TextBox) -> Bool {
  box.left <= box.right and is_part_of(@words.text, box.passage)
}

// Makes a bar for each run of neighboring boxes that a span covers. Where the text changes
// direction, one span can have several runs on a line.
fn Document.bars(self, line: Line) -> List<Bar> {
  proved require every box in line.boxes { @is_drawable(box) }

  claim every bar in result { @get(bar.span.id) == bar.span and bar.left <= bar.right }
  claim every box in line.boxes { @is_underlined(box, result) }
  claim every bar in result { bar.has_true_handles(line.boxes) }

  var bars = List<Bar>(), open_bars = Map<SpanId, Int>()
  boxes = line.boxes.sorted_by(box => box.screen_order())
  for at, box in boxes {
    invariant every bar in bars { @get(bar.span.id) == bar.span }
    invariant every done in boxes[..at] { @is_underlined(done, bars) }
    invariant every bar in bars {
      every later in boxes[at..] { bar.left <= later.left }
    }

    invariant every bar in bars { bar.has_true_handles(line.boxes) }
    invariant are_indexed(open_bars, bars)

    var still_open = Map<SpanId, Int>()
    ids = @marks.overlapping(box.passage)
    for count, id in ids {
      invariant every bar in bars { @get(bar.span.id) == bar.span and bar.left <= box.left }
      invariant every done in boxes[..at] { @is_underlined(done, bars) }
      invariant every done in ids[..count] {
        any bar in bars { bar.underlines(done, box) }
      }

      invariant every bar in bars { bar.has_true_handles(line.boxes) }
      invariant are_indexed(open_bars, bars) and are_indexed(still_open, bars)

      index = open_bars.get(id) else {
        bars.push(Bar {
          span: @span(id),
          left: box.left,
          right: box.right,
          has_start: false,
          has_end: false,
        })

        bars.size - 1
      }

      bars[index].extend(box)
      still_open[id] = index
    }

    open_bars = still_open
  }

  bars
}

// A bar gets its boxes from left to right, so the leftmost one that has an end places its handle.
fn Bar.extend(edit self, box: TextBox) {
  claim @span == old @span and @left == old @left and @right >= old @right and @right >= box.right

  @right = max(@right, box.right)
  if not @has_start and box.passage.start <= @span.passage.start {
    @has_start = true
    @start_x = box.edge(:start)
  }

  if not @has_end and @span.passage.end <= box.passage.end {
    @has_end = true
    @end_x = box.edge(:end)
  }
}

// Puts a bar in its preferred lane if there's room, or else in the first that has room, and returns
// that lane.
fn Row.add(edit self, bar: Bar, preferred: Size?) -> Size {
  require bar.left <= bar.right

  claim @lanes[result].has(bar) and @line == old @line
  claim every other: Bar { @shows(other) == (other == bar or (old self).shows(other)) }

  if preferred is some(lane) {
    @lanes.grow_to(lane + 1, [])
    if insert_if_room(edit @lanes[lane], bar) { return lane }
  }

  for lane in 0..@lanes.size {
    if insert_if_room(edit @lanes[lane], bar) { return lane }
  }

  @lanes.push([bar])
  @lanes.size - 1
}

fn insert_if_room(edit lane: List<Bar>, bar: Bar) -> Bool {
  proved require are_apart(lane) and bar.left <= bar.right

  claim are_apart(lane)
  claim result == every other in old lane { other.right <= bar.left or bar.right <= other.left }
  claim if result { lane.has(bar) } else { lane == old lane }
  claim every other: Bar { other == bar or lane.has(other) == (old lane).has(other) }

  at = lane.partition_point(other => other.right <= bar.left)
  if at < lane.size and lane[at].left < bar.right { return false }
  lane.insert(at, bar)
  true
}

// The row has this line, a bar under each box for every span that's in it, and only spans' bars,
// with their handles in the right places.
spec fn Document.is_drawn(self, line: Line, row: Row) -> Bool {
  row.line == line
    and (every lane in row.lanes {
      every bar in lane {
        @get(bar.span.id) == bar.span and bar.has_true_handles(line.boxes)
      }
    })
    and every box in line.boxes {
      every id, mark in @marks.by_id {
        if mark.passage.overlaps(box.passage) {
          any bar: Bar { row.shows(bar) and bar.underlines(id, box) }
        }
      }
    }
}

spec fn Document.is_underlined(self, box: TextBox, bars: [Bar]) -> Bool {
  every id, mark in @marks.by_id {
    if mark.passage.overlaps(box.passage) {
      any bar in bars { bar.underlines(id, box) }
    }
  }
}

// The bar is the span's, lies under the whole box, and has any end of the span that the box holds.
spec fn Bar.underlines(self, id: SpanId, box: TextBox) -> Bool {
  @span.id == id
    and @is_under(box)
    and (if box.passage.covers(@span.passage.start) { @has_start })
    and (if box.passage.covers(@span.passage.end - 1) { @has_end })
}

spec fn Bar.is_under(self, box: TextBox) -> Bool { @left <= box.left and box.right <= @right }

// It has a handle for just the ends that it has, each at the edge of a box that holds that end.
spec fn Bar.has_true_handles(self, boxes: [TextBox]) -> Bool {
  @has_start == (@start_x is not none)
    and @has_end == (@end_x is not none)
    and (if @start_x is some(x) {
      any box in boxes {
        @is_under(box)
          and box.passage.covers(@span.passage.start)
          and x == (if box.is_right_to_left { box.right } else { box.left })
      }
    })
    and if @end_x is some(x) {
      any box in boxes {
        @is_under(box)
          and box.passage.covers(@span.passage.end - 1)
          and x == (if box.is_right_to_left { box.left } else { box.right })
      }
    }
}

spec fn Row.shows(self, bar: Bar) -> Bool {
  any lane in @lanes { lane.has(bar) }
}

spec fn are_indexed(indexes: Map<SpanId, Int>, bars: [Bar]) -> Bool {
  every id, index in indexes { 0 <= index < bars.size and bars[index].span.id == id }
}
