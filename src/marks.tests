type Id = Int where 0 <= it < 6

// These cover several blocks.
type Start = Int where 0 <= it < 600
type Length = Int where 1 <= it < 400
type Step = put(Id, Start, Length) | remove(Id) | find(Start, Length)

test "it finds what a search of every mark finds, once each and in order" (steps: List<Step>) {
  var marks = Marks.new(), model = List<(Int, Int, Int)>()
  for step in steps {
    match step {
      :put(id, start, length) => {
        marks.put(SpanId(id), Mark { label: "a", passage: Passage { start, end: start + length } })
        model.retain(entry => entry.2 != id)
        model.push((start, -length, id))
        model.sort()
      }
      :remove(id) => {
        marks.remove(SpanId(id))
        model.retain(entry => entry.2 != id)
      }
      :find(start, length) => {
        near = model.filter(entry => entry.0 < start + length and start < entry.0 - entry.1)
        expect marks.overlapping(Passage { start, end: start + length })
          == near.map(entry => SpanId(entry.2))
      }
    }

    expect marks.all() == model.map(entry => SpanId(entry.2))
  }
}

test "a mark is found at the edges of blocks" {
  start = each(0, 127, 128, 129)
  end = each(255, 256, 257)
  at = each(start - 1, start, end - 1, end)
  if at < 0 { return }

  var marks = Marks.new()
  marks.put(SpanId(1), Mark { label: "a", passage: Passage { start, end } })
  expect marks.overlapping(Passage { start: at, end: at + 1 }).size == Int(start <= at < end)
}
