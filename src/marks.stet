// A document's marks, found by id or by where they are. An edit only has to look at the marks near
// it, however many there are elsewhere.

import ./passage { Passage }
import ./rules { Mark }

// Names a span for as long as it exists. A document never uses an id again.
pub type SpanId = distinct Int

const block_size = 128

// The text is cut into blocks, and each lists the marks that reach into it.
internal type Marks {
  pub readonly by_id: Map<SpanId, Mark> = Map(),
  blocks: Map<Int, List<SpanId>> = Map(),
}
  claim every _, mark in @by_id { 0 <= mark.passage.start < mark.passage.end }
  claim every id, mark in @by_id {
    every block in first_block(mark.passage)..end_block(mark.passage) { lists(@blocks, block, id) }
  }

spec fn lists(blocks: Map<Int, List<SpanId>>, block: Int, id: SpanId) -> Bool {
  blocks.get(block) is some(ids) and ids.has(id)
}

fn first_block(passage: Passage) -> Int { passage.start / block_size }

// The block after the passage's last.
fn end_block(passage: Passage) -> Int { passage.end.ceil_div(block_size) }

fn first_shared_block(a: Passage, b: Passage) -> Int { max(first_block(a), first_block(b)) }

internal fn Marks.new() -> Marks {
  claim result.by_id.is_empty()

  Marks {}
}

// Adds a mark, in place of any that has this id.
internal fn Marks.put(edit self, id: SpanId, mark: Mark) {
  require 0 <= mark.passage.start < mark.passage.end

  claim @by_id.get(id) == mark
  claim every other: SpanId { other == id or @by_id.get(other) == (old @by_id).get(other) }

  @remove(id)
  list_in_blocks(edit @blocks, id, mark.passage)
  @by_id[id] = mark
}

fn list_in_blocks(edit blocks: Map<Int, List<SpanId>>, id: SpanId, passage: Passage) {
  claim every block in first_block(passage)..end_block(passage) { lists(blocks, block, id) }
  claim keeps_entries(old blocks, blocks)

  for block in first_block(passage)..end_block(passage) {
    invariant every done in first_block(passage)..block { lists(blocks, done, id) }
    invariant keeps_entries(old blocks, blocks)

    blocks.get_or_insert(block, []).push(id)
  }
}

spec fn keeps_entries(before: Map<Int, List<SpanId>>, after: Map<Int, List<SpanId>>) -> Bool {
  every block: Int {
    every id: SpanId {
      if lists(before, block, id) { lists(after, block, id) }
    }
  }
}

internal fn Marks.remove(edit self, id: SpanId) {
  claim not @by_id.has(id)
  claim every other: SpanId { other == id or @by_id.get(other) == (old @by_id).get(other) }

  mark = @by_id.swap_remove(id) else return
  for block in first_block(mark.passage)..end_block(mark.passage) {
    @blocks[block].retain(other => other != id)
  }
}

internal fn Marks.remove_all(edit self, ids: [SpanId]) {
  claim every id: SpanId {
    @by_id.get(id) == if ids.has(id) { none } else { (old @by_id).get(id) }
  }

  for removed in ids { @remove(removed) }
}

// Returns the marks that overlap a passage, in reading order.
internal fn Marks.overlapping(self, passage: Passage) -> List<SpanId> {
  require 0 <= passage.start < passage.end

  claim every id in result { @by_id.has(id) and @by_id[id].passage.overlaps(passage) }
  claim every id, mark in @by_id {
    if mark.passage.overlaps(passage) { result.has(id) }
  }

  var found = List<SpanId>()
  for block in first_block(passage)..end_block(passage) {
    invariant every id, mark in @by_id {
      if mark.passage.overlaps(passage) and first_shared_block(mark.passage, passage) < block {
        found.has(id)
      }
    }

    spec earlier = found
    ids = @blocks.get(block) else continue
    for at, id in ids {
      invariant every kept in earlier { found.has(kept) }
      invariant every done in ids[..at] {
        if @by_id.get(done) is some(mark) and mark.passage.overlaps(passage) {
          first_shared_block(mark.passage, passage) != block or found.has(done)
        }
      }

      other = @by_id.get(id)?.passage else panic("a removed mark leaves its blocks")

      // A mark may be in several of these blocks, so it's taken only from the first.
      if other.overlaps(passage) and block == first_shared_block(other, passage) { found.push(id) }
    }
  }

  found.sorted_by(id => @reading_order(id))
}

// Returns all the marks, in reading order.
internal fn Marks.all(self) -> List<SpanId> { @by_id.keys().sorted_by(id => @reading_order(id)) }

// Of two marks that start together the longer comes first, so a mark precedes those inside it.
internal fn Marks.reading_order(self, id: SpanId) -> (Int, Int, SpanId) {
  proved require @by_id.has(id)

  passage = @by_id[id].passage
  (passage.start, -passage.end, id)
}
