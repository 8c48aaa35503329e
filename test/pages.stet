// Checks that keeping a layout for each page of a book takes about the memory of one layout of it
// all, however the book is cut up. Sizes are compared with each other, so the machine doesn't
// matter.

import spans { Document, Line, Point, Rules, TextBox }
import unix { Process }
import ./long_text { coded, wrapped }

fn peak_megabytes() -> Int {
  :ok(_, _, peak) = Process.resource_usage() else panic("the system reports its memory")
  peak / 1_000_000
}

// Keeps a layout of each page, clicks on every word, and returns the most memory used so far.
fn peak_for(document: Document, page_count: Int, page: fn(Int) -> List<Line>) -> Int {
  layouts = List.filled_by(page_count, number => document.layout(page(number), 4))
  for layout in layouts {
    for row in layout.rows {
      for box in row.line.boxes {
        point = Point { x: box.left, y: row.top }
        if layout.word_at(point) != box.passage or layout.offset_at(point) != box.passage.start {
          panic("expected each click to give its own word")
        }
      }
    }
  }

  peak_megabytes()
}

// What a page shows besides its own lines. The note is the book's last line.
type Extra = nothing | running_head | note_beside

fn page(lines: [Line], number: Int, height: Int, extra: Extra) -> List<Line> {
  var shown = copy lines[number * height..(number + 1) * height]
  match extra {
    :nothing => {}
    :running_head => shown.insert(0, lines[0])
    :note_beside => for box in lines[lines.size - 1].boxes {
      shown[0].boxes.push(TextBox { ..box, left: box.left + 200, right: box.right + 200 })
    }
  }

  shown
}

fn main() {
  document = coded(Rules.new(), _ => "Term")
  lines = wrapped(document.words)
  before = peak_megabytes()
  whole = peak_for(document, 1, _ => copy lines) - before
  for height in [200, 40, 10] {
    for extra in Extra.all {
      pages = peak_for(document, lines.size / height, at => page(lines, at, height, extra)) - before
      Console.print("pages of {height} lines with {extra}: {pages} MB, against {whole} MB")
      if pages > whole * 2 { panic("pages take much more memory than one layout") }
    }
  }
}
