// Counts the lines that `wrap` makes of a cell at each of many widths, without reading the whole
// cell again for each.
import ./cell { Cell }
import ./glyph { Glyph, width_of }

// Every width is taken through this many glyphs before the next ones, while they're in the cache.
const block_size = 16_384

// Returns `wrap(cell, narrowest + extra).size` for each `extra` up to `max_extra`. As there, the
// widths have to have room for every cluster.
pub fn line_counts(cell: Cell, narrowest: Size, max_extra: Size) -> List<Size> {
  var counts = List<Size>.filled(max_extra + 1, 0), unwrapped = 0, rest = cell.glyphs[..]
  while not rest.all(glyph => glyph.role is :space) {
    end = rest.find_where(glyph => glyph.role is :line_break) else rest.size
    if width_of(rest[..end]) > narrowest { add_wraps(edit counts, rest[..end], narrowest) }
    unwrapped += 1
    rest = rest[min(end + 1, rest.size)..]
  }

  for edit count in counts { count += unwrapped }
  counts
}

// Adds how many times a paragraph, which has no line break, is wrapped at each width.
fn add_wraps(edit counts: List<Size>, paragraph: [Glyph], narrowest: Size) {
  index = Index.new(paragraph)
  first = index.starts.first() else return
  widths_that_wrap = min(counts.size, index.overflows.size - narrowest)
  var latest = List<LineStart>.filled(widths_that_wrap, first)
  for block in 0..paragraph.size by block_size {
    for extra, edit start in latest {
      while start.at < block + block_size
          and index.line_after(start, narrowest + extra) is some(next) {
        if next.at <= start.at { panic("a column has room for its widest cluster") }
        start = next
        counts[extra] += 1
      }
    }
  }
}

data LineStart { at: Size, width_before: Size }

// The last places where a line could have ended, before a glyph that doesn't fit on it.
data Overflow { word_end: Size, cluster_start: Size }

data Index {
  starts: List<LineStart>,    // for each glyph, the first from there on that isn't a space
  overflows: List<Overflow>,  // for each width, that of the first glyph that ends beyond it
}

fn Index.new(paragraph: [Glyph]) -> Index {
  var starts = List<LineStart>(), overflows = List<Overflow>(), word_end = 0, cluster_start = 0
  starts.reserve(paragraph.size)
  overflows.reserve(width_of(paragraph))
  for at, glyph in paragraph {
    if glyph.role is :word_start | :space { word_end = at }
    if not glyph.role.is_attached { cluster_start = at }
    if glyph.role is not :space {
      starts.grow_to(at + 1, LineStart { at, width_before: overflows.size })
    }

    overflows.grow_by(glyph.width, Overflow { word_end, cluster_start })
  }

  Index { starts, overflows }
}

// Returns none if the line at `start` is the last.
fn Index.line_after(self, start: LineStart, width: Size) -> LineStart? {
  overflow = try @overflows.get(start.width_before + width)
  @starts.get(if overflow.word_end > start.at { overflow.word_end } else { overflow.cluster_start })
}
