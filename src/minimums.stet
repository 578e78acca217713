// Finds the least width that each column may have.
import ./caps { within_cap }
import ./column { Column, has_room }
import ./dropping { Need, ScreenWidth, column_frame, table_frame }
import ./pieces { chunks_fit, widest_chunk, widest_cluster }

// By default a column has room for its widest chunk, unless that's wider than this. It goes by
// chunks and not words, so that a short Japanese name isn't stacked a character to a line.
const widest_whole_chunk = 12

// The numbers are README.md's, and not the code's constants, so that a slip in those is caught.
spec fn is_wide_enough(column: Column, screen: ScreenWidth, width: Int) -> Bool {
  width >= 1 and has_room(column, width) and match column.minimum {
    some(asked) => width >= asked
    none => width >= min(12, screen - 4)
      or column.cap is some(cap) and width >= cap
      or every cell in column.cells { chunks_fit(cell.glyphs, width) }
  }
}

spec fn is_minimum(column: Column, screen: ScreenWidth, width: Int) -> Bool {
  is_wide_enough(column, screen, width) and not is_wide_enough(column, screen, width - 1)
}

pub fn needs_of(columns: [Column], screen: ScreenWidth) -> List<Need> {
  claim result.size == columns.size
  claim every at, need in result {
    need.priority == columns[at].priority and is_minimum(columns[at], screen, need.minimum)
  }

  columns.map(column => Need { minimum: minimum_width(column, screen), priority: column.priority })
}

pub fn minimum_width(column: Column, screen: ScreenWidth) -> Size {
  claim is_minimum(column, screen, result)

  preferred = column.minimum else {
    widest_default = min(widest_whole_chunk, screen - table_frame - column_frame)
    within_cap(column, min(widest_chunk(column.cells), widest_default))
  }

  // A cap gives way to what can't be split.
  max(max(preferred, widest_cluster(column.cells)), max(column.numbers?.width() else 0, 1))
}
