import ./glyph { width_of }
import ./samples { Fragment, cell_of, narrowest_for, text_from }
import ./wrapping { wrap }

type Few = Int where 0 <= it <= 10

fn check_widths(cell: Cell, narrowest: Size, max_extra: Size) {
  expect line_counts(cell, narrowest, max_extra)
    == List.filled_by(max_extra + 1, extra => wrap(cell, narrowest + extra).size)
}

fn check_every_width(text: Str) {
  cell = cell_of(text)
  check_widths(cell, narrowest_for(cell), width_of(cell.glyphs))
}

test "it counts the lines at just the widths that are asked for" (
  fragments: List<Fragment>,
  margin: Few,
  max_extra: Few,
) {
  cell = cell_of(text_from(fragments))
  check_widths(cell, narrowest_for(cell) + margin, max_extra)
}

test "a paragraph may run through several blocks" {
  cell = cell_of("ab 山田 Lüdenscheid  ".repeat(block_size / 8))
  check_widths(cell, each(2, block_size - 2), 4)
}

test "it counts the lines that wrapping makes" (fragments: List<Fragment>) {
  check_every_width(text_from(fragments))
}

test "it agrees with wrapping wherever blanks and long words meet" {
  pieces = ["", " ", "\n", "abc", "山", "कि", "\u{200b}"]
  for first in pieces {
    for second in pieces {
      for third in pieces {
        for fourth in pieces { check_every_width("{first}{second}{third}{fourth}") }
      }
    }
  }
}
