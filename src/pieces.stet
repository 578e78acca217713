// Measures the three kinds of piece that a cell's text is made of. From the smallest up, they are:
// - A cluster, which is a base and the glyphs that are attached to it. It's never split.
// - A word, which is text with no place to break in it. It's only cut if its column is too narrow.
// - A chunk, which is text between blanks, such as "Anne-Marie" or "山田太郎".
import ./cell { Cell }
import ./glyph { Glyph, Role, total_width, width_of }

const no_limit = Int.max_value()

pub spec fn clusters_fit(glyphs: [Glyph], width: Int) -> Bool {
  every end in 0..=glyphs.size {
    every start in 0..end {
      if not glyphs[start].role.is_blank
          and every at in start + 1..end { glyphs[at].role.is_attached } {
        width_of(glyphs[start..end]) <= width
      }
    }
  }
}

pub fn widest_cluster(cells: [Cell]) -> Size {
  claim every cell in cells { clusters_fit(cell.glyphs, result) }
  claim result == 0 or any cell in cells { not clusters_fit(cell.glyphs, result - 1) }

  widest_piece(cells, no_limit, role => not role.is_attached)
}

// Whether a line may break at both ends of these glyphs, and nowhere between.
pub spec fn is_word(glyphs: [Glyph], start: Int, end: Int) -> Bool {
  0 <= start < end <= glyphs.size
    and glyphs[start].role is :word_start
    and every at in start + 1..end { glyphs[at].role is :letter | :mark | :joined }
    and (end == glyphs.size or glyphs[end].role is :word_start | :space | :line_break)
}

// Whether each word either fits in `width`, or is too wide even for `limit`.
pub spec fn fits_words_up_to(glyphs: [Glyph], width: Int, limit: Int) -> Bool {
  every end in 0..=glyphs.size {
    every start in 0..end {
      if is_word(glyphs, start, end) { not width < total_width(glyphs[start..end]) <= limit }
    }
  }
}

pub spec fn has_word_of(glyphs: [Glyph], width: Int) -> Bool {
  any end in 0..=glyphs.size {
    any start in 0..end {
      is_word(glyphs, start, end) and total_width(glyphs[start..end]) == width
    }
  }
}

pub fn widest_word_up_to(cells: [Cell], limit: Size) -> Size {
  claim result <= limit and every cell in cells { fits_words_up_to(cell.glyphs, result, limit) }
  claim result == 0 or any cell in cells { has_word_of(cell.glyphs, result) }

  widest_piece(cells, limit, role => role is :word_start | :space | :line_break)
}

pub spec fn chunks_fit(glyphs: [Glyph], width: Int) -> Bool {
  every end in 0..=glyphs.size {
    every start in 0..end {
      if every at in start..end { glyphs[at].role is not :space | :line_break } {
        width_of(glyphs[start..end]) <= width
      }
    }
  }
}

pub fn widest_chunk(cells: [Cell]) -> Size {
  claim every cell in cells { chunks_fit(cell.glyphs, result) }
  claim result == 0 or any cell in cells { not chunks_fit(cell.glyphs, result - 1) }

  widest_piece(cells, no_limit, role => role.is_blank)
}

// Whether these glyphs are all in the same piece. A piece ends before each glyph whose role
// `divides`, and a blank is in none.
spec fn is_in_one_piece(glyphs: [Glyph], start: Int, end: Int, divides: fn(Role) -> Bool) -> Bool {
  0 <= start <= end <= glyphs.size and every at in start..end {
    not glyphs[at].role.is_blank and (at == start or not divides(glyphs[at].role))
  }
}

spec fn is_piece(glyphs: [Glyph], start: Int, end: Int, divides: fn(Role) -> Bool) -> Bool {
  start < end
    and is_in_one_piece(glyphs, start, end, divides)
    and (start == 0 or glyphs[start - 1].role.is_blank or divides(glyphs[start].role))
    and (end == glyphs.size or divides(glyphs[end].role))
}

spec fn fits_pieces_up_to(
  glyphs: [Glyph],
  width: Int,
  limit: Int,
  divides: fn(Role) -> Bool,
) -> Bool {
  every end in 0..=glyphs.size {
    every start in 0..end {
      if is_piece(glyphs, start, end, divides) {
        not width < total_width(glyphs[start..end]) <= limit
      }
    }
  }
}

spec fn has_piece_of(glyphs: [Glyph], width: Int, divides: fn(Role) -> Bool) -> Bool {
  any end in 0..=glyphs.size {
    any start in 0..end {
      is_piece(glyphs, start, end, divides) and total_width(glyphs[start..end]) == width
    }
  }
}

// Returns the width of the widest piece that's no wider than `limit`, or 0 if there's none.
fn widest_piece(cells: [Cell], limit: Int, divides: fn(Role) -> Bool) -> Size {
  proved require limit >= 0 and divides(:space) and divides(:line_break)
  claim result <= limit
  claim every cell in cells { fits_pieces_up_to(cell.glyphs, result, limit, divides) }
  claim result == 0 or any cell in cells { has_piece_of(cell.glyphs, result, divides) }

  var widest = 0
  for cell in cells {
    widest = max(widest, widest_piece_in(cell.glyphs, limit, divides))
  }

  widest
}

fn widest_piece_in(glyphs: [Glyph], limit: Int, divides: fn(Role) -> Bool) -> Size {
  proved require limit >= 0 and divides(:space) and divides(:line_break)
  claim result <= limit and fits_pieces_up_to(glyphs, result, limit, divides)
  claim result == 0 or has_piece_of(glyphs, result, divides)

  var widest = 0, width = 0
  spec var piece_start = 0
  for at, glyph in glyphs {
    invariant is_in_one_piece(glyphs, piece_start, at, divides)
    invariant width == total_width(glyphs[piece_start..at])
    invariant piece_start == 0
      or glyphs[piece_start - 1].role.is_blank
      or piece_start < at and divides(glyphs[piece_start].role)
    invariant widest == 0 or has_piece_of(glyphs, widest, divides)
    invariant every end in 0..at {
      every start in 0..end {
        if is_piece(glyphs, start, end, divides) {
          not widest < total_width(glyphs[start..end]) <= limit
        }
      }
    }

    if divides(glyph.role) {
      if width <= limit { widest = max(widest, width) }
      width = 0
      spec piece_start = if glyph.role.is_blank { at + 1 } else { at }
    }

    if not glyph.role.is_blank { width += glyph.width }
  }

  if width <= limit { max(widest, width) } else { widest }
}
