// Breaks a cell into lines.
import ./cell { Cell }
import ./full_lines { after_blanks, after_lines, can_reach, longest_line, stays_ahead }
import ./glyph { Glyph, has_every_base, total_width, width_of }
import ./pieces { clusters_fit }

pub spec fn without_blanks(glyphs: [Glyph]) -> [Glyph] {
  glyphs.filter(glyph => not glyph.role.is_blank)
}

// A line only ends inside a word if that word is alone on it, and too wide for it.
spec fn may_be_line(glyphs: [Glyph], start: Int, end: Int, width: Int) -> Bool {
  0 <= start <= end <= glyphs.size
    and is_between_clusters(glyphs, end)
    and if end < glyphs.size and glyphs[end].role is :letter {
      any word_end in end + 1..=glyphs.size {
        total_width(glyphs[start..word_end]) > width
          and every at in start + 1..word_end { glyphs[at].role is :letter | :mark | :joined }
      }
    }
}

// Whether the lines are unbroken pieces of the first `count` glyphs, with only blanks around them,
// and each ends where it may.
spec fn are_pieces_of(lines: [[Glyph]], glyphs: [Glyph], count: Int, width: Int) -> Bool {
  decreases lines.size

  if not 0 <= count <= glyphs.size { return false }
  last = lines.last() else return every at in 0..count { glyphs[at].role.is_blank }
  any start in 0..=count - last.size {
    glyphs[start..start + last.size] == last
      and may_be_line(glyphs, start, start + last.size, width)
      and every at in start + last.size..count { glyphs[at].role.is_blank }
      and are_pieces_of(lines[..lines.size - 1], glyphs, start, width)
  }
}

pub spec fn is_between_clusters(glyphs: [Glyph], at: Int) -> Bool {
  at == glyphs.size or 0 <= at < glyphs.size and not glyphs[at].role.is_attached
}

// Puts as many words on each line as fit. A word is only cut if it doesn't fit on a line by itself.
pub fn wrap(cell: Cell, width: Size) -> List<[Glyph]> {
  proved require clusters_fit(cell.glyphs, width)
  claim never panics
  claim terminates
  claim every line in result { width_of(line) <= width }

  // Only blanks are left out, and the rest stays in order.
  claim result.flat_map(line => without_blanks(line)) == without_blanks(cell.glyphs)

  // No space is lost from inside a line, no word that fits is cut, and a line never runs on past a
  // line break.
  claim are_pieces_of(result, cell.glyphs, cell.glyphs.size, width)
  claim every line in result {
    every glyph in line { glyph.role is not :line_break }
  }

  // A mark still follows the same base, and on the same line.
  claim every line in result { has_every_base(line) }

  // It takes no more lines than it needs.
  claim after_lines(cell.glyphs, result.size, width) == cell.glyphs.size
  claim every count in 0..result.size { after_lines(cell.glyphs, count, width) < cell.glyphs.size }

  glyphs = cell.glyphs[..]
  var lines = List<[Glyph]>(), start = skip_spaces(glyphs, 0)
  while start < glyphs.size {
    decreases glyphs.size - start
    invariant lines.flat_map(line => without_blanks(line)) == without_blanks(glyphs[..start])
    invariant start == after_lines(glyphs, lines.size, width)

    // A line ends between clusters, and skipping blanks can't lead into one, as no blank is a base.
    invariant is_between_clusters(glyphs, start)

    end = line_end(glyphs, start, width)
    prove end == longest_line(glyphs, start, width, glyphs.size)
    lines.push(glyphs[start..end])
    next = next_line_start(glyphs, end)
    if next == start { panic("a column has room for its widest cluster") }
    start = next
  }

  lines
}

pub proof fn wider_is_no_taller(cell: Cell, narrow: Size, wide: Size) {
  require narrow <= wide and clusters_fit(cell.glyphs, narrow)
  claim wrap(cell, wide).size <= wrap(cell, narrow).size

  stays_ahead(cell.glyphs, wrap(cell, narrow).size, narrow, wide)
}

fn line_end(glyphs: [Glyph], start: Size, width: Size) -> Size {
  proved require is_between_clusters(glyphs, start)
  claim start <= result and is_between_clusters(glyphs, result)
  claim width_of(glyphs[start..result]) <= width
  claim every at in start..result { glyphs[at].role is not :line_break }
  claim if start < glyphs.size and not glyphs[start].role.is_blank and clusters_fit(glyphs, width) {
    result > start
  }

  claim may_be_line(glyphs, start, result, width)

  // It's the longest line that there could be.
  claim can_reach(glyphs, start, result, width)
  claim every end in result + 1..=glyphs.size { not can_reach(glyphs, start, end, width) }

  var used = 0, cluster_start = start, word_end = start
  for at in start..glyphs.size {
    invariant used == width_of(glyphs[start..at]) and used <= width
    invariant word_end == start or glyphs[word_end].role is :word_start | :space
    invariant every passed in word_end + 1..at { glyphs[passed].role is :letter | :mark | :joined }
    invariant word_end > start
      or every passed in cluster_start + 1..at { glyphs[passed].role.is_attached }

    match glyphs[at].role {
      :line_break => return at
      :word_start | :space => word_end = at
      :letter => cluster_start = at
      :mark | :joined => {}
    }

    used += glyphs[at].width
    if used > width {
      prove width_of(glyphs[start..at + 1]) > width
      return if word_end > start { word_end } else { cluster_start }
    }
  }

  glyphs.size
}

// Skips the blanks at the end of a line, up to one line break, and the spaces that follow it.
fn next_line_start(glyphs: [Glyph], end: Size) -> Size {
  require end <= glyphs.size
  claim end <= result <= glyphs.size and every at in end..result { glyphs[at].role.is_blank }
  claim if end < glyphs.size and glyphs[end].role.is_blank { result > end }
  claim result == glyphs.size or glyphs[result].role is not :space
  claim result == after_blanks(glyphs, end, 1)

  at = skip_spaces(glyphs, end)
  if at < glyphs.size and glyphs[at].role is :line_break { skip_spaces(glyphs, at + 1) } else { at }
}

fn skip_spaces(glyphs: [Glyph], start: Size) -> Size {
  require start <= glyphs.size
  claim start <= result <= glyphs.size and every at in start..result { glyphs[at].role.is_blank }
  claim result == after_blanks(glyphs, start, 0)
  claim after_blanks(glyphs, result, 1) == after_blanks(glyphs, start, 1)

  var at = start
  while at < glyphs.size and glyphs[at].role is :space { at += 1 }
  at
}
