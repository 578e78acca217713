// How far a cell's lines get if each is as long as it can be. Only claims use this.
import ./glyph { Glyph, total_width }
import ./wrapping { is_between_clusters }

// Whether a line that begins at `start` has room to run on to `end`, and could end there.
pub spec fn can_reach(glyphs: [Glyph], start: Int, end: Int, width: Int) -> Bool {
  0 <= start <= end <= glyphs.size
    and is_between_clusters(glyphs, end)
    and total_width(glyphs[start..end]) <= width
    and every at in start..end { glyphs[at].role is not :line_break }
    and if end < glyphs.size and glyphs[end].role is :letter {
      every at in start + 1..end { glyphs[at].role is :letter | :mark | :joined }
    }
}

pub spec fn longest_line(glyphs: [Glyph], start: Int, width: Int, limit: Int) -> Int {
  decreases limit - start
  claim result == start or can_reach(glyphs, start, result, width)
  claim every end in result + 1..=limit { not can_reach(glyphs, start, end, width) }

  if limit <= start { return start }
  if can_reach(glyphs, start, limit, width) {
    limit
  } else {
    longest_line(glyphs, start, width, limit - 1)
  }
}

// Where the text goes on, after spaces and up to `breaks` line breaks.
pub spec fn after_blanks(glyphs: [Glyph], at: Int, breaks: Int) -> Int {
  decreases glyphs.size - at
  claim result >= at

  match glyphs.get(at)?.role {
    some(:space) => after_blanks(glyphs, at + 1, breaks)
    some(:line_break) if breaks > 0 => after_blanks(glyphs, at + 1, breaks - 1)
    else => at
  }
}

// Where the text goes on after `count` lines, if each is as long as it can be.
pub spec fn after_lines(glyphs: [Glyph], count: Int, width: Int) -> Int {
  decreases count
  claim result >= 0

  if count <= 0 { return after_blanks(glyphs, 0, 0) }
  start = after_lines(glyphs, count - 1, width)
  after_blanks(glyphs, longest_line(glyphs, start, width, glyphs.size), 1)
}

// Each line of a wider column starts at least as far on as the same line of a narrower one.
pub proof fn stays_ahead(glyphs: [Glyph], count: Int, narrow: Int, wide: Int) {
  require narrow <= wide
  decreases count
  claim after_lines(glyphs, count, narrow) <= after_lines(glyphs, count, wide)

  if count > 0 {
    stays_ahead(glyphs, count - 1, narrow, wide)
    behind = after_lines(glyphs, count - 1, narrow)
    ahead = after_lines(glyphs, count - 1, wide)
    narrow_end = longest_line(glyphs, behind, narrow, glyphs.size)

    // The wider line is either past the narrower one's end already, or has room to get there.
    prove narrow_end <= ahead or can_reach(glyphs, ahead, narrow_end, wide)
    blanks_keep_order(glyphs, narrow_end, longest_line(glyphs, ahead, wide, glyphs.size), 1)
  }
}

proof fn blanks_keep_order(glyphs: [Glyph], first: Int, second: Int, breaks: Int) {
  require first <= second and 0 <= breaks <= 1
  decreases glyphs.size - first
  claim after_blanks(glyphs, first, breaks) <= after_blanks(glyphs, second, 1)

  if 0 <= first < glyphs.size {
    blanks_keep_order(glyphs, first + 1, max(second, first + 1), breaks)
    blanks_keep_order(glyphs, first + 1, max(second, first + 1), 0)
  }
}
