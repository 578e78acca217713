// Where a word must never start, as NOTES.md says. Only claims use this.
import unicode
import ./glyph { Glyph }

// A link stays with both its neighbors: it's a no-break character or a straight quote. This is kept
// apart from the code's own list, so that a slip in that is caught.
spec fn is_link(glyph: Glyph) -> Bool {
  Int(glyph.char) is 0xa0 | 0x2007 | 0x202f | 0x2011 | 0x2060 | 0xfeff or glyph.char is '"' | '\''
}

pub spec fn ends_in_link(glyphs: [Glyph]) -> Bool {
  last = glyphs.last() else return false
  is_link(last) or last.role is :mark and ends_in_link(glyphs[..glyphs.size - 1])
}

// Whether the last word has nothing in it yet but narrow signs, such as -- or ("-.
pub spec fn ends_in_signs(glyphs: [Glyph]) -> Bool {
  last = glyphs.last() else return false
  is_sign = not (last.char == ' ' or unicode.is_letter(last.char) or unicode.is_digit(last.char))
  is_sign
    and last.width < 2
    and (last.role is :word_start or ends_in_signs(glyphs[..glyphs.size - 1]))
}

// Whether a word may start with `next` without being torn from what's before it.
spec fn may_part(before: [Glyph], next: Glyph) -> Bool {
  last = before.last() else return true
  if last.role.is_blank or last.char == '\u{200b}' or next.char == ' ' { return true }
  not (ends_in_link(before) or is_link(next) or ends_in_signs(before) and next.width < 2)
}

pub spec fn has_whole_words(glyphs: [Glyph]) -> Bool {
  every at, glyph in glyphs {
    match glyph.role {
      :word_start => may_part(glyphs[..at], glyph)
      :letter => at > 0 and not glyphs[at - 1].role.is_blank
      else => true
    }
  }
}
