// A character as it's printed, with its width and what it means for wrapping.
import ./appearance { Shape }
import ./ruler { CharWidth, acts_on_terminal }

// What a glyph means for wrapping. A cluster is a base and the glyphs that are attached to it.
pub table Role | is_attached: Bool | is_blank: Bool {
  word_start   | false             | false  // a base that a line may start with
  letter       | false             | false  // a base inside a word
  mark         | true              | false
  joined       | true              | false  // any other part of a cluster, such as a skin tone
  space        | false             | true
  line_break   | false             | true
}

// The claims about bases go by this column, so they'd miss a slip in it.
claim Role.mark.is_attached

pub type Glyph { pub readonly char: Char, pub readonly width: CharWidth, pub readonly role: Role }
  claim not acts_on_terminal(Int(@char))

  // So leaving out a blank loses nothing that can be seen.
  claim if @role.is_blank { @char == ' ' }

pub fn Glyph.new(char: Char, width: CharWidth, role: Role) -> Glyph {
  proved require not acts_on_terminal(Int(char))
  proved require if role.is_blank { char == ' ' }

  Glyph { char, width, role }
}

pub const space = Glyph { char: ' ', width: 1, role: :space }
pub const line_break = Glyph { ..space, role: :line_break }

// A piece of the table's frame.
pub fn frame(char: Char) -> Glyph {
  proved require char is '+' | '-' | '|' | ':'
  claim result.char == char and result.width == 1

  Glyph { char, width: 1, role: :letter }
}

pub spec fn total_width(glyphs: [Glyph]) -> Int { glyphs.sum(glyph => Int(glyph.width)) }

pub fn width_of(glyphs: [Glyph]) -> Int {
  // The claims on widths call this too, so they'd miss a slip in it.
  claim result == total_width(glyphs)

  glyphs.sum(glyph => Int(glyph.width))
}

pub spec fn is_harmless(text: [u8]) -> Bool {
  is_utf8(text) and every code in utf8_chars(text) { not acts_on_terminal(code) }
}

pub fn text_of(glyphs: [Glyph]) -> Text {
  claim utf8_chars(result) == glyphs.map(glyph => Int(glyph.char))
  claim is_harmless(result)

  var text = ""
  for glyph in glyphs { text.push_char(glyph.char) }
  text
}

// An attached glyph never comes first, or after a blank, which wrapping may leave out.
pub spec fn has_every_base(glyphs: [Glyph]) -> Bool {
  every at, glyph in glyphs {
    if glyph.role.is_attached { at > 0 and not glyphs[at - 1].role.is_blank }
  }
}

pub spec fn shapes_of(glyphs: [Glyph]) -> [Shape] { glyphs.map(glyph => shape_of(glyph)) }

spec fn shape_of(glyph: Glyph) -> Shape {
  match glyph.role {
    :line_break => :line_break
    :mark => :mark(Int(glyph.char), glyph.width)
    else => :plain(Int(glyph.char), glyph.width)
  }
}
