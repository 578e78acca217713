// Spells a control character as an escape, such as \x1b or \u202e.
import ./glyph { Glyph }
import ./ruler { Measure, acts_on_terminal }

// How the backslash that begins an escape is measured.
pub const backslash = Measure { kind: :control, width: 1, doubt: :control }

// Adds what follows the backslash. It's all joined to that, so an escape is never split.
pub fn add_code(edit glyphs: List<Glyph>, char: Char) {
  code = Int(char)
  glyphs.push(joined(if code <= 0xff { 'x' } else { 'u' }))
  if code > 0xff {
    glyphs.extend([hex_digit(code / 0x1000), hex_digit(code / 0x100 % 0x10)])
  }

  glyphs.extend([hex_digit(code / 0x10 % 0x10), hex_digit(code % 0x10)])
}

// A proof can't tell which characters `Int.hex` returns.
fn hex_digit(value: Int) -> Glyph { joined(Char("0123456789abcdef"[value])) }

fn joined(char: Char) -> Glyph {
  proved require not acts_on_terminal(Int(char))

  Glyph.new(char, 1, :joined)
}
