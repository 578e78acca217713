// Helpers that the tests of several modules share.
import ./cell { Cell }
import ./column { Column }
import ./dropping { ScreenWidth }
import ./numbers { Number, Numbers }
import ./ruler { Ambiguous, Ruler }

pub fn cell_of(text: Str, ambiguous: Ambiguous = :narrow) -> Cell {
  Cell.new(text, Ruler.new(Set.of(text.char_list()), ambiguous))
}

// The least width that the cell can be wrapped to, which is that of its widest cluster.
pub fn narrowest_for(cell: Cell) -> Size {
  var widest = 1, cluster = 0
  for glyph in cell.glyphs {
    if not glyph.role.is_attached { cluster = 0 }
    cluster += glyph.width
    widest = max(widest, cluster)
  }

  widest
}

// The first text is the heading.
pub fn column_of(texts: [Text], priority: Int = 0, minimum: ScreenWidth? = none) -> Column {
  Column { cells: texts.map(text => cell_of(text)), priority, minimum }
}

pub fn number_column(texts: [Text]) -> Column {
  ruler = Ruler.new(Set.of(texts.join("").char_list()), :narrow)
  by_row = texts[1..].map(text => Number.read(text, :point, ruler))
  Column { ..column_of(texts), numbers: Numbers.new([none] + by_row) }
}

// Generated text rarely has anything awkward in it, so it's built from these.
pub table Fragment | text: Str {
  letter           | "a"
  word             | "table"
  space            | " "
  hyphen           | "-"
  ambiguous        | "é"
  accent           | "\u{301}"
  spacing_mark     | "\u{93e}"
  kanji            | "山"
  full_stop        | "。"
  quote            | "\""
  bracket          | "「"
  newline          | "\n"
  carriage_return  | "\r"
  tab              | "\t"
  escape           | "\x1b"
  override         | "\u{202e}"
  joiner           | "\u{200d}"
  zero_width_space | "\u{200b}"
  no_break_space   | "\u{a0}"
  word_joiner      | "\u{2060}"
  skin_tone        | "🏽"
  emoji            | "👩"
  leading_vowel    | "เ"
  consonant        | "ก"
  following_vowel  | "า"
  virama           | "\u{ccd}"
}

pub fn text_from(fragments: [Fragment]) -> Text {
  fragments.map(fragment => fragment.text).join("")
}
