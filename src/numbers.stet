// Finds a column's numbers, and measures them to be lined up.
import ./appearance { appearance }
import ./cell { Cell }
import ./glyph { Glyph, shapes_of, total_width, width_of }
import ./number_grammar { end_trimmed, is_number, shown_part, start_trimmed }
import ./number_parts { DecimalMark, whole_part_end }
import ./ruler { Ruler }

// The glyphs before `whole_end` are its head: the lead and the whole part. The rest are its tail.
pub type Number { pub readonly text: Cell, pub readonly whole_end: Size }
  where whole_end <= text.glyphs.size

// Whether a number was found just if the text is one, with the same glyphs and the same whole part.
pub spec fn reads_as(text: Str, found: Number?, decimal: DecimalMark, ruler: Ruler) -> Bool {
  shown = shown_part(text.chars.remaining(), ruler)
  number = found
    else return every end in 0..=shown.size { not is_number(shown, end, decimal, ruler) }
  shapes_of(number.text.glyphs) == appearance(shown, ruler) and any end in 0..=shown.size {
    is_number(shown, end, decimal, ruler)
      and shapes_of(number.head()) == appearance(shown[..end], ruler)
  }
}

// Returns none if the text isn't a number.
pub fn Number.read(text: Str, decimal: DecimalMark, ruler: Ruler) -> Number? {
  claim reads_as(text, result, decimal, ruler)

  chars = text.char_list()
  shown = without_final_break(without_first_spaces(chars, ruler), ruler)
  head = shown[..try whole_part_end(shown, decimal, ruler)]
  prove shown == shown_part(text.chars.remaining(), ruler)
  proof looks_the_same_so_far(shown, head.size, ruler)
  Number {
    text: cell_from(shown, ruler),
    // An escape or a dotted circle gives a lead more glyphs than it has characters.
    whole_end: cell_from(head, ruler).glyphs.size,
  }
}

fn cell_from(chars: [Char], ruler: Ruler) -> Cell {
  claim shapes_of(result.glyphs) == appearance(chars, ruler)

  text = Text.from_chars(chars)
  prove text.chars.remaining().map(char => Int(u32(char))) == utf8_chars(text)
  Cell.new(text, ruler)
}

proof fn looks_the_same_so_far(text: [Char], count: Int, ruler: Ruler) {
  require 0 <= count <= text.size

  spec start = appearance(text[..count], ruler)
  claim start.size <= appearance(text, ruler).size
    and appearance(text, ruler)[..start.size] == start

  if count < text.size { looks_the_same_so_far(text[..text.size - 1], count, ruler) }
}

pub fn Number.head_width(self) -> Size { width_of(@text.glyphs[..@whole_end]) }
pub fn Number.tail_width(self) -> Size { width_of(@text.glyphs[@whole_end..]) }

pub spec fn Number.head(self) -> [Glyph] { @text.glyphs[..@whole_end] }
pub spec fn Number.tail(self) -> [Glyph] { @text.glyphs[@whole_end..] }

// A number column's numbers. The heading, and each other cell that isn't a number, has none.
pub type Numbers {
  pub readonly by_row: List<Number?>,
  pub readonly widest_head: Size,
  pub readonly widest_tail: Size,
}
  claim is_widest(@widest_head, @by_row, number => number.head())
  claim is_widest(@widest_tail, @by_row, number => number.tail())

spec fn is_widest(width: Int, by_row: [Number?], part: fn(Number) -> [Glyph]) -> Bool {
  every found in by_row {
    if found is some(number) { total_width(part(number)) <= width }
  }
    and (width == 0
      or any found in by_row { found is some(number) and total_width(part(number)) == width })
}

pub fn Numbers.new(take by_row: List<Number?>) -> Numbers {
  claim result.by_row == old by_row

  var widest_head = 0, widest_tail = 0
  for found in by_row {
    number = found else continue
    widest_head = max(widest_head, number.head_width())
    widest_tail = max(widest_tail, number.tail_width())
  }

  Numbers { by_row, widest_head, widest_tail }
}

// The width that they take when they're lined up.
pub fn Numbers.width(self) -> Size { @widest_head + @widest_tail }

// The column's heading and its blank cells aren't counted.
pub fn Numbers.are_most_of(self, cells: [Cell]) -> Bool {
  2 * @by_row.count(number => number is not none) > cells[1..].count(cell => not cell.is_blank())
}

// A space that has a combining mark on it is shown, so that one stays.
fn without_first_spaces(chars: [Char], ruler: Ruler) -> [Char] {
  claim result == start_trimmed(chars, ruler)

  start = chars.find_where(char => ruler.measure(char).kind is not :space) else return []
  if start > 0 and ruler.measure(chars[start]).kind is :mark { return chars[start - 1..] }

  chars[start..]
}

// Leaves out one line break, and the spaces on both sides of it.
fn without_final_break(chars: [Char], ruler: Ruler) -> [Char] {
  rest = without_final_spaces(chars, ruler)
  last = rest.last() else return rest
  if ruler.measure(last).kind is not :line_break { return rest }
  is_cr_lf = last == '\n' and rest.get(rest.size - 2) == '\r'
  without_final_spaces(rest[..rest.size - if is_cr_lf { 2 } else { 1 }], ruler)
}

fn without_final_spaces(chars: [Char], ruler: Ruler) -> [Char] {
  claim result == end_trimmed(chars, ruler)

  last = chars.find_last_where(char => ruler.measure(char).kind is not :space) else return []
  chars[..last + 1]
}
