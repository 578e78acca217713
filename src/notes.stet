// Tells the user what the table leaves out, and where a terminal may not line it up.
import ./column { Column, Slot }
import ./glyph { is_harmless, text_of }
import ./rows { Rows }
import ./ruler { Ambiguous, Doubt, Ruler }
import ./unicode_data { UnicodeData }

const max_examples = 5

pub fn dropped_columns(columns: [Column], slots: [Slot]) -> List<Text> {
  not_shown(columns.size, slots).map(at => "dropped {label(columns, at)} to fit the screen")
}

fn not_shown(column_count: Size, slots: [Slot]) -> List<Size> {
  claim result == range_list(0, column_count).filter(at => not slots.any(slot => slot.column == at))

  shown = Set.of(slots.map(slot => Int(slot.column)))
  var dropped = List<Size>()
  for at in 0..column_count {
    if not shown.has(at) { dropped.push(at) }
  }

  dropped
}

// The characters that share a doubt, and where the first of them is.
data Sighting { row: Size, column: Size, chars: Set<Char> = Set() }

// Returns a note for each kind of doubt about the columns that are shown.
pub fn doubts(texts: Rows, columns: [Column], slots: [Slot], ruler: Ruler) -> List<Text> {
  sightings_in(texts, slots, ruler).map((doubt, sighting) => {
    row = if sighting.row == 0 { "the heading" } else { "row {sighting.row}" }
    place = "first in {row} of {label(columns, sighting.column)}"
    "{explanation(doubt, ruler.ambiguous)}: {examples(sighting.chars)}, {place}"
  })
}

spec fn text_raises(text: [Char], doubt: Doubt, ruler: Ruler) -> Bool {
  any char in text { ruler.doubt(char) == doubt }
}

spec fn row_raises(cells: [Text], slots: [Slot], doubt: Doubt, ruler: Ruler) -> Bool {
  any slot in slots {
    cells.get(slot.column) is some(text) and text_raises(text.chars.remaining(), doubt, ruler)
  }
}

fn sightings_in(texts: Rows, slots: [Slot], ruler: Ruler) -> Map<Doubt, Sighting> {
  claim every kind: Doubt {
    result.has(kind) == any cells in texts { row_raises(cells, slots, kind, ruler) }
  }

  var sightings = Map<Doubt, Sighting>()
  for row, cells in texts {
    invariant every kind: Doubt {
      sightings.has(kind) == any above in texts[..row] { row_raises(above, slots, kind, ruler) }
    }

    spec before = sightings
    for at, slot in slots {
      invariant every kind: Doubt {
        sightings.has(kind) == (before.has(kind) or row_raises(cells, slots[..at], kind, ruler))
      }

      add_sightings(edit sightings, cells[slot.column], row, slot.column, ruler)
    }
  }

  sightings
}

fn add_sightings(
  edit sightings: Map<Doubt, Sighting>,
  text: Str,
  row: Size,
  column: Size,
  ruler: Ruler,
) {
  claim every kind: Doubt {
    sightings.has(kind)
      == ((old sightings).has(kind) or text_raises(text.chars.remaining(), kind, ruler))
  }

  spec var done: List<Char> = []
  for char in text.chars {
    invariant done + _rest.chars.remaining() == text.chars.remaining()
    invariant every kind: Doubt {
      sightings.has(kind) == ((old sightings).has(kind) or text_raises(done, kind, ruler))
    }

    spec done = done + [char]
    doubt = ruler.measure(char).doubt else continue
    _ = sightings.get_or_insert(doubt, Sighting { row, column }).chars.add(char)
  }
}

fn explanation(doubt: Doubt, ambiguous: Ambiguous) -> Text {
  match doubt {
    :ambiguous => "characters of ambiguous width were counted as {ambiguous.name} (see --ambiguous)"
    :spacing_mark => "spacing marks were given room of their own, which some terminals don't do"
    :format => "format characters take room in some terminals and not in others"
    :emoji_part => "emoji sequences were measured by their parts, but may be drawn as one"
    :jamo => "Korean vowels and final consonants were taken to join the letter before them"
    :private_use =>
      "private-use characters were counted as {ambiguous.name}, but depend on the font"
    :unassigned => "characters that aren't in Unicode {UnicodeData.version()} have no known width"
    :right_to_left => "right-to-left text may be reordered or joined by the terminal"
    :control => "control characters are shown as escapes"
  }
}

fn examples(chars: Set<Char>) -> Text {
  codes = chars.keys().first_items(max_examples).map(char => "U+{Int(char).hex(4).upper_ascii()}")
  more = if chars.size > max_examples { " and {chars.size - max_examples} more" } else { "" }
  codes.join(" ") + more
}

// Returns a note for each number column that's shown, and has other text below its heading.
pub fn non_numbers(columns: [Column], slots: [Slot]) -> List<Text> {
  slots.filter_map(slot => {
    row = try first_non_number(columns[slot.column])
    "{label(columns, slot.column)} has cells that aren't numbers, first in row {row}"
  })
}

spec fn is_non_number(column: Column, row: Int) -> Bool {
  1 <= row < column.cells.size
    and column.numbers is some(numbers)
    and row < numbers.by_row.size
    and numbers.by_row[row] is none
    and any glyph in column.cells[row].glyphs { glyph.role is not :space | :line_break }
}

fn first_non_number(column: Column) -> Size? {
  claim if result is some(row) { is_non_number(column, row) }
  claim every row in 0..(result else column.cells.size) { not is_non_number(column, row) }

  numbers = try column.numbers
  for row in 1..column.cells.size {
    if numbers.by_row[row] is none and not column.cells[row].is_blank() { return row }
  }

  none
}

// The heading comes from its cell, where it has been made safe to print.
pub fn label(columns: [Column], at: Size) -> Text {
  claim is_harmless(result)

  start = "column {at + 1} \""
  heading = text_of(columns[at].cells[0].glyphs)
  proof printable_ascii_is_harmless(start)
  "{start}{heading}\""
}

proof fn printable_ascii_is_harmless(text: [u8]) {
  require every byte in text { ' ' <= byte <= '~' }
  claim is_harmless(text)

  if text.size > 0 { printable_ascii_is_harmless(text[1..]) }
}
