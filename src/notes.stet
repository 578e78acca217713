// Tells the user what the table leaves out, and where a terminal may not line it up.
import ./cell { text_of }
import ./layout { Column, Slot }
import ./rows { Rows }
import ./ruler { Ambiguous, Doubt, Ruler }
import ./unicode_data { UnicodeData }

const max_examples = 5

pub fn dropped_columns(columns: [Column], slots: [Slot]) -> List<Text> {
  shown = Set.of(slots.map(slot => Int(slot.column)))
  var notes = List<Text>()
  for at in 0..columns.size {
    if not shown.has(at) { notes.push("dropped {label(columns, at)} to fit the screen") }
  }

  notes
}

// The characters that share a doubt, and where the first of them is.
data Sighting { row: Size, column: Size, chars: Set<Char> = Set() }

// Returns a note for each kind of doubt about the columns that are shown.
pub fn doubts(texts: Rows, columns: [Column], slots: [Slot], ruler: Ruler) -> List<Text> {
  var sightings = Map<Doubt, Sighting>()
  for row, cells in texts {
    for slot in slots {
      for char in cells[slot.column].chars {
        doubt = ruler.measure(char).doubt else continue
        _ = sightings.get_or_insert(doubt, Sighting { row, column: slot.column }).chars.add(char)
      }
    }
  }

  sightings.map((doubt, sighting) => {
    row = if sighting.row == 0 { "the heading" } else { "row {sighting.row}" }
    place = "first in {row} of {label(columns, sighting.column)}"
    "{explanation(doubt, ruler.ambiguous)}: {examples(sighting.chars)}, {place}"
  })
}

fn explanation(doubt: Doubt, ambiguous: Ambiguous) -> Text {
  match doubt {
    :ambiguous => "characters of ambiguous width were counted as {ambiguous.name} (see --ambiguous)"
    :spacing_mark => "spacing marks were given room of their own, which some terminals don't do"
    :format => "format characters take room in some terminals and not in others"
    :emoji_part => "emoji sequences were measured by their parts, but may be drawn as one"
    :jamo => "Korean vowels and final consonants were taken to join the letter before them"
    :private_use =>
      "private-use characters were counted as {ambiguous.name}, but depend on the font"
    :unassigned => "characters that aren't in Unicode {UnicodeData.version()} have no known width"
    :right_to_left => "right-to-left text may be reordered or joined by the terminal"
    :control => "control characters are shown as escapes"
  }
}

fn examples(chars: Set<Char>) -> Text {
  codes = chars.keys().first_items(max_examples).map(char => "U+{Int(char).hex(4).upper_ascii()}")
  more = if chars.size > max_examples { " and {chars.size - max_examples} more" } else { "" }
  codes.join(" ") + more
}

// The heading comes from its cell, where it has been made safe to print.
fn label(columns: [Column], at: Size) -> Text {
  "column {at + 1} \"{text_of(columns[at].cells[0].glyphs)}\""
}
