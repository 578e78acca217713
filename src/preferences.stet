// What the user asks for particular columns, which are named by their headings.
import unicode

// An option's HEADING=N. It's split at the last =, since a heading may have one too.
pub data Preference { heading: Text, value: Int }

pub Preference is Shown {
  fn text(self) -> Text { "{@heading}={@value}" }
}

pub Preference is FromText {
  misfit = "has to be HEADING=N, where N is an integer"

  fn read(text: Str) -> Preference? {
    (heading, value) = text.cut_last('=')
    Preference { heading, value: try (try value).to_int() }
  }
}

pub data UnknownHeading { heading: Text }

// Returns the last value that was given for each column, if any.
pub fn for_columns(preferences: [Preference], headings: [Text]) -> List<Int?> {
  keys = headings.map(heading => key_of(heading))
  var values = List<Int?>.filled(headings.size, none)
  for preference in preferences {
    for at in columns_headed(preference.heading, keys) { values[at] = preference.value }
  }

  values
}

// Returns the columns that have any of the wanted headings.
pub fn named_columns(wanted: [Text], headings: [Text]) -> Set<Size> {
  keys = headings.map(heading => key_of(heading))
  Set.of(wanted.flat_map(heading => columns_headed(heading, keys)))
}

fn columns_headed(heading: Str, keys: [Text]) -> List<Size> {
  wanted = key_of(heading)
  var columns = List<Size>()
  for at, key in keys {
    if key == wanted { columns.push(at) }
  }

  if columns.is_empty() { fail UnknownHeading { heading } }
  columns
}

// A user can't see the spaces around a heading, or whether its accents are separate characters.
fn key_of(heading: Str) -> Text { unicode.nfc(heading.trim()) }
