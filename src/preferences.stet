// What the user asks for particular columns, which are named by their headings.
import unicode

// An option's HEADING=N. It's split at the last =, since a heading may have one too.
pub data Preference { heading: Text, value: Int }

pub Preference is Shown {
  fn text(self) -> Text { "{@heading}={@value}" }
}

pub Preference is FromText {
  misfit = "has to be HEADING=N, where N is an integer"

  fn read(text: Str) -> Preference? {
    (heading, value) = text.cut_last('=')
    Preference { heading, value: try (try value).to_int() }
  }
}

pub data UnknownHeading { heading: Text }

// Returns the last value that was given for each column, if any.
pub fn for_columns(preferences: [Preference], headings: [Text]) -> List<Int?> {
  keys = headings.map(heading => key_of(heading))
  var values = List<Int?>.filled(headings.size, none)
  for preference in preferences {
    wanted = key_of(preference.heading)
    if not keys.has(wanted) { fail UnknownHeading { heading: preference.heading } }
    for at, key in keys {
      if key == wanted { values[at] = preference.value }
    }
  }

  values
}

// A user can't see the spaces around a heading, or whether its accents are separate characters.
fn key_of(heading: Str) -> Text { unicode.nfc(heading.trim()) }
