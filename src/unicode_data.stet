// Asks Python's unicodedata about characters. unicode_data.py answers the port.

// Unicode's general categories, by their short names. The marks are nonspacing (mn), spacing (mc)
// and enclosing (me). The last five are control, format, surrogate, private use and unassigned.
pub type Category =
  | lu
  | ll
  | lt
  | lm
  | lo
  | mn
  | mc
  | me
  | nd
  | nl
  | no
  | pc
  | pd
  | ps
  | pe
  | pi
  | pf
  | po
  | sm
  | sc
  | sk
  | so
  | zs
  | zl
  | zp
  | cc
  | cf
  | cs
  | co
  | cn

// The East Asian Width classes.
pub type WidthClass = narrow | halfwidth | neutral | ambiguous | wide | fullwidth

// What matters here of the bidirectional classes.
pub type Direction = right_to_left | other

pub data Properties {
  category: Category,
  width_class: WidthClass,
  direction: Direction,
  combining_class: u8,
}

pub port UnicodeData {
  // Returns the properties of each character, in the same order.
  describe(chars: [Char]) readonly -> List<Properties>

  // Returns the version of Unicode that the properties come from, such as "14.0.0".
  version() readonly -> Text
}
