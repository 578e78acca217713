// The measuring policy: how many terminal cells each character takes, and how sure that is.
import ./unicode_data { Category, Properties, UnicodeData, WidthClass }

// The width of the characters whose class is Ambiguous, such as é, ° and Ω.
pub type Ambiguous = narrow | wide

pub type CharWidth = u8 where it <= 2

pub type Kind =
  | ordinary
  | opening  // belongs with what follows it, as ( and 「 do
  | closing  // belongs with what precedes it, as ), 。 and ー do
  | dash
  | mark  // combines with the character before it
  | invisible
  | space
  | line_break
  | control  // would act on the terminal, so it's never printed as it is

// Why a terminal may not show a character as it was measured.
pub type Doubt =
  | ambiguous
  | spacing_mark
  | format
  | emoji_part
  | jamo
  | private_use
  | unassigned
  | right_to_left
  | control

pub data Measure {
  kind: Kind,
  width: CharWidth,
  doubt: Doubt?,
  is_wide: Bool = false,   // by its class, whatever the policy for ambiguous characters
  is_digit: Bool = false,  // a decimal one, of any script
  is_punctuation: Bool = false,
  is_virama: Bool = false,
} where width == 2 or not is_wide

// The C0 and C1 controls, DEL, the line and paragraph separators, and the bidirectional embeddings,
// overrides and isolates.
pub spec fn acts_on_terminal(code: Int) -> Bool {
  code < 0x20 or 0x7f <= code <= 0x9f or 0x2028 <= code <= 0x202e or 0x2066 <= code <= 0x2069
}

// Controls are told by their codes, so that keeping them out doesn't rest on Python.
fn kind_of(char: Char, properties: Properties) -> Kind {
  if char is ' ' | '\t' { return :space }
  if char is '\n' | '\r' | '\u{2028}' | '\u{2029}' { return :line_break }
  if Int(char) is 0..=0x1f | 0x7f..=0x9f | 0x202a..=0x202e | 0x2066..=0x2069 { return :control }
  match properties.category {
    :mn | :mc | :me => :mark
    :cf if not is_drawn_format(char) => :invisible
    :pd if char != '\u{2011}' => :dash  // That one is the non-breaking hyphen.
    :ps | :pi => :opening
    :pe | :pf | :po | :lm => :closing
    else => :ordinary
  }
}

// The soft hyphen, and the signs that go before a number or an abbreviation in Arabic, Syriac and
// Kaithi, are format characters that most terminals draw.
fn is_drawn_format(char: Char) -> Bool {
  Int(char) is 0xad | 0x600..=0x605 | 0x6dd | 0x70f | 0x890 | 0x891 | 0x8e2 | 0x110bd | 0x110cd
}

// A decomposed Korean syllable is drawn in the two cells of its first consonant.
fn is_trailing_jamo(char: Char) -> Bool { Int(char) is 0x1160..=0x11ff | 0xd7b0..=0xd7ff }

// The presentation selectors, the keycap, the letters of flags, and the skin tones.
fn is_emoji_part(char: Char) -> Bool {
  Int(char) is 0xfe0e | 0xfe0f | 0x20e3 | 0x1f1e6..=0x1f1ff | 0x1f3fb..=0x1f3ff
}

table class_width(width_class: WidthClass, ambiguous: Ambiguous) -> CharWidth {
  :narrow or :halfwidth or :neutral | _       => 1
  :wide or :fullwidth               | _       => 2
  :ambiguous                        | :narrow => 1
  :ambiguous                        | :wide   => 2
}

fn doubt_about(char: Char, properties: Properties, kind: Kind) -> Doubt? {
  if kind is :control { return :control }
  if is_emoji_part(char) { return :emoji_part }
  if is_trailing_jamo(char) { return :jamo }
  match properties.category {
    :mn | :me => none
    :mc => :spacing_mark
    :cf => :format
    :co => :private_use
    :cn => :unassigned
    _ if properties.direction is :right_to_left => :right_to_left
    _ if properties.width_class is :ambiguous => :ambiguous
    else => none
  }
}

fn measure(char: Char, properties: Properties, ambiguous: Ambiguous) -> Measure {
  // An unambiguous character that takes room is as wide as its class says, whatever the policy.
  claim if properties.width_class is not :ambiguous and result.width > 0 {
    result.width == if properties.width_class is :wide | :fullwidth { 2 } else { 1 }
  }

  claim if properties.width_class is :ambiguous and result.width > 0 {
    result.width == if ambiguous is :wide { 2 } else { 1 }
  }

  // An accent takes no room, and nothing else is free but format characters and parts of Korean.
  claim if properties.category is :mn | :me { result.width == 0 }
  claim if result.width == 0 {
    properties.category is :mn | :me | :cf or Int(char) is 0x1160..=0x11ff | 0xd7b0..=0xd7ff
  }

  claim if char != ' ' and not acts_on_terminal(Int(char)) {
    (result.kind is :mark) == (properties.category is :mn | :mc | :me)
  }

  // A width that depends on the policy is always in doubt.
  claim if properties.width_class is :ambiguous and result.width > 0 { result.doubt is not none }

  kind = kind_of(char, properties)
  takes_no_room = properties.category is :mn | :me or kind is :invisible or is_trailing_jamo(char)
  Measure {
    kind,
    width: if takes_no_room { 0 } else { class_width(properties.width_class, ambiguous) },
    doubt: doubt_about(char, properties, kind),
    is_wide: not takes_no_room and properties.width_class is :wide | :fullwidth,
    is_digit: properties.category is :nd,
    is_punctuation: properties.category is :pc | :pd | :ps | :pe | :pi | :pf | :po,
    is_virama: properties.combining_class == 9,
  }
}

// The base that's given to a combining mark that has none.
pub const dotted_circle: Char = '\u{25cc}'

// Measures the characters that it was made for.
pub type Ruler { pub readonly ambiguous: Ambiguous, measures: Map<Char, Measure> }
  claim every char, measured in @measures {
    match char {
      ' ' | '\t' => measured.kind is :space
      '\n' | '\r' | '\u{2028}' | '\u{2029}' => measured.kind is :line_break
      _ if acts_on_terminal(Int(char)) => measured.kind is :control
      else => measured.kind is not :space | :line_break | :control
    }
  }

// Looks the characters up in one call to Python, since a call for each would be slow.
pub fn Ruler.new(chars: Set<Char>, ambiguous: Ambiguous) -> Ruler {
  asked = chars.keys() + [dotted_circle]
  answers = UnicodeData.describe(asked)
  var measures = Map<Char, Measure>()
  for at, char in asked { measures[char] = measure(char, answers[at], ambiguous) }
  Ruler { ambiguous, measures }
}

// Every character is looked up, often more than once, so a call would cost about 2% of a run.
pub inline fn Ruler.measure(self, char: Char) -> Measure {
  @measures.get(char) else panic("a ruler is made for all the text that it measures")
}

// These are for claims, which need an answer even where `measure` would panic.
pub spec fn Ruler.kind(self, char: Char) -> Kind { @measures.get(char)?.kind else :ordinary }
pub spec fn Ruler.width(self, char: Char) -> Int { @measures.get(char)?.width else 0 }
pub spec fn Ruler.doubt(self, char: Char) -> Doubt? { @measures.get(char)?.doubt }
pub spec fn Ruler.is_digit(self, char: Char) -> Bool { @measures.get(char)?.is_digit else false }
