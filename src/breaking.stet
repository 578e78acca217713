// The rules on where a line may break, which is where a word starts. They're asked before each
// cluster, so they can't split one. A space that has a mark on it is a cluster that starts a word.
import unicode
import ./escapes
import ./glyph { Glyph, Role }
import ./ruler { Measure, Ruler }
import ./whole_words { ends_in_link, ends_in_signs }

const zero_width_space: Char = '\u{200b}'

// What the rules need to know of a cell's text so far. For each character, call `look_ahead`, then
// `start_cluster` if it starts one, and then `add`.
pub type Breaks {
  holds_next: Bool = false,  // after one that holds its neighbors, and any marks or invisible ones
  has_letter_or_digit: Bool = false,  // in the word so far, not counting those of an escape
  place: Place = :blank,
  is_held_by_run: Bool = false,  // whether a run of punctuation holds this character to the last
}

pub fn Breaks.new() -> Breaks { Breaks {} }

// The first rule that applies decides. `base` is what a mark after the glyphs would combine with.
fn Breaks.may_break_before(
  self,
  char: Char,
  measure: Measure,
  glyphs: [Glyph],
  base: Measure?,
) -> Bool {
  // A line may break after a space or a line break.
  last = glyphs.last() else return true
  if last.role.is_blank { return true }

  // It may break after a zero-width space, unless that would end a word that takes no room. Such a
  // word would be left alone on a line, if the next one had to be cut.
  if last.char == zero_width_space and last_cluster_takes_room(glyphs) { return true }

  // It doesn't break beside a no-break character or a straight quote.
  if @holds_next or holds_neighbors(char) { return false }

  // What has no base either can't be seen, and so stays with what follows it, or is an escape,
  // which counts as a narrow character.
  if base is none and not last_cluster_takes_room(glyphs) { return false }
  before = base else escapes.backslash

  // It may break after a hyphen or a dash as in Anne-Marie, but not as in --verbose or 2027-01.
  follows_dash = before.kind is :dash and last.role is :letter
  if follows_dash and @has_letter_or_digit and unicode.is_letter(char) { return true }

  // Chinese and Japanese have no spaces, so it may break beside a wide character, unless that would
  // strand punctuation.
  strands_punctuation = before.kind is :opening or measure.kind is :closing or @is_held_by_run
  (before.is_wide or measure.is_wide) and not strands_punctuation
}

// The no-break spaces, the non-breaking hyphen and the word joiners, and the straight quotes, which
// may open or close.
fn holds_neighbors(char: Char) -> Bool {
  char is '\u{a0}' | '\u{2007}' | '\u{202f}' | '\u{2011}' | '\u{2060}' | '\u{feff}' | '"' | '\''
}

fn last_cluster_takes_room(glyphs: [Glyph]) -> Bool {
  glyphs.last_where(glyph => glyph.width > 0 or not glyph.role.is_attached) is some(found)
    and found.width > 0
}

// Returns the role of the cluster's base.
pub fn Breaks.start_cluster(
  edit self,
  char: Char,
  measure: Measure,
  glyphs: [Glyph],
  base: Measure?,
) -> Role {
  if not @may_break_before(char, measure, glyphs, base) { return :letter }
  @has_letter_or_digit = false
  :word_start
}

// Takes in a character once its glyphs are made.
pub fn Breaks.add(edit self, char: Char, measure: Measure) {
  passes_hold_on = measure.kind is :mark or measure.kind is :invisible and char != zero_width_space
  @holds_next = holds_neighbors(char) or @holds_next and passes_hold_on

  @has_letter_or_digit = measure.kind is not :space | :line_break
    and (@has_letter_or_digit or unicode.is_letter(char) or unicode.is_digit(char))
}

// This only has to hold between characters.
pub spec fn Breaks.agrees_with(self, glyphs: [Glyph], base: Measure?) -> Bool {
  (@holds_next or not ends_in_link(glyphs))
    and not (ends_in_signs(glyphs) and (@has_letter_or_digit or base?.is_wide == true))
}

// Where a character is among the runs of punctuation. Marks and invisible characters don't end one.
type Place =
  | blank      // or nothing yet
  | first_run  // one that follows a blank, as in @山田
  | last_run   // one that reaches a blank, as at the end of „東京“
  | inner_run
  | text

// A run of punctuation that has a blank on one side belongs with its other side. `rest` is the text
// after the character, which is read ahead only once for each run.
pub fn Breaks.look_ahead(edit self, measure: Measure, rest: Str, ruler: Ruler) {
  follows_first_run = @place is :first_run
  @place = match measure.kind {
    :space | :line_break => :blank
    :mark if @place is :blank => :text  // Its base is shown, whether a space or a dotted circle.
    :mark | :invisible => @place
    _ if not measure.is_punctuation => :text
    _ if @place is :blank => :first_run
    _ if @place is :text => if reaches_blank(rest, ruler) { :last_run } else { :inner_run }
    else => @place
  }

  @is_held_by_run = follows_first_run or @place is :last_run
}

fn reaches_blank(rest: Str, ruler: Ruler) -> Bool {
  for char in rest.chars {
    measure = ruler.measure(char)
    if measure.is_punctuation or measure.kind is :mark | :invisible { continue }
    return measure.kind is :space | :line_break
  }

  true
}
