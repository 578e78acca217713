// A cell's text, measured and made safe to print, with the places where a line may start.
import unicode
import ./appearance { Shape, appearance, ends_in_base, ends_in_non_blank, escape, shapes_for }
import ./punctuation { Punctuation }
import ./ruler { CharWidth, Measure, Ruler, acts_on_terminal, dotted_circle }
import ./syllables { Syllable }

// What a glyph means for wrapping. A cluster is a base and the glyphs that are attached to it.
pub table Role | is_attached: Bool | is_blank: Bool {
  word_start   | false             | false  // a base that a line may start with
  letter       | false             | false  // a base inside a word
  mark         | true              | false
  joined       | true              | false  // any other part of a cluster, such as a skin tone
  space        | false             | true
  line_break   | false             | true
}

// The claims about bases go by this column, so they'd miss a slip in it.
claim Role.mark.is_attached

// One character as it's printed.
pub type Glyph { pub readonly char: Char, pub readonly width: CharWidth, pub readonly role: Role }
  claim not acts_on_terminal(Int(@char))

  // So leaving out a blank loses nothing that can be seen.
  claim if @role.is_blank { @char == ' ' }

pub const space = Glyph { char: ' ', width: 1, role: :space }

// A piece of the table's frame.
pub fn frame(char: Char) -> Glyph {
  proved require char is '+' | '-' | '|' | ':'
  claim result.char == char and result.width == 1

  Glyph { char, width: 1, role: :letter }
}

pub spec fn total_width(glyphs: [Glyph]) -> Int { glyphs.sum(glyph => Int(glyph.width)) }

pub fn width_of(glyphs: [Glyph]) -> Int {
  // The claims on widths call this too, so they'd miss a slip in it.
  claim result == total_width(glyphs)

  glyphs.sum(glyph => Int(glyph.width))
}

pub spec fn is_harmless(text: [u8]) -> Bool {
  is_utf8(text) and every code in utf8_chars(text) { not acts_on_terminal(code) }
}

pub fn text_of(glyphs: [Glyph]) -> Text {
  claim utf8_chars(result) == glyphs.map(glyph => Int(glyph.char))
  claim is_harmless(result)

  var text = ""
  for glyph in glyphs { text.push_char(glyph.char) }
  text
}

// An attached glyph never comes first, or after a blank, which wrapping may leave out.
pub spec fn has_every_base(glyphs: [Glyph]) -> Bool {
  every at, glyph in glyphs {
    if glyph.role.is_attached { at > 0 and not glyphs[at - 1].role.is_blank }
  }
}

// A link stays with both its neighbors: it's a no-break character or a straight quote. This is kept
// apart from the code's own list, so that a slip in that is caught.
spec fn is_link(glyph: Glyph) -> Bool {
  Int(glyph.char) is 0xa0 | 0x2007 | 0x202f | 0x2011 | 0x2060 | 0xfeff or glyph.char is '"' | '\''
}

spec fn ends_in_link(glyphs: [Glyph]) -> Bool {
  last = glyphs.last() else return false
  is_link(last) or last.role is :mark and ends_in_link(glyphs[..glyphs.size - 1])
}

// Whether the last word has nothing in it yet but narrow signs, such as -- or ("-.
spec fn ends_in_signs(glyphs: [Glyph]) -> Bool {
  last = glyphs.last() else return false
  is_sign = not (last.char == ' ' or unicode.is_letter(last.char) or unicode.is_digit(last.char))
  is_sign
    and last.width < 2
    and (last.role is :word_start or ends_in_signs(glyphs[..glyphs.size - 1]))
}

// Whether a word may start with `next` without being torn from what's before it.
spec fn may_part(before: [Glyph], next: Glyph) -> Bool {
  last = before.last() else return true
  if last.role.is_blank or last.char == '\u{200b}' or next.char == ' ' { return true }
  not (ends_in_link(before) or is_link(next) or ends_in_signs(before) and next.width < 2)
}

spec fn has_whole_words(glyphs: [Glyph]) -> Bool {
  every at, glyph in glyphs {
    match glyph.role {
      :word_start => may_part(glyphs[..at], glyph)
      :letter => at > 0 and not glyphs[at - 1].role.is_blank
      else => true
    }
  }
}

pub spec fn shapes_of(glyphs: [Glyph]) -> [Shape] { glyphs.map(glyph => shape_of(glyph)) }

spec fn shape_of(glyph: Glyph) -> Shape {
  match glyph.role {
    :line_break => :line_break
    :mark => :mark(Int(glyph.char), glyph.width)
    else => :plain(Int(glyph.char), glyph.width)
  }
}

pub type Cell { pub readonly glyphs: List<Glyph> }
  claim has_every_base(@glyphs)
  claim has_whole_words(@glyphs)

pub fn Cell.new(text: Str, ruler: Ruler) -> Cell {
  claim shapes_of(result.glyphs) == appearance(text.chars.remaining(), ruler)

  // The characters come from the text itself, since nothing proves that its graphemes add up to it.
  var builder = Builder {}, graphemes = unicode.graphemes(text), bytes_left = 0, rest = text
  builder.glyphs.reserve(text.char_count())
  spec var done: List<Char> = []
  for char in text.chars {
    invariant done + _rest.chars.remaining() == text.chars.remaining()
    invariant shapes_of(builder.glyphs) == appearance(done, ruler)
    invariant (builder.base is not none) == ends_in_base(done, ruler)
    invariant builder.can_attach() == ends_in_non_blank(done, ruler)
    invariant builder.follows_cr == (done.last() == '\r')

    continues_grapheme = bytes_left > 0
    if not continues_grapheme {
      bytes_left = graphemes.next()?.size else panic("every character is in a grapheme")
    }

    bytes_left -= char.utf8_size()
    rest = rest[char.utf8_size()..]
    builder.add(char, continues_grapheme, rest, ruler)
    spec done = done + [char]
  }

  Cell { glyphs: builder.glyphs }
}

pub fn Cell.is_blank(self) -> Bool { @glyphs.all(glyph => glyph.role.is_blank) }

// The no-break spaces, the non-breaking hyphen and the word joiners, and the straight quotes, which
// may open or close.
fn holds_neighbors(char: Char) -> Bool {
  char is '\u{a0}' | '\u{2007}' | '\u{202f}' | '\u{2011}' | '\u{2060}' | '\u{feff}' | '"' | '\''
}

// A word ends at a blank or a zero-width space. Unless a no-break character holds it, it also ends
// at a hyphen as in Anne-Marie but not --verbose or 2027-01. Chinese and Japanese have no spaces,
// so it ends beside a wide character too, unless that would strand punctuation.
fn Builder.role_for(self, char: Char, next: Measure) -> Role {
  last = @glyphs.last() else return :word_start
  if last.role.is_blank { return :word_start }

  // A word that took no room would be left alone on a line, if the next one had to be cut.
  if last.char == '\u{200b}' and last_cluster_takes_room(@glyphs) { return :word_start }
  if @holds_next or holds_neighbors(char) { return :letter }

  // What has no base is either an escape, which counts as a narrow character, or can't be seen.
  if @base is none and not last_cluster_takes_room(@glyphs) { return :letter }
  before = @base else escape_start
  follows_dash = before.kind is :dash and last.role is :letter
  if follows_dash and @has_letter_or_digit and unicode.is_letter(char) { return :word_start }

  strands_punctuation =
    before.kind is :opening or next.kind is :closing or @punctuation.holds_latest
  if (before.is_wide or next.is_wide) and not strands_punctuation { :word_start } else { :letter }
}

// The backslash that an escape begins with.
const escape_start = Measure { kind: :control, width: 1, doubt: :control }

fn last_cluster_takes_room(glyphs: [Glyph]) -> Bool {
  glyphs.last_where(glyph => glyph.width > 0 or not glyph.role.is_attached) is some(found)
    and found.width > 0
}

type Builder {
  glyphs: List<Glyph> = [],
  base: Measure? = none,  // of the character that a mark would combine with, if there is one
  follows_cr: Bool = false,
  holds_next: Bool = false,  // after one that holds its neighbors, and any marks or invisible ones
  has_letter_or_digit: Bool = false,  // in the word so far, not counting those of an escape
  punctuation: Punctuation = Punctuation.new(),
  syllable: Syllable = Syllable {},
}
  claim has_every_base(@glyphs)
  claim has_whole_words(@glyphs)
  claim @base is none or @glyphs.last() is some(last) and last.role is not :line_break

fn Builder.add(edit self, char: Char, continues_grapheme: Bool, rest: Str, ruler: Ruler) {
  proved require not (@follows_cr and @can_attach())
  proved require @knows_word()
  claim @knows_word()
  claim if ruler.measure(char).kind is :mark {
    @glyphs.last() == Glyph { char, width: ruler.measure(char).width, role: :mark }
  }

  claim shapes_of(@glyphs)
    == shapes_of(old @glyphs) + shapes_for(char, ruler, old @base is not none, old @follows_cr)
  claim @follows_cr == (char == '\r')
  claim @can_attach() == (ruler.kind(char) is not :space | :line_break)
  claim (@base is not none) == match ruler.kind(char) {
    :line_break | :control => false
    :invisible => (old self).can_attach() and old @base is not none
    else => true
  }

  measure = ruler.measure(char)
  joined = Glyph { char, width: measure.width, role: :joined }
  @punctuation.add(measure, rest, ruler)
  match measure.kind {
    :space => {
      @glyphs.push(space)
      @base = measure
    }
    :line_break => {
      if not (@follows_cr and char == '\n') { @glyphs.push(Glyph { ..space, role: :line_break }) }
      @base = none
    }
    :control => @add_escape(char)
    :mark => {
      @ensure_base(ruler)
      @glyphs.push(Glyph { ..joined, role: :mark })
    }
    :invisible if @can_attach() => @glyphs.push(joined)
    :invisible => {
      @start_cluster(char, measure)
      @base = none
    }
    :ordinary | :opening | :closing | :dash if @syllable.continues_with(char) and @can_attach() => {
      @glyphs.push(joined)
      @base = measure
    }
    :ordinary | :opening | :closing | :dash if continues_grapheme and @can_attach() => {
      @glyphs.push(joined)
      if @base is none { @base = measure }
    }
    :ordinary | :opening | :closing | :dash => @start_cluster(char, measure)
  }

  @follows_cr = char == '\r'
  @syllable.add(char, measure)
  passes_hold_on = measure.kind is :mark or measure.kind is :invisible and char != '\u{200b}'
  @holds_next = holds_neighbors(char) or @holds_next and passes_hold_on
  @has_letter_or_digit =
    @can_attach() and (@has_letter_or_digit or unicode.is_letter(char) or unicode.is_digit(char))
}

// The fields that `role_for` goes by only have to agree with the glyphs between characters.
spec fn Builder.knows_word(self) -> Bool {
  (@holds_next or not ends_in_link(@glyphs))
    and not (ends_in_signs(@glyphs) and (@has_letter_or_digit or @base?.is_wide == true))
}

fn Builder.can_attach(self) -> Bool { @glyphs.last() is some(last) and not last.role.is_blank }

fn Builder.start_cluster(edit self, char: Char, measure: Measure) {
  proved require not acts_on_terminal(Int(char)) and @knows_word()

  role = @role_for(char, measure)
  @glyphs.push(Glyph { char, width: measure.width, role })
  @base = measure
  if role is :word_start { @has_letter_or_digit = false }
}

// An escape such as \x1b is one cluster, so that it's never split.
fn Builder.add_escape(edit self, char: Char) {
  proved require @knows_word()
  claim shapes_of(@glyphs) == shapes_of(old @glyphs) + escape(Int(char))

  @start_cluster('\\', escape_start)
  code = Int(char)
  @glyphs.push(escape_part(if code <= 0xff { 'x' } else { 'u' }))
  if code > 0xff {
    @glyphs.extend([hex_digit(code / 0x1000), hex_digit(code / 0x100 % 0x10)])
  }

  @glyphs.extend([hex_digit(code / 0x10 % 0x10), hex_digit(code % 0x10)])
  @base = none
}

fn escape_part(char: Char) -> Glyph {
  proved require not acts_on_terminal(Int(char))

  Glyph { char, width: 1, role: :joined }
}

// A proof can't tell which characters `Int.hex` returns.
fn hex_digit(value: Int) -> Glyph { escape_part(Char("0123456789abcdef"[value])) }

// A mark with no base would combine with the table's padding, or with an escape.
fn Builder.ensure_base(edit self, ruler: Ruler) {
  proved require @knows_word()
  claim @can_attach()
  claim if old @base is not none { shapes_of(@glyphs) == shapes_of(old @glyphs) }

  if @base is none {
    @start_cluster(dotted_circle, ruler.measure(dotted_circle))
  } else if not @can_attach() {
    // The mark is on a space, which wrapping now has to keep.
    @glyphs[@glyphs.size - 1].role = :word_start
  }
}
