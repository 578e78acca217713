// A cell's text, measured and made safe to print, with the places where a line may start.
import unicode
import ./appearance { appearance, ends_in_base, ends_in_non_blank, escape, shapes_for }
import ./escapes
import ./glyph { Glyph, Role, has_every_base, line_break, shapes_of, space }
import ./punctuation { Punctuation }
import ./ruler { Measure, Ruler, acts_on_terminal, dotted_circle }
import ./syllables { Syllable }
import ./whole_words { ends_in_link, ends_in_signs, has_whole_words }

pub type Cell { pub readonly glyphs: List<Glyph> }
  claim has_every_base(@glyphs)
  claim has_whole_words(@glyphs)

pub fn Cell.new(text: Str, ruler: Ruler) -> Cell {
  claim shapes_of(result.glyphs) == appearance(text.chars.remaining(), ruler)

  // The characters come from the text itself, since nothing proves that its graphemes add up to it.
  var builder = Builder {}, graphemes = unicode.graphemes(text), bytes_left = 0, rest = text
  builder.glyphs.reserve(text.char_count())
  spec var done: List<Char> = []
  for char in text.chars {
    invariant done + _rest.chars.remaining() == text.chars.remaining()
    invariant shapes_of(builder.glyphs) == appearance(done, ruler)
    invariant (builder.base is not none) == ends_in_base(done, ruler)
    invariant builder.can_attach() == ends_in_non_blank(done, ruler)
    invariant builder.follows_cr == (done.last() == '\r')

    continues_grapheme = bytes_left > 0
    if not continues_grapheme {
      bytes_left = graphemes.next()?.size else panic("every character is in a grapheme")
    }

    bytes_left -= char.utf8_size()
    rest = rest[char.utf8_size()..]
    builder.add(char, continues_grapheme, rest, ruler)
    spec done = done + [char]
  }

  Cell { glyphs: builder.glyphs }
}

pub fn Cell.is_blank(self) -> Bool { @glyphs.all(glyph => glyph.role.is_blank) }

// The no-break spaces, the non-breaking hyphen and the word joiners, and the straight quotes, which
// may open or close.
fn holds_neighbors(char: Char) -> Bool {
  char is '\u{a0}' | '\u{2007}' | '\u{202f}' | '\u{2011}' | '\u{2060}' | '\u{feff}' | '"' | '\''
}

// A word ends at a blank or a zero-width space. Unless a no-break character holds it, it also ends
// at a hyphen as in Anne-Marie but not --verbose or 2027-01. Chinese and Japanese have no spaces,
// so it ends beside a wide character too, unless that would strand punctuation.
fn Builder.role_for(self, char: Char, next: Measure) -> Role {
  last = @glyphs.last() else return :word_start
  if last.role.is_blank { return :word_start }

  // A word that took no room would be left alone on a line, if the next one had to be cut.
  if last.char == '\u{200b}' and last_cluster_takes_room(@glyphs) { return :word_start }
  if @holds_next or holds_neighbors(char) { return :letter }

  // What has no base is either an escape, which counts as a narrow character, or can't be seen.
  if @base is none and not last_cluster_takes_room(@glyphs) { return :letter }
  before = @base else escapes.backslash
  follows_dash = before.kind is :dash and last.role is :letter
  if follows_dash and @has_letter_or_digit and unicode.is_letter(char) { return :word_start }

  strands_punctuation =
    before.kind is :opening or next.kind is :closing or @punctuation.holds_latest
  if (before.is_wide or next.is_wide) and not strands_punctuation { :word_start } else { :letter }
}

fn last_cluster_takes_room(glyphs: [Glyph]) -> Bool {
  glyphs.last_where(glyph => glyph.width > 0 or not glyph.role.is_attached) is some(found)
    and found.width > 0
}

type Builder {
  glyphs: List<Glyph> = [],
  base: Measure? = none,  // of the character that a mark would combine with, if there is one
  follows_cr: Bool = false,
  holds_next: Bool = false,  // after one that holds its neighbors, and any marks or invisible ones
  has_letter_or_digit: Bool = false,  // in the word so far, not counting those of an escape
  punctuation: Punctuation = Punctuation.new(),
  syllable: Syllable = Syllable {},
}
  claim has_every_base(@glyphs)
  claim has_whole_words(@glyphs)
  claim @base is none or @glyphs.last() is some(last) and last.role is not :line_break

fn Builder.add(edit self, char: Char, continues_grapheme: Bool, rest: Str, ruler: Ruler) {
  proved require not (@follows_cr and @can_attach())
  proved require @knows_word()
  claim @knows_word()
  claim if ruler.measure(char).kind is :mark {
    @glyphs.last() is some(last)
      and last.char == char
      and last.width == ruler.measure(char).width
      and last.role is :mark
  }

  claim shapes_of(@glyphs)
    == shapes_of(old @glyphs) + shapes_for(char, ruler, old @base is not none, old @follows_cr)
  claim @follows_cr == (char == '\r')
  claim @can_attach() == (ruler.kind(char) is not :space | :line_break)
  claim (@base is not none) == match ruler.kind(char) {
    :line_break | :control => false
    :invisible => (old self).can_attach() and old @base is not none
    else => true
  }

  measure = ruler.measure(char)
  @punctuation.add(measure, rest, ruler)
  match measure.kind {
    :space => {
      @glyphs.push(space)
      @base = measure
    }
    :line_break => {
      if not (@follows_cr and char == '\n') { @glyphs.push(line_break) }
      @base = none
    }
    :control => @add_escape(char)
    :mark => {
      @ensure_base(ruler)
      @glyphs.push(Glyph.new(char, measure.width, :mark))
    }
    :invisible if @can_attach() => @glyphs.push(Glyph.new(char, measure.width, :joined))
    :invisible => {
      @start_cluster(char, measure)
      @base = none
    }
    :ordinary | :opening | :closing | :dash if @syllable.continues_with(char) and @can_attach() => {
      @glyphs.push(Glyph.new(char, measure.width, :joined))
      @base = measure
    }
    :ordinary | :opening | :closing | :dash if continues_grapheme and @can_attach() => {
      @glyphs.push(Glyph.new(char, measure.width, :joined))
      if @base is none { @base = measure }
    }
    :ordinary | :opening | :closing | :dash => @start_cluster(char, measure)
  }

  @follows_cr = char == '\r'
  @syllable.add(char, measure)
  passes_hold_on = measure.kind is :mark or measure.kind is :invisible and char != '\u{200b}'
  @holds_next = holds_neighbors(char) or @holds_next and passes_hold_on
  @has_letter_or_digit =
    @can_attach() and (@has_letter_or_digit or unicode.is_letter(char) or unicode.is_digit(char))
}

// The fields that `role_for` goes by only have to agree with the glyphs between characters.
spec fn Builder.knows_word(self) -> Bool {
  (@holds_next or not ends_in_link(@glyphs))
    and not (ends_in_signs(@glyphs) and (@has_letter_or_digit or @base?.is_wide == true))
}

fn Builder.can_attach(self) -> Bool { @glyphs.last() is some(last) and not last.role.is_blank }

fn Builder.start_cluster(edit self, char: Char, measure: Measure) {
  proved require not acts_on_terminal(Int(char)) and @knows_word()

  role = @role_for(char, measure)
  @glyphs.push(Glyph.new(char, measure.width, role))
  @base = measure
  if role is :word_start { @has_letter_or_digit = false }
}

fn Builder.add_escape(edit self, char: Char) {
  proved require @knows_word()
  claim shapes_of(@glyphs) == shapes_of(old @glyphs) + escape(Int(char))

  @start_cluster('\\', escapes.backslash)
  escapes.add_code(edit @glyphs, char)
  @base = none
}

// A mark with no base would combine with the table's padding, or with an escape.
fn Builder.ensure_base(edit self, ruler: Ruler) {
  proved require @knows_word()
  claim @can_attach()
  claim if old @base is not none { shapes_of(@glyphs) == shapes_of(old @glyphs) }

  if @base is none {
    @start_cluster(dotted_circle, ruler.measure(dotted_circle))
  } else if not @can_attach() {
    // The mark is on a space, which wrapping now has to keep.
    @glyphs[@glyphs.size - 1] = Glyph.new(' ', 1, :word_start)
  }
}
