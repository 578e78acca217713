// A cell's text, measured and made safe to print, with the places where a line may start.
import unicode
import ./appearance { appearance, ends_in_base, ends_in_non_blank, escape, shapes_for }
import ./breaking { Breaks }
import ./escapes
import ./glyph { Glyph, has_every_base, line_break, shapes_of, space }
import ./ruler { Measure, Ruler, acts_on_terminal, dotted_circle }
import ./syllables { Syllable }
import ./whole_words { has_whole_words }

pub type Cell { pub readonly glyphs: List<Glyph> }
  claim has_every_base(@glyphs)
  claim has_whole_words(@glyphs)

pub fn Cell.new(text: Str, ruler: Ruler) -> Cell {
  claim shapes_of(result.glyphs) == appearance(text.chars.remaining(), ruler)

  // The characters come from the text itself, since nothing proves that its graphemes add up to it.
  var builder = Builder {}, rest = text, graphemes = unicode.graphemes(text)
  builder.glyphs.reserve(text.char_count())
  spec var done: List<Char> = []
  for char in text.chars {
    invariant done + _rest.chars.remaining() == text.chars.remaining()
    invariant shapes_of(builder.glyphs) == appearance(done, ruler)
    invariant (builder.base is not none) == ends_in_base(done, ruler)
    invariant builder.can_attach() == ends_in_non_blank(done, ruler)
    invariant builder.follows_cr == (done.last() == '\r')

    // The graphemes are only ahead of `rest` in the middle of one.
    continues_grapheme = graphemes.rest.size < rest.size
    if not continues_grapheme {
      _ = graphemes.next() else panic("every character is in a grapheme")
    }

    rest = rest[char.utf8_size()..]
    builder.add(char, continues_grapheme, rest, ruler)
    spec done = done + [char]
  }

  Cell { glyphs: builder.glyphs }
}

pub fn Cell.is_blank(self) -> Bool { @glyphs.all(glyph => glyph.role.is_blank) }

// Groups a cell's characters into clusters, and asks breaking.stet which of those start a word.
type Builder {
  glyphs: List<Glyph> = [],
  base: Measure? = none,  // of the character that a mark would combine with, if there is one
  follows_cr: Bool = false,
  breaks: Breaks = Breaks.new(),
  syllable: Syllable = Syllable {},
}
  claim has_every_base(@glyphs)
  claim has_whole_words(@glyphs)
  claim @base is none or @glyphs.last() is some(last) and last.role is not :line_break

fn Builder.add(edit self, char: Char, continues_grapheme: Bool, rest: Str, ruler: Ruler) {
  proved require not (@follows_cr and @can_attach())
  proved require @knows_word()
  claim @knows_word()
  claim if ruler.measure(char).kind is :mark {
    @glyphs.last() is some(last)
      and last.char == char
      and last.width == ruler.measure(char).width
      and last.role is :mark
  }

  claim shapes_of(@glyphs)
    == shapes_of(old @glyphs) + shapes_for(char, ruler, old @base is not none, old @follows_cr)
  claim @follows_cr == (char == '\r')
  claim @can_attach() == (ruler.kind(char) is not :space | :line_break)
  claim (@base is not none) == match ruler.kind(char) {
    :line_break | :control => false
    :invisible => (old self).can_attach() and old @base is not none
    else => true
  }

  measure = ruler.measure(char)
  @breaks.look_ahead(measure, rest, ruler)
  match measure.kind {
    :space => {
      @glyphs.push(space)
      @base = measure
    }
    :line_break => {
      if not (@follows_cr and char == '\n') { @glyphs.push(line_break) }
      @base = none
    }
    :control => @add_escape(char)
    :mark => {
      @ensure_base(ruler)
      @glyphs.push(Glyph.new(char, measure.width, :mark))
    }
    :invisible if @can_attach() => @glyphs.push(Glyph.new(char, measure.width, :joined))
    :invisible => {
      @start_cluster(char, measure)
      @base = none
    }
    :ordinary | :opening | :closing | :dash if @syllable.continues_with(char) and @can_attach() => {
      @glyphs.push(Glyph.new(char, measure.width, :joined))
      @base = measure
    }
    :ordinary | :opening | :closing | :dash if continues_grapheme and @can_attach() => {
      @glyphs.push(Glyph.new(char, measure.width, :joined))
      if @base is none { @base = measure }
    }
    :ordinary | :opening | :closing | :dash => @start_cluster(char, measure)
  }

  @follows_cr = char == '\r'
  @syllable.add(char, measure)
  @breaks.add(char, measure)
}

spec fn Builder.knows_word(self) -> Bool { @breaks.agrees_with(@glyphs, @base) }

fn Builder.can_attach(self) -> Bool { @glyphs.last() is some(last) and not last.role.is_blank }

// Most characters come through here, so a call would cost about 1% of a run.
inline fn Builder.start_cluster(edit self, char: Char, measure: Measure) {
  proved require not acts_on_terminal(Int(char)) and @knows_word()

  role = @breaks.start_cluster(char, measure, @glyphs, @base)
  @glyphs.push(Glyph.new(char, measure.width, role))
  @base = measure
}

fn Builder.add_escape(edit self, char: Char) {
  proved require @knows_word()
  claim shapes_of(@glyphs) == shapes_of(old @glyphs) + escape(Int(char))

  @start_cluster('\\', escapes.backslash)
  escapes.add_code(edit @glyphs, char)
  @base = none
}

// A mark with no base would combine with the table's padding, or with an escape.
fn Builder.ensure_base(edit self, ruler: Ruler) {
  proved require @knows_word()
  claim @can_attach()
  claim if old @base is not none { shapes_of(@glyphs) == shapes_of(old @glyphs) }

  if @base is none {
    @start_cluster(dotted_circle, ruler.measure(dotted_circle))
  } else if not @can_attach() {
    // The mark is on a space, which wrapping now has to keep.
    edit last = @glyphs[@glyphs.size - 1]
    last = Glyph.new(last.char, last.width, :word_start)
  }
}
