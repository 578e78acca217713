import ./glyph { Role, text_of, width_of }
import ./samples { Fragment, cell_of, narrowest_for, text_from }

// Shows a cell with / before each word, and · between the clusters of a word.
fn outline(text: Str) -> Text {
  var shown = ""
  for glyph in cell_of(text).glyphs {
    shown.add(match glyph.role {
      :word_start => "/{glyph.char}"
      :letter => "·{glyph.char}"
      :mark | :joined => "{glyph.char}"
      :space => "_"
      :line_break => "$"
    })
  }

  shown
}

test "a cell is as wide as its characters" {
  expect width_of(cell_of("山田 Zoe\u{308}").glyphs) == 8
  expect width_of(cell_of("café", :narrow).glyphs) == 4
  expect width_of(cell_of("café", :wide).glyphs) == 5
  expect width_of(cell_of("\u{1112}\u{1161}\u{11ab}").glyphs) == 2
  expect width_of(cell_of("\x1b").glyphs) == 4
}

test "words end at blanks, and beside wide characters but not their punctuation" {
  expect outline("ab c\td\r\ne\n\nf") == "/a·b_/c_/d$/e$$/f"
  expect outline("ab\u{200b}cd") == "/a·b\u{200b}/c·d"
  expect outline("\x1b\u{200b}cd") == "/\\x1b\u{200b}/c·d"
  expect outline("山「コー」だ。ok") == "/山/「·コ·ー·」/だ·。/o·k"
  expect cell_of("éé", :wide).glyphs[1].role == :letter
}

test "a word may end after a hyphen that's inside it" {
  expect outline("a-b -v 1-2 a\u{2011}b") == "/a·-/b_/-·v_/1·-·2_/a·\u{2011}·b"
}

test "a letter only counts for a hyphen until the next place where a line may break" {
  expect outline("--a--b-c") == "/-·-·a·-·-/b·-/c"
  expect outline("山--v") == "/山/-·-·v"
  expect outline("a \u{301}-v") == "/a/ \u{301}·-·v"
  expect outline("a\u{a0}--v") == "/a·\u{a0}·-·-/v"
  expect outline("\u{600}١-v") == "/\u{600}١·-/v"
}

test "a word may still end beside a wide character, with no letter before the hyphen" {
  expect outline("山--山 +－v") == "/山/-·-/山_/+/－/v"
}

test "a run of punctuation beside a blank stays with what's on its other side" {
  expect outline("--山 －v @山田") == "/-·-·山_/－·v_/@·山/田"
  expect outline("山田」「\n。「山田“") == "/山/田·」·「$/。·「·山/田·“"
  expect outline("山 」「 山") == "/山_/」·「_/山"
  expect outline("山@山」「山+ ¥山") == "/山·@/山·」/「·山/+_/¥/山"
}

test "a run goes on through what can't be seen, but a zero-width space still ends a word" {
  expect outline("\u{200b}@\u{200e}山“\u{200b} ") == "/\u{200b}·@\u{200e}·山·“\u{200b}_"
  expect outline("@\u{200b}山\u{200b}“") == "/@\u{200b}/山\u{200b}/“"
}

test "only a space or a line break is a blank for a run" {
  expect outline("山“\u{3000}@山") == "/山/“·\u{3000}·@/山"
  expect outline("山“ \u{301}@山") == "/山·“/ \u{301}·@/山"
}

test "a straight quote stays with both its neighbors" {
  quote = each("\"", "'")
  expect outline("山田{quote}至急{quote}「便") == "/山/田·{quote}·至/急·{quote}·「·便"
  expect outline("山{quote}\u{301}田{quote}\u{200b}便")
    == "/山·{quote}\u{301}·田·{quote}\u{200b}/便"
}

table Sign       | text: Str {
  hyphen         | "-"
  en_dash        | "–"
  bracket        | "("
  quote          | "\""
  accented       | "*\u{301}"
  no_break_space | "\u{a0}"
  escape         | "\x1b"
}

test "a word only ends at a hyphen if it has a letter or a digit of its own" (
  before: List<Fragment>,
  signs: List<Sign>,
  ambiguous: ruler.Ambiguous,
) {
  start = text_from(before) + each(" ", "\n", "a\u{200b}")
  lead = each("", "é", "7", "٣")
  option = signs.map(sign => sign.text).join("") + each("-v", "—v")
  last = cell_of(start + lead + option, ambiguous).glyphs.last()
  expect last?.role == if lead == "" { Role.letter } else { Role.word_start }
}

test "a no-break character holds its neighbors, whatever is on it" {
  on_it = each("", "\u{301}", "\u{93e}\u{301}", "\u{200e}")
  expect outline("山\u{a0}{on_it}田中") == "/山·\u{a0}{on_it}·田/中"
  expect outline("山\u{2060}{on_it}田中") == "/山\u{2060}{on_it}·田/中"
}

test "a word joiner still holds when its mark is given a base" {
  expect outline("\u{2060}\u{301}山") == "/\u{2060}·◌\u{301}·山"
}

test "a word still ends at a blank or a zero-width space beside a no-break character" {
  expect outline("a\u{a0} \u{a0}\t\u{2060}\n山") == "/a·\u{a0}_/\u{a0}_/\u{2060}$/山"
  expect outline("a\u{a0} \u{301}") == "/a·\u{a0}/ \u{301}"
  expect outline("a\u{200b}\u{a0}\u{200b}b\u{2060}\u{200b}c")
    == "/a\u{200b}/\u{a0}\u{200b}/b\u{2060}\u{200b}/c"
  expect outline("\u{a0}\u{200b}\u{200e}山") == "/\u{a0}\u{200b}\u{200e}/山"
}

test "a zero-width space doesn't end a word if a word joiner is right after it" {
  expect outline("a\u{200b}\u{2060}b山\u{200b}\u{2060}田")
    == "/a\u{200b}\u{2060}·b/山\u{200b}\u{2060}·田"
}

test "whatever a reader sees as one character is one cluster" {
  text = each("e\u{323}\u{302}", "か\u{3099}", "ｶﾞ", "कि", "က\u{102c}", "🇯🇵", "👍🏽", "👩\u{200d}💻")
  expect outline(text) == "/{text}"
}

test "a cluster ends where the next character that a reader sees begins" {
  expect outline("🇯🇵🇫🇷ｶﾞｷﾞa") == "/🇯🇵·🇫🇷·ｶﾞ·ｷﾞ·a"
}

test "no cluster is wider than an escape and all that takes room when it's attached" (
  fragments: List<Fragment>,
) {
  joiners = fragments.count(fragment => {
    fragment is :spacing_mark | :skin_tone | :emoji | :leading_vowel | :following_vowel | :virama
  })

  expect narrowest_for(cell_of(text_from(fragments))) <= 6 + joiners * 2
}

test "a leading vowel, a consonant, its marks and one following vowel are one cluster" {
  expect outline("เเข้าะเa") == "/เ·เข้า·ะ·เ·a"
  expect outline("เ\u{e48}กaา") == "/เ\u{e48}·ก·a·า"
  expect outline("เ\u{200b}ก\u{200b}า") == "/เ\u{200b}/ก\u{200b}/า"
}

test "a virama only takes a letter that's right after it" {
  expect outline("ಸ್ತ್ರ") == "/ಸ್ತ್ರ"
  expect outline("ನ್1ನ್\u{200c}ನ್ ನ್\x07") == "/ನ್·1·ನ್\u{200c}·ನ್_/ನ್·\\x07"
  expect outline("山\u{ccd}ab\u{ccd}山c") == "/山\u{ccd}a·b\u{ccd}山/c"
}

test "CR LF is the only pair of line breaks that counts as one" {
  expect outline("a\n\rb\r\r\nc\r\u{2028}d") == "/a$$/b$$/c$$/d"
}

test "a control character is shown as an escape" {
  expect outline("a\x1b[0") == `/a·\x1b·[·0`
  expect outline("\0\u{9b}\u{202e}") == `/\x00·\x9b·\u202e`
  expect outline("山\0「a\0。\0\u{200e}山") == "/山/\\x00/「·a·\\x00·。/\\x00\u{200e}/山"
}

fn word_count(text: Str) -> Int {
  cell_of(text).glyphs.count(glyph => glyph.role is :word_start)
}

test "a line may break beside an escape just where it may beside a letter" (
  before: List<Fragment>,
  after: List<Fragment>,
) {
  // Unlike an escape, a letter counts for a hyphen, and can be the base of a mark or a skin tone.
  plain = after.filter(next => next is not :hyphen | :accent | :spacing_mark | :virama | :skin_tone)
  start = text_from(before) + each("a", "a ", "山", "(", "\u{200b}")
  rest = each("", "\u{200e}", "\u{2060}", "\u{301}") + text_from(plain)
  control = each("\0", "\u{9b}", "\u{202e}")
  expect word_count(start + control + rest) == word_count(start + "x" + rest)
}

test "a mark with no base is given one, and a space can be one" {
  expect outline("\u{301}") == "/◌\u{301}"
  expect outline("a\n\u{301}\u{302}") == "/a$/◌\u{301}\u{302}"
  expect outline("\x07\u{301}") == "/\\x07·◌\u{301}"
  expect outline("\u{200b}\u{301}") == "/\u{200b}·◌\u{301}"
  expect outline("a \u{301}") == "/a/ \u{301}"
}

test "a cell has its text, changed only to be safe" (fragments: List<Fragment>) {
  text = text_from(fragments)
  var expected = text.replace("\x1b", `\x1b`).replace("\u{202e}", `\u202e`)
  for blank in ["\r\n", "\r", "\n", "\t"] { expected = expected.replace(blank, " ") }
  expect text_of(cell_of(text).glyphs).replace("◌", "") == expected
}

test "a mark keeps a base that's itself joined to an invisible character" {
  expect outline("\u{200d}🏽\u{301}") == "/\u{200d}🏽\u{301}"
}

test "a dotted circle never comes between a mark and a visible base" (before: List<Fragment>) {
  text = text_from(before) + each("a", "山", "🏽") + each("", "\u{200d}")
  shown = text_of(cell_of(text).glyphs)
  expect text_of(cell_of(text + "\u{301}").glyphs) == shown + "\u{301}"
}
