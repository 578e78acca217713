import ./glyph { text_of }
import ./samples { Fragment, cell_of, narrowest_for, text_from }

fn wrapped(text: Str, width: Size) -> List<Text> {
  cell = cell_of(text)
  wrap(cell, width).map(line => text_of(line).trim_end())
}

test "lines break between words" {
  expect wrapped("the quick brown fox", 9) == ["the quick", "brown fox"]
  expect wrapped("the quick brown fox", 8) == ["the", "quick", "brown", "fox"]
  expect wrapped("a 10\u{a0}kg", 5) == ["a", "10\u{a0}kg"]
}

test "a word is cut only if no line could hold it" {
  expect wrapped("a Lüdenscheid b", 6) == ["a", "Lüdens", "cheid", "b"]
}

test "a wide character is never halved, and keeps its punctuation" {
  expect wrapped("山田太郎", 5) == ["山田", "太郎"]
  expect wrapped("東京都。港区", 6) == ["東京", "都。港", "区"]
}

test "an accent stays with its letter, even when it takes room" {
  expect wrapped("e\u{301}e\u{301}\u{323}e", 1) == ["e\u{301}", "e\u{301}\u{323}", "e"]
  expect wrapped("aकि", 2) == ["a", "कि"]
  expect wrapped("ab \u{301}c", 2) == ["ab", " \u{301}c"]
}

test "line breaks are kept, and spaces at the start of a line aren't" {
  expect wrapped(" a  b \r\n  c\n\nd\n", 9) == ["a  b", "c", "", "d"]
  expect wrapped("ab  \ncd", 2) == ["ab", "cd"]
  expect wrapped("", 1).is_empty() and wrapped("  ", 1).is_empty()
}

// Every width that's worth trying, since a cell that has room for all its text wraps no further.
fn widths_for(cell: Cell) -> List<Size> {
  narrowest = narrowest_for(cell)
  List.filled_by(max(width_of(cell.glyphs) - narrowest, 0) + 1, extra => narrowest + extra)
}

test "a wider column never needs more lines" (fragments: List<Fragment>) {
  cell = cell_of(text_from(fragments))
  for width in widths_for(cell) { expect wrap(cell, width + 1).size <= wrap(cell, width).size }
}

test "a zero-width space before a long word doesn't get a line to itself" {
  expect wrapped("\u{200b}abcdef", 4) == ["\u{200b}abcd", "ef"]
}

table Invisible    | text: Str {
  zero_width_space | "\u{200b}"
  direction_mark   | "\u{200e}"
  word_joiner      | "\u{2060}"
  byte_order_mark  | "\u{feff}"
}

test "what can't be seen at the start of a word doesn't move it" (
  before: List<Fragment>,
  invisibles: List<Invisible>,
  after: List<Fragment>,
) {
  start = text_from(before) + each(" ", "\n")
  rest = each("x".repeat(20), "山", "\x1b") + text_from(after)
  plain = cell_of(start + rest)
  pasted = cell_of(start + invisibles.map(invisible => invisible.text).join("") + rest)
  for width in widths_for(pasted) { expect wrap(pasted, width).size == wrap(plain, width).size }
}

// Expects the word to be on one line in any column that has room for it.
fn check_kept_whole(word: Str, text: Str) {
  cell = cell_of(text)
  word_width = width_of(cell_of(word).glyphs)
  for width in widths_for(cell).filter(width => width >= word_width) {
    expect wrap(cell, width).any(line => text_of(line).contains(word))
  }
}

table NoBreak    | text: Str {
  space          | "\u{a0}"
  figure_space   | "\u{2007}"
  narrow_space   | "\u{202f}"
  hyphen         | "\u{2011}"
  word_joiner    | "\u{2060}"
  no_width_space | "\u{feff}"
}

table Neighbor | text: Str {
  letter       | "z"
  digit        | "7"
  dash         | "–"
  kanji        | "円"
  emoji        | "👍🏽"
}

data Link { no_break: NoBreak, has_mark: Bool, next: Neighbor }

test "what no-break characters hold together isn't parted if it fits" (
  before: List<Fragment>,
  first: Neighbor,
  links: [Link; 2],
  after: List<Fragment>,
) {
  var word = "{first.text}"
  for link in links {
    word += "{link.no_break.text}{if link.has_mark { "\u{301}" } else { "" }}{link.next.text}"
  }

  text = "{text_from(before)}山{word}山{text_from(after)}"
  check_kept_whole(word, text)
}

// One of each of Unicode's P categories, narrow and wide, and some that have something on them.
table Stop    | text: Str {
  connector   | "_"
  hyphen      | "-"
  wave_dash   | "〜"
  opening     | "("
  corner      | "「"
  closing     | "」"
  initial     | "“"
  final       | "»"
  at_sign     | "@"
  full_stop   | "。"
  keycap      | "#\u{fe0f}\u{20e3}"
  directional | "!\u{200e}"
}

fn run_of(first: Stop, others: [Stop]) -> Text {
  "{first.text}{others.map(stop => stop.text).join("")}"
}

test "punctuation after a blank stays with the character after it" (
  before: List<Fragment>,
  first: Stop,
  others: List<Stop>,
  next: Neighbor,
) {
  start = each("", text_from(before) + " ", text_from(before) + "\t", text_from(before) + "\n")
  word = "{run_of(first, others)}{next.text}"
  check_kept_whole(word, "{start}{word}山")
}

test "punctuation before a blank stays with the character before it" (
  last: Neighbor,
  first: Stop,
  others: List<Stop>,
  after: List<Fragment>,
) {
  end = each("", " " + text_from(after), "\t" + text_from(after), "\r\n" + text_from(after))

  // A dash is part of the run, which then stays with the character before that.
  word = "{if last is :dash { "山" } else { "" }}{last.text}{run_of(first, others)}"
  check_kept_whole(word, "山山山{word}{end}")
}
