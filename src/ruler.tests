// These tests call the real Python.

fn measured(char: Char, ambiguous: Ambiguous = :narrow) -> Measure {
  Ruler.new(Set.of([char]), ambiguous).measure(char)
}

test "wide and fullwidth characters take two cells, and others take one" {
  ambiguous = each(Ambiguous.all)
  for char in "山たＡ한😀".chars {
    expect measured(char, ambiguous)
      == Measure { kind: :ordinary, width: 2, doubt: none, is_wide: true }
  }

  for char in "a7ｱñ\u{a0}◌".chars {
    expect measured(char, ambiguous)
      == Measure { kind: :ordinary, width: 1, doubt: none, is_digit: char == '7' }
  }
}

test "the policy decides the width of an ambiguous character" {
  for char in "é°Ω─".chars {
    expect measured(char, :narrow) == Measure { kind: :ordinary, width: 1, doubt: :ambiguous }
    expect measured(char, :wide) == Measure { kind: :ordinary, width: 2, doubt: :ambiguous }
  }
}

test "a nonspacing or enclosing mark takes no room, even if its class is ambiguous or wide" {
  for char in "\u{301}\u{3099}\u{20dd}\u{5b4}".chars {
    expect measured(char, :wide) == Measure { kind: :mark, width: 0, doubt: none }
  }
}

test "whatever would act on a terminal is a control" {
  for char in "\0\x07\x08\x0b\x0c\x1b\x7f\u{85}\u{9b}\u{202e}\u{2066}".chars {
    expect measured(char).kind == :control and measured(char).doubt == :control
  }
}

test "spaces, line breaks and punctuation are told apart" {
  for char in " \t".chars { expect measured(char).kind == :space }
  for char in "\n\r\u{2028}\u{2029}".chars { expect measured(char).kind == :line_break }
  for char in "(「“".chars { expect measured(char).kind == :opening }
  for char in ")」”。,ー".chars { expect measured(char).kind == :closing }
}

test "characters that terminals disagree about are in doubt" {
  expect measured('\u{93e}') == Measure { kind: :mark, width: 1, doubt: :spacing_mark }
  expect measured('\u{200d}') == Measure { kind: :invisible, width: 0, doubt: :format }
  expect measured('\u{ad}') == Measure { kind: :ordinary, width: 1, doubt: :format }
  expect measured('\u{fe0f}') == Measure { kind: :mark, width: 0, doubt: :emoji_part }
  expect measured('\u{1f3fd}')
    == Measure { kind: :ordinary, width: 2, doubt: :emoji_part, is_wide: true }
  expect measured('\u{1161}') == Measure { kind: :ordinary, width: 0, doubt: :jamo }
  expect measured('\u{e000}', :wide) == Measure { kind: :ordinary, width: 2, doubt: :private_use }
  expect measured('\u{5d0}') == Measure { kind: :ordinary, width: 1, doubt: :right_to_left }
  expect measured('\u{378}').doubt == :unassigned
}

test "Arabic, Syriac and Thaana letters are right-to-left, as Hebrew and N'Ko ones are" {
  char: Char = each('\u{627}', '\u{710}', '\u{780}', '\u{5d0}', '\u{7ca}')
  expect measured(char) == Measure { kind: :ordinary, width: 1, doubt: :right_to_left }
}
