import ./glyph { text_of }
import ./minimums { minimum_width }
import ./samples { Fragment, column_of, number_column, text_from }
import ./wrapping { wrap }

fn placed(columns: [Column], screen: ScreenWidth) -> List<(Int, Int)> {
  lay_out(columns, screen).map(slot => (slot.column, slot.width))
}

test "a column of short lines isn't dropped as if they were one chunk" {
  expect placed([column_of(["id"]), column_of(["one\ntwo\nsix"])], 12) == [(0, 2), (1, 3)]
}

test "a long word is cut sooner than fail on a narrow screen" {
  expect placed([column_of(["Donaudampfschifffahrt"])], 10) == [(0, 6)]
}

test "a minimum that the user sets is kept to, but always has room for a cluster" {
  expect placed([column_of(["a"], minimum: 20)], 80) == [(0, 20)]
  expect minimum_width(column_of(["table"], minimum: 1), 80) == 1
  expect minimum_width(column_of(["a山"], minimum: 1), 80) == 2
  expect minimum_width(column_of(["a\x1b"], minimum: 1), 80) == 4
}

test "a number column has room for its widest head beside its widest tail" {
  amounts = number_column(["n", "1 234 567 890", "0.125", "n/a"])
  expect minimum_width(amounts, each(5, 80)) == 17
  expect minimum_width(Column { ..amounts, minimum: 3 }, 80) == 17
  expect lay_out([amounts], 20) fails TooNarrow { needed: 21 }
  expect placed([column_of(["id"]), amounts], 25) == [(0, 2)]
  expect placed([column_of(["id"]), amounts], 26) == [(0, 2), (1, 17)]
}

test "the width that numbers need isn't given to another column to keep the table short" {
  columns = [column_of(["a b c d e f", ""]), number_column(["n", "1 000 000"])]
  expect placed(columns, 21) == [(0, 5), (1, 9)]
}

test "as the screen narrows, columns wrap before any is dropped" {
  columns = [column_of(["id"]), column_of(["one two six"], priority: 1)]
  expect placed(columns, 80) == [(0, 2), (1, 11)]
  expect placed(columns, 19) == [(0, 2), (1, 7)]
  expect placed(columns, 12) == [(0, 2), (1, 3)]
  expect placed(columns, 11) == [(1, 7)]
}

test "if the most important column doesn't fit, the failure says what it needs" {
  columns = [column_of(["a"]), column_of(["山"], priority: 1), column_of(["\x1b"], priority: 1)]
  expect lay_out(columns, each(1..6)) fails TooNarrow { needed: 6 }
  expect placed(columns, 6) == [(1, 2)]
}

test "on the widest screen, a long cell that fits isn't wrapped" {
  expect placed([column_of(["id"]), column_of(["x".repeat(65_526)])], 65_535)
    == [(0, 2), (1, 65_526)]
}

fn capped(column: Column, cap: ScreenWidth) -> Column { Column { ..column, cap } }

test "a column wraps to its cap, and stays narrower if it needs less" {
  words = column_of(["one two six ten"])
  expect placed([capped(words, each(15, 16, 65_535))], 80) == [(0, 15)]
  expect placed([capped(words, each(7..=14))], 80) == [(0, 7)]
  expect placed([capped(words, each(3..=6))], 80) == [(0, 3)]
}

test "a default minimum comes down to the cap, so a column that was dropped may fit" {
  email = column_of(["taro.yamada@example.jp"])
  expect minimum_width(capped(email, 13), 80) == 12
  expect minimum_width(capped(email, 11), 80) == 11
  expect minimum_width(capped(email, 11), 10) == 6
  expect placed([column_of(["id"]), capped(email, 9)], 17) == [(0, 2)]
  expect placed([column_of(["id"]), capped(email, 8)], 17) == [(0, 2), (1, 8)]
}

test "an equal minimum and cap fix a column's width" {
  column = column_of([each("", "a", "one two six ten", "Donaudampfschifffahrt")], minimum: 9)
  expect placed([capped(column, 9)], each(13, 80)) == [(0, 9)]
}

test "the other columns may use the width that a capped one can't" {
  long = column_of(["x".repeat(60)], minimum: 1)
  short = column_of(["y".repeat(20)], minimum: 1)
  expect placed([long, short], 47) == [(0, 30), (1, 10)]
  expect placed([capped(long, 20), short], 47) == [(0, 20), (1, 20)]
}

test "a cap gives way to a cluster, but by no more than that needs" {
  expect placed([capped(column_of(["山田 太郎"]), 1)], 80) == [(0, 2)]
  expect placed([capped(column_of(["one two\x1b"]), each(1..=4))], 80) == [(0, 4)]
  expect placed([capped(column_of(["a山b"], minimum: 1), 1)], 80) == [(0, 2)]
}

test "a cap gives way to numbers lined up, but not to their heading" {
  amounts = capped(number_column(["the net amount", "1200", "0.125"]), each(1..=8))
  expect placed([amounts], 80) == [(0, 8)]
  expect placed([column_of(["id"]), amounts], 16) == [(0, 2)]
}

type Cap = Int where 1 <= it <= 20
type Spare = Int where 0 <= it <= 30

fn table_height(columns: [Column], left: Size, right: Size) -> Int {
  List
    .filled_by(columns[0].cells.size, row => {
      max(max(wrap(columns[0].cells[row], left).size, wrap(columns[1].cells[row], right).size), 1)
    })
    .sum()
}

fn check_is_shortest(texts: [[List<Fragment>; 3]; 2], caps: [Cap?; 2], spare: Spare) {
  columns = List.filled_by(2, at => {
    Column { ..column_of(texts[at].map(cell => text_from(cell))), cap: caps[at] }
  })

  left = minimum_width(columns[0], 80)
  right = minimum_width(columns[1], 80)
  widest_left = max(left, caps[0] else left + spare)
  widest_right = max(right, caps[1] else right + spare)
  least = List
    .filled_by(spare + 1, extra => {
      table_height(
        columns,
        min(left + extra, widest_left),
        min(right + spare - extra, widest_right),
      )
    })
    .min()
  slots = lay_out(columns, left + right + spare + 7)
  expect slots[0].width <= widest_left and slots[1].width <= widest_right
  expect table_height(columns, slots[0].width, slots[1].width) == least
}

test "no other widths make a small table of real text shorter" (
  texts: [[List<Fragment>; 3]; 2],
  spare: Spare,
) {
  check_is_shortest(texts, [none, none], spare)
}

test "no other widths within the caps make a small table shorter" (
  texts: [[List<Fragment>; 3]; 2],
  caps: [Cap; 2],
  spare: Spare,
) {
  check_is_shortest(texts, [caps[0], caps[1]], spare)
}

table Syllable | text: Str {
  leading      | "เช"
  following    | "ค้า"
  both         | "เข้า"
  lao          | "ໄປ"
  lao_both     | "ເຈົ້າ"
  kannada      | "ನ್ನ"
  tamil        | "க்கு"
  khmer        | "ស្ត្រ"
}

test "a syllable is on one line at any width that its column can have" (
  before: List<Fragment>,
  syllable: Syllable,
  after: List<Fragment>,
) {
  column = column_of([text_from(before) + syllable.text + text_from(after)], minimum: 1)
  narrowest = minimum_width(column, 80)
  for width in narrowest..narrowest + 10 {
    expect wrap(column.cells[0], width).any(line => text_of(line).contains(syllable.text))
  }
}
