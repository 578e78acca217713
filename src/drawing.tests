import ./samples { column_of, number_column }

fn drawn(texts: [List<Text>], slots: [Slot]) -> Text {
  drawn_columns(texts.map(cells => column_of(cells)), slots)
}

fn drawn_columns(columns: [Column], slots: [Slot]) -> Text {
  var output = List<u8>()
  draw(columns, slots, bytes => output.extend(bytes))
  output.utf8_lossy().trim_end()
}

test "cells are padded by their width, and a row's later lines are marked" {
  slots = [Slot { column: 0, width: 5 }, Slot { column: 2, width: 3 }]
  expect drawn([["name", "山田太郎", ""], ["x", "y", "z"], ["n", "e\u{301}", ""]], slots) == """
    +-------+-----+
    | name  | n   |
    +-------+-----+
    | 山田  | e\u{301}   |
    : 太郎  :     :
    |       |     |
    +-------+-----+
    """
}

test "a table may have only its headings" {
  expect drawn([["a"]], [Slot { column: 0, width: 1 }]) == "+---+\n| a |\n+---+"
}

test "numbers line up on their rows' first lines, and other text is aligned right" {
  amounts = number_column(["2026 sum", " 1 200 \n", "-.25", "to be  set \n\n山 \u{301} ", ""])
  rates = number_column(["%", "a b", "5%", "10", "n/a"])
  slots = [Slot { column: 0, width: 9 }, Slot { column: 1, width: 3 }]
  expect drawn_columns([amounts, rates], slots) == """
    +-----------+-----+
    |  2026 sum |   % |
    +-----------+-----+
    |  1 200    | a b |
    |      -.25 |  5% |
    |     to be | 10  |
    :       set :     :
    :           :     :
    :       山 \u{301} :     :
    |           | n/a |
    +-----------+-----+
    """
}
