import ./samples { cell_of }

fn drawn(texts: [List<Text>], slots: [Slot]) -> Text {
  columns = texts.map(cells => Column { cells: cells.map(text => cell_of(text)) })
  var output = List<u8>()
  draw(columns, slots, bytes => output.extend(bytes))
  output.utf8_lossy().trim_end()
}

test "cells are padded by their width, and a row's later lines are marked" {
  slots = [Slot { column: 0, width: 5 }, Slot { column: 2, width: 3 }]
  expect drawn([["name", "山田太郎", ""], ["x", "y", "z"], ["n", "e\u{301}", ""]], slots) == """
    +-------+-----+
    | name  | n   |
    +-------+-----+
    | 山田  | e\u{301}   |
    : 太郎  :     :
    |       |     |
    +-------+-----+
    """
}

test "a table may have only its headings" {
  expect drawn([["a"]], [Slot { column: 0, width: 1 }]) == "+---+\n| a |\n+---+"
}
