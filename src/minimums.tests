import ./samples { cell_of, column_of, number_column }

test "a column's minimum is its widest chunk, up to twelve cells" {
  expect minimum_width(column_of(["name", "山田太郎 Jo"]), 80) == 8
  expect minimum_width(column_of(["Donaudampfschifffahrt"]), 80) == 12
  expect minimum_width(column_of([""]), 80) == 1
}

test "a space, a tab or a line break ends a chunk for the minimum, and nothing else does" {
  for blank in [" ", "\t", "\n", "\r", "\r\n", "\u{2028}", "\u{2029}"] {
    expect minimum_width(column_of(["one{blank}four"]), 80) == 4
  }

  for link in ["-", "\u{a0}", "x\u{200b}", " \u{301}"] {
    expect minimum_width(column_of(["one{link}four"]), 80) == 8
  }
}

test "a chunk or an escape counts toward the minimum, however far down it is" {
  row = each(0, 100, 4999)
  var cells = List.filled(5000, cell_of("a"))
  cells[row] = cell_of("Kyoto\x1b")
  expect minimum_width(Column { cells }, 80) == 9
  expect minimum_width(Column { cells, minimum: 1 }, 80) == 4
}

test "a number column's minimum is never less than another column's would be" {
  expect minimum_width(number_column(["amount", "1.5"]), 80) == 6
  expect minimum_width(Column { ..number_column(["n", "1.5"]), minimum: 9 }, 80) == 9
  expect minimum_width(Column { ..number_column(["n", "1", "\x1b"]), minimum: 1 }, 80) == 4
}
