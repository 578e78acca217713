fn kept(columns: [(Size, Int)], screen: ScreenWidth) -> List<Bool> {
  kept_columns(columns.map(((minimum, priority)) => Need { minimum, priority }), screen)
}

test "a column goes only when the screen is a cell too narrow" {
  expect kept([(4, 0), (2, 0)], 13) == [true, true]
  expect kept([(4, 0), (2, 0)], 12) == [true, false]
  expect kept([(4, 0), (2, 0)], 8) == [true, false]
  expect kept([(4, 0), (2, 0)], 7) == [false, false]
}

test "the lowest priority goes first, wherever it is" {
  columns: List<(Size, Int)> = [(1, Int.min_value()), (1, Int.max_value()), (1, 0)]
  expect kept(columns, 9) == [false, true, true]
  expect kept(columns, 5) == [false, true, false]
}

test "a narrow column isn't shown in place of a more important one" {
  expect kept([(1, 3), (50, 2), (1, 1)], 20) == [true, false, false]
}

data SmallNeed { minimum: Small, priority: Small }
type Small = Int where 0 <= it <= 5

test "it matches dropping one column at a time" (columns: List<SmallNeed>, screen: u8) {
  width = Int(screen) % 60 + 1
  var left = List.filled_by(columns.size, at => at)
  while 1 + left.sum(at => columns[at].minimum + 3) > width {
    lowest = left.find_min_by(at => (columns[at].priority, -at)) else panic("one cell always fits")
    _ = left.remove(lowest)
  }

  needs = columns.map(column => Need { minimum: column.minimum, priority: column.priority })
  expect kept_columns(needs, width) == List.filled_by(columns.size, at => left.has(at))
}
