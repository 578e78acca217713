// A column with a minimum width of 1, whose cells have these lengths and can break anywhere.
fn column_of(lengths: [Int], spare: Size) -> Heights {
  lengths.map(length => Staircase.new(spare, extra => length.ceil_div(extra + 1)))
}

fn widths_for(columns: [List<Int>], spare: Size) -> List<Int> {
  share(columns.map(lengths => column_of(lengths, spare)), spare).map(extra => extra + 1)
}

test "with room to spare, each column gets just what it needs" {
  expect widths_for([[3, 5], [20, 1], [1, 1]], 100) == [5, 20, 1]
}

test "the longer text gets the more room" { expect widths_for([[10], [30]], 18) == [5, 15] }

test "many long cells outweigh a single longer one" {
  expect widths_for([[30, 1, 1, 1, 1], [20, 20, 20, 20, 20]], 28) == [10, 20]
}
