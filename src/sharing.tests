// A column with a minimum width of 1, whose cells have these lengths and can break anywhere.
fn heights_of(lengths: [Int], spare: Size) -> Heights {
  lengths.map(length => Staircase.new(spare, extra => length.ceil_div(extra + 1)))
}

fn widths_for(columns: [List<Int>], spare: Size) -> List<Int> {
  share(columns.map(lengths => heights_of(lengths, spare)), spare).map(extra => extra + 1)
}

test "with room to spare, each column gets just what it needs" {
  expect widths_for([[3, 5], [20, 1], [1, 1]], 100) == [5, 20, 1]
}

test "the longer text gets the more room" { expect widths_for([[10], [30]], 18) == [5, 15] }

test "many long cells outweigh a single longer one" {
  expect widths_for([[30, 1, 1, 1, 1], [20, 20, 20, 20, 20]], 28) == [10, 20]
}

type Length = Int where 1 <= it <= 40
type Spare = Int where 0 <= it <= 14

fn table_height(rows: [[Length; 4]], widths: [Int]) -> Int {
  rows.sum(row => List.filled_by(4, at => Int(row[at]).ceil_div(widths[at])).max() else 0)
}

fn height_after_sharing(rows: [[Length; 4]], spare: Size, effort: Size) -> Int {
  columns = List.filled_by(4, at => heights_of(rows.map(row => Int(row[at])), spare))
  table_height(rows, share(columns, spare, effort).map(extra => extra + 1))
}

test "no way to share makes a small table shorter" (rows: List<[Length; 4]>, spare: Spare) {
  var least = Int.max_value()
  for a in 0..=spare {
    for b in 0..=spare - a {
      for c in 0..=spare - a - b {
        least = min(least, table_height(rows, [a + 1, b + 1, c + 1, spare - a - b - c + 1]))
      }
    }
  }

  expect height_after_sharing(rows, spare, default_effort) == least
}

test "rows far down a table count as much as the first ones" (
  rows: List<[Length; 4]>,
  spare: Spare,
) {
  above = List<[Length; 4]>.filled(1000, [1, 1, 1, 1])
  expect height_after_sharing(above + rows, spare, default_effort)
    == above.size + height_after_sharing(rows, spare, default_effort)
}

test "a search that's cut short is no worse than none" (
  rows: List<[Length; 4]>,
  spare: Spare,
  effort: u16,
) {
  expect height_after_sharing(rows, spare, effort) <= height_after_sharing(rows, spare, 0)
}

test "with no search, the width goes where it saves the most lines" {
  expect share([heights_of([2], 1), heights_of([40], 1)], 1, effort: 0) == [0, 1]
  expect share([heights_of([40], 3), heights_of([4], 3)], 3, effort: 0) == [3, 0]
  expect share([heights_of([10], 18), heights_of([30], 18)], 18, effort: 0) == [4, 14]
}

test "with no search, no cell wraps if there's room for them all" (rows: List<[Length; 4]>) {
  spare = List.filled_by(4, at => rows.map(row => row[at] - 1).max() else 0).sum()
  expect height_after_sharing(rows, spare, 0) == rows.size
}

test "no width is left unused that would save a cell a line" (rows: List<[Length; 4]>, spare: u8) {
  columns = List.filled_by(4, at => heights_of(rows.map(row => Int(row[at])), spare))
  widths = share(columns, spare, each(0, 1000)).map(extra => extra + 1)
  unused = Int(spare) + 4 - widths.sum()
  for row in rows {
    for at, length in row {
      expect Int(length).ceil_div(widths[at] + unused) == Int(length).ceil_div(widths[at])
    }
  }
}

// Each cell fills its row's lines exactly at these widths, so any other share makes every row
// taller.
test "a table with too many columns to search is still as short as can be" {
  widths = List.filled_by(40, at => 2 + at * 7 % 11)
  row_heights = [1, 3, 2, 1, 2]
  spare = widths.sum() - widths.size
  columns = widths.map(width => heights_of(row_heights.map(height => height * width), spare))
  expect share(columns, spare, each(0, 100_000)).map(extra => extra + 1) == widths
}

test "one huge cell doesn't take the width that would halve all the other rows" {
  huge = heights_of([300] + List.filled(400, 1), 12)
  columns = [huge] + List.filled(10, heights_of(List.filled(401, 2), 12))
  expect share(columns, 12, effort: 0) == [2] + List<Size>.filled(10, 1)
}
