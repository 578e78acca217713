// A column with a minimum width of 1, whose cells have these lengths and can break anywhere.
fn column_of(lengths: [Int], spare: Size) -> Heights {
  lengths.map(length => Staircase.new(spare, extra => length.ceil_div(extra + 1)))
}

fn widths_for(columns: [List<Int>], spare: Size) -> List<Int> {
  share(columns.map(lengths => column_of(lengths, spare)), spare).map(extra => extra + 1)
}

test "with room to spare, each column gets just what it needs" {
  expect widths_for([[3, 5], [20, 1], [1, 1]], 100) == [5, 20, 1]
}

test "the longer text gets the more room" { expect widths_for([[10], [30]], 18) == [5, 15] }

test "many long cells outweigh a single longer one" {
  expect widths_for([[30, 1, 1, 1, 1], [20, 20, 20, 20, 20]], 28) == [10, 20]
}

type Length = Int where 1 <= it <= 40
type Spare = Int where 0 <= it <= 14

fn table_height(rows: [[Length; 4]], widths: [Int]) -> Int {
  rows.sum(row => List.filled_by(4, at => Int(row[at]).ceil_div(widths[at])).max() else 0)
}

fn height_after_sharing(rows: [[Length; 4]], spare: Size, effort: Size) -> Int {
  columns = List.filled_by(4, at => column_of(rows.map(row => Int(row[at])), spare))
  table_height(rows, share(columns, spare, effort).map(extra => extra + 1))
}

test "no way to share makes a small table shorter" (rows: List<[Length; 4]>, spare: Spare) {
  var least = Int.max_value()
  for a in 0..=spare {
    for b in 0..=spare - a {
      for c in 0..=spare - a - b {
        least = min(least, table_height(rows, [a + 1, b + 1, c + 1, spare - a - b - c + 1]))
      }
    }
  }

  expect height_after_sharing(rows, spare, default_effort) == least
}

test "a search that's cut short is no worse than none" (
  rows: List<[Length; 4]>,
  spare: Spare,
  effort: u16,
) {
  expect height_after_sharing(rows, spare, effort) <= height_after_sharing(rows, spare, 0)
}
