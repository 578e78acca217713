import ./dropping { column_frame, table_frame }
import ./samples { cell_of, column_of }

// Every column starts `width` wide.
fn widths_for(columns: [Column], width: Size, unused: Size) -> List<Int> {
  slots = List.filled_by(columns.size, column => Slot { column, width })
  screen = table_frame + columns.size * (width + column_frame) + unused
  widened_for_words(columns, slots, screen).map(slot => Int(slot.width))
}

test "a column is widened for the widest word that can fit, in its heading or a cell" {
  column = column_of(["abcde", "ab abcdefg\nab", "abcdefghijkl"])
  expect widths_for([column], 2, each(0..=2)) == [2]
  expect widths_for([column], 2, each(3..=4)) == [5]
  expect widths_for([column], 2, each(5..=9)) == [7]
  expect widths_for([column], 2, each(10, 60_000)) == [12]
  expect widths_for([Column { ..column, cap: 11 }], 2, 80) == [7]
  expect widths_for([Column { ..column, cap: 1 }], 2, 80) == [2]
}

test "a word ends wherever a line may break" {
  expect widths_for([column_of(["来週の会議は本社で"])], 2, 80) == [2]
  expect widths_for([column_of(["Anne-Marie\u{200b}Jo"])], 2, 80) == [5]
  expect widths_for([column_of(["合計100\u{a0}円です"])], 2, 80) == [6]
}

test "the highest and the lowest priorities that can be given are in order too" {
  columns = [Int.min_value(), Int.max_value(), 0].map(priority => {
    Column { ..column_of(["abc"]), priority }
  })

  expect widths_for(columns, 1, 2) == [1, 3, 1]
  expect widths_for(columns, 1, 4) == [1, 3, 3]
}

type Length = Int where 1 <= it <= 12
type Rank = Int where -1 <= it <= 1
type Spare = Int where 0 <= it <= 25
data Sample { words: [Length; 3], priority: Rank, cap: Length? }

test "columns are widened as a plain model widens them" (samples: [Sample; 4], spare: Spare) {
  var expected = List.filled(4, 3), unused: Int = spare
  for priority in [1, 0, -1] {
    for at, sample in samples {
      if sample.priority != priority { continue }
      allowed = sample.words.filter(word => 3 < word <= min(3 + unused, sample.cap else 12))
      expected[at] = allowed.max() else 3
      unused -= expected[at] - 3
    }
  }

  columns = samples.map(sample => Column {
    cells: [cell_of(sample.words.map(word => "x".repeat(word)).join(" "))],
    priority: sample.priority,
    cap: sample.cap,
  })

  expect widths_for(columns, 3, spare) == expected
}
