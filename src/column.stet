// A table's columns, and the room that they're given on the screen.
import ./cell { Cell }
import ./dropping { ScreenWidth, column_frame, table_frame }
import ./numbers { Numbers }
import ./pieces { clusters_fit }

// The first cell is the heading.
pub data Column {
  cells: List<Cell>,
  priority: Int = 0,
  minimum: ScreenWidth? = none,
  cap: ScreenWidth? = none,
  numbers: Numbers? = none,  // if it's a number column
}

// A column that's shown, by its position in the input, and the width of its text.
pub data Slot { column: Size, width: Size }

pub spec fn table_width(slots: [Slot]) -> Int {
  table_frame + slots.sum(slot => slot.width + column_frame)
}

// The width that's left on the screen.
pub fn unused_width(slots: [Slot], screen: ScreenWidth) -> Int {
  claim result == screen - table_width(slots)

  screen - table_frame - slots.sum(slot => slot.width + column_frame)
}

// Whether the column can be wrapped to `width` at all, with any numbers lined up.
pub spec fn has_room(column: Column, width: Int) -> Bool {
  every cell in column.cells { clusters_fit(cell.glyphs, width) }
    and if column.numbers is some(numbers) { numbers.widest_head + numbers.widest_tail <= width }
}

pub spec fn can_wrap(columns: [Column], slots: [Slot]) -> Bool {
  every slot in slots {
    slot.column < columns.size and has_room(columns[slot.column], slot.width)
  }
}
