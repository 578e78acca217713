// Gives the width that's left on the screen to the columns whose words would be cut.
import ./caps { within_cap }
import ./column { Column, Slot, can_wrap, table_width, unused_width }
import ./dropping { ScreenWidth }
import ./pieces { fits_words_up_to, has_word_of, widest_word_up_to }
import ./wrapping { wider_is_no_taller, wrap }

// A word is only wider than its column if its cap, or the screen's `unused` width, can't hold it.
pub spec fn cuts_only_what_it_must(column: Column, width: Int, unused: Int) -> Bool {
  limit = if column.cap is some(cap) { min(cap, width + unused) } else { width + unused }
  every cell in column.cells { fits_words_up_to(cell.glyphs, width, limit) }
}

// Whether the column is just as wide as one of its words, and within its cap.
spec fn is_wide_as_a_word(column: Column, width: Int) -> Bool {
  width <= (column.cap else width) and any cell in column.cells { has_word_of(cell.glyphs, width) }
}

pub fn widened_for_words(columns: [Column], slots: [Slot], screen: ScreenWidth) -> List<Slot> {
  proved require table_width(slots) <= screen and can_wrap(columns, slots)
  claim result.size == slots.size and table_width(result) <= screen

  // No column is dropped or narrowed, and none is widened further than a word needs.
  claim every at, slot in result {
    slot.column == slots[at].column
      and slot.width >= slots[at].width
      and (slot.width == slots[at].width or is_wide_as_a_word(columns[slot.column], slot.width))
  }

  claim every slot in result {
    cuts_only_what_it_must(columns[slot.column], slot.width, screen - table_width(result))
  }

  // No cell takes more lines than it did, so the table is no taller.
  claim every at, slot in result {
    every cell in columns[slot.column].cells {
      wrap(cell, slot.width).size <= wrap(cell, slots[at].width).size
    }
  } by {
    wider_is_no_taller(cell, slots[at].width, slot.width)
  }

  var widened = copy slots, unused = unused_width(slots, screen)
  order = most_important_first(columns, slots)
  for turn, at in order {
    invariant widened.size == slots.size and 0 <= unused == screen - table_width(widened)
    invariant every place, slot in widened {
      slot.column == slots[place].column
        and slot.width >= slots[place].width
        and (slot.width == slots[place].width
          or is_wide_as_a_word(columns[slot.column], slot.width))
    }

    invariant every done in order[..turn] {
      cuts_only_what_it_must(columns[widened[done].column], widened[done].width, unused)
    }

    width = width_for_words(columns[widened[at].column], widened[at].width, unused)
    unused -= width - widened[at].width
    widened[at].width = width
  }

  widened
}

// Returns the slots' positions. Of equals, the leftmost comes first.
fn most_important_first(columns: [Column], slots: [Slot]) -> List<Size> {
  claim every at in result { at < slots.size }
  claim every at in 0..slots.size { result.has(at) }

  positions: List<Size> = List.filled_by(slots.size, at => at)
  positions.sorted_by(at => (columns[slots[at].column].priority, -at)).reversed()
}

fn width_for_words(column: Column, width: Size, unused: Size) -> Size {
  claim width <= result <= width + unused
  claim result == width or is_wide_as_a_word(column, result)
  claim cuts_only_what_it_must(column, result, width + unused - result)

  limit = within_cap(column, width + unused)
  if limit <= width { return width }
  max(width, widest_word_up_to(column.cells, limit))
}
