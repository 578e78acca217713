// Chooses which columns to show, and how wide each one is.
import ./caps { has_conflict, keeps_to_cap, within_cap }
import ./column { Column, Slot, can_wrap, has_room, table_width, unused_width }
import ./dropping { Need, ScreenWidth, column_frame, kept_columns, room_for, table_frame }
import ./glyph { width_of }
import ./line_counts { line_counts }
import ./minimums { needs_of }
import ./sharing
import ./staircase { Staircase }
import ./widening { cuts_only_what_it_must, widened_for_words }

pub spec fn follows_needs(slots: [Slot], needs: [Need], screen: ScreenWidth) -> Bool {
  slots.map(slot => Int(slot.column))
      == range_list(0, needs.size).filter(at => kept_columns(needs, screen)[at])
    and every slot in slots {
      slot.column < needs.size and slot.width >= needs[slot.column].minimum
    }
}

// Not even the most important column fits.
pub data TooNarrow { needed: Int }

// Returns the columns to show, in their order. There has to be at least one to choose from.
pub fn lay_out(columns: [Column], screen: ScreenWidth) -> List<Slot> {
  proved require every column in columns { not has_conflict(column) }
  claim if succeeds { table_width(result) <= screen }
  claim if succeeds {
    every slot in result { keeps_to_cap(columns[slot.column], slot.width) }
  }

  claim if succeeds {
    every slot in result {
      cuts_only_what_it_must(columns[slot.column], slot.width, screen - table_width(result))
    }
  }

  // It shows just the columns that are kept, and none is narrower than its minimum.
  claim if succeeds { follows_needs(result, needs_of(columns, screen), screen) }
  claim if succeeds { can_wrap(columns, result) }

  // It only fails if no column is kept.
  claim succeeds == kept_columns(needs_of(columns, screen), screen).has(true)

  narrowest = kept_at_minimum(needs_of(columns, screen), screen)
  shortest = with_width_shared(columns, narrowest, screen)
  widened_for_words(columns, shortest, screen)
}

// Drops the columns that there's no room for, and gives each of the others its minimum.
fn kept_at_minimum(needs: [Need], screen: ScreenWidth) -> List<Slot> {
  claim succeeds == kept_columns(needs, screen).has(true)
  claim if succeeds {
    table_width(result) <= screen and follows_needs(result, needs, screen)
  }

  claim if succeeds {
    every slot in result { slot.width == needs[slot.column].minimum }
  }

  is_kept = kept_columns(needs, screen)
  var slots = List<Slot>()
  for column, need in needs {
    invariant table_width(slots)
      == table_frame + range_list(0, column).sum(at => room_for(needs[at], is_kept[at]))

    if is_kept[column] { slots.push(Slot { column, width: need.minimum }) }
  }

  if slots.is_empty() {
    first = needs.max_by(need => need.priority) else panic("a table has a column")
    fail TooNarrow { needed: table_frame + first.minimum + column_frame }
  }

  slots
}

// Shares the width that's left among the columns, to keep the table short.
fn with_width_shared(columns: [Column], slots: [Slot], screen: ScreenWidth) -> List<Slot> {
  proved require table_width(slots) <= screen and can_wrap(columns, slots)
  claim result.size == slots.size and table_width(result) <= screen

  // No column is narrowed, and none is widened past its cap.
  claim every at, slot in result {
    slot.column == slots[at].column
      and slot.width >= slots[at].width
      and (slot.width == slots[at].width
        or slot.width <= (columns[slot.column].cap else slot.width))
  }

  spare = unused_width(slots, screen)
  extras = sharing.share(slots.map(slot => heights(columns[slot.column], slot.width, spare)), spare)
  var shared = List<Slot>()
  for at, slot in slots {
    invariant table_width(shared) == table_width(slots[..at]) + extras[..at].sum()

    prove if columns[slot.column].cap is some(cap) { extras[at] <= max(cap - slot.width, 0) }
    shared.push(Slot { ..slot, width: slot.width + extras[at] })
  }

  shared
}

fn heights(column: Column, minimum: Size, spare: Size) -> sharing.Heights {
  proved require has_room(column, minimum)
  claim if column.cap is some(cap) { sharing.is_flat_after(result, max(cap - minimum, 0)) }

  // Sharing only widens a column where that saves a line, so it gains nothing from going past its
  // cap.
  max_extra = max(within_cap(column, minimum + spare) - minimum, 0)
  column.cells.map(cell => {
    useful_extra = min(max_extra, max(width_of(cell.glyphs) - minimum, 0))
    counts = line_counts(cell, minimum, useful_extra)
    Staircase.new(useful_extra, extra => max(counts[extra], 1))
  })
}
