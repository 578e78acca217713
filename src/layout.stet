// Chooses which columns to show, and how wide each one is.
import ./cell { Cell }
import ./dropping { Need, ScreenWidth, column_frame, kept_columns, room_for, table_frame }
import ./glyph { width_of }
import ./line_counts { line_counts }
import ./numbers { Numbers }
import ./pieces { chunks_fit, clusters_fit, widest_chunk, widest_cluster }
import ./sharing
import ./staircase { Staircase }
import ./widening { cuts_only_what_it_must, widened_for_words }

// By default a column has room for its widest chunk, unless that's wider than this. It goes by
// chunks and not words, so that a short Japanese name isn't stacked a character to a line.
const widest_whole_chunk = 12

// The first cell is the heading.
pub data Column {
  cells: List<Cell>,
  priority: Int = 0,
  minimum: ScreenWidth? = none,
  maximum: ScreenWidth? = none,
  numbers: Numbers? = none,  // if it's a number column
}

// A column that's shown, by its position in the input, and the width of its text.
pub data Slot { column: Size, width: Size }

pub spec fn table_width(slots: [Slot]) -> Int {
  table_frame + slots.sum(slot => slot.width + column_frame)
}

pub spec fn follows_needs(slots: [Slot], needs: [Need], screen: ScreenWidth) -> Bool {
  slots.map(slot => Int(slot.column))
      == range_list(0, needs.size).filter(at => kept_columns(needs, screen)[at])
    and every slot in slots {
      slot.column < needs.size and slot.width >= needs[slot.column].minimum
    }
}

// Whether the column can be wrapped to `width` at all, with any numbers lined up.
pub spec fn has_room(column: Column, width: Int) -> Bool {
  every cell in column.cells { clusters_fit(cell.glyphs, width) }
    and if column.numbers is some(numbers) { numbers.widest_head + numbers.widest_tail <= width }
}

pub spec fn can_wrap(columns: [Column], slots: [Slot]) -> Bool {
  every slot in slots {
    slot.column < columns.size and has_room(columns[slot.column], slot.width)
  }
}

// The numbers are README.md's, and not the code's constants, so that a slip in those is caught.
spec fn is_wide_enough(column: Column, screen: ScreenWidth, width: Int) -> Bool {
  width >= 1 and has_room(column, width) and match column.minimum {
    some(asked) => width >= asked
    none => width >= min(12, screen - 4)
      or column.maximum is some(cap) and width >= cap
      or every cell in column.cells { chunks_fit(cell.glyphs, width) }
  }
}

spec fn is_minimum(column: Column, screen: ScreenWidth, width: Int) -> Bool {
  is_wide_enough(column, screen, width) and not is_wide_enough(column, screen, width - 1)
}

// A column only goes over its cap as far as it has to, to be wrapped at all.
spec fn keeps_to_cap(column: Column, width: Int) -> Bool {
  if column.maximum is some(cap) { width <= cap or not has_room(column, width - 1) }
}

spec fn has_conflict(column: Column) -> Bool {
  column.minimum is some(asked) and column.maximum is some(cap) and asked > cap
}

// Returns the leftmost column whose minimum was asked to be above its cap.
pub fn first_conflict(columns: [Column]) -> Size? {
  claim if result is some(at) { at < columns.size and has_conflict(columns[at]) }
  claim every at in 0..(result else columns.size) { not has_conflict(columns[at]) }

  columns.find_where(
    column => column.minimum is some(asked) and column.maximum is some(cap) and asked > cap
  )
}

// Not even the most important column fits.
pub data TooNarrow { needed: Int }

// Returns the columns to show, in their order. There has to be at least one to choose from.
pub fn lay_out(columns: [Column], screen: ScreenWidth) -> List<Slot> {
  proved require every column in columns { not has_conflict(column) }
  claim if succeeds { table_width(result) <= screen }
  claim if succeeds {
    every slot in result { keeps_to_cap(columns[slot.column], slot.width) }
  }

  claim if succeeds {
    every slot in result {
      cuts_only_what_it_must(columns[slot.column], slot.width, screen - table_width(result))
    }
  }

  // It shows just the columns that are kept, and none is narrower than its minimum.
  claim if succeeds { follows_needs(result, needs_of(columns, screen), screen) }
  claim if succeeds { can_wrap(columns, result) }

  // It only fails if no column is kept.
  claim succeeds == kept_columns(needs_of(columns, screen), screen).has(true)

  needs = needs_of(columns, screen)
  narrowest = slots_at_minimum(needs, screen)
  if narrowest.is_empty() {
    first = needs.max_by(need => need.priority) else panic("a table has a column")
    fail TooNarrow { needed: table_frame + first.minimum + column_frame }
  }

  spare = screen - table_frame - narrowest.sum(slot => slot.width + column_frame)
  extras =
    sharing.share(narrowest.map(slot => heights(columns[slot.column], slot.width, spare)), spare)
  var slots = List<Slot>()
  for at, slot in narrowest {
    invariant table_width(slots) == table_width(narrowest[..at]) + extras[..at].sum()
    invariant every done in slots { keeps_to_cap(columns[done.column], done.width) }

    prove keeps_to_cap(columns[slot.column], slot.width)
    prove if columns[slot.column].maximum is some(cap) { extras[at] <= max(cap - slot.width, 0) }
    slots.push(Slot { ..slot, width: slot.width + extras[at] })
  }

  widened_for_words(columns, slots, screen)
}

pub fn needs_of(columns: [Column], screen: ScreenWidth) -> List<Need> {
  claim result.size == columns.size
  claim every at, need in result {
    need.priority == columns[at].priority and is_minimum(columns[at], screen, need.minimum)
  }

  columns.map(column => Need { minimum: minimum_width(column, screen), priority: column.priority })
}

fn slots_at_minimum(needs: [Need], screen: ScreenWidth) -> List<Slot> {
  claim table_width(result) <= screen and follows_needs(result, needs, screen)
  claim every slot in result { slot.width == needs[slot.column].minimum }

  is_kept = kept_columns(needs, screen)
  var slots = List<Slot>()
  for column, need in needs {
    invariant table_width(slots)
      == table_frame + range_list(0, column).sum(at => room_for(needs[at], is_kept[at]))

    if is_kept[column] { slots.push(Slot { column, width: need.minimum }) }
  }

  slots
}

fn minimum_width(column: Column, screen: ScreenWidth) -> Size {
  claim is_minimum(column, screen, result)

  preferred = column.minimum else {
    longest_default = min(widest_whole_chunk, screen - table_frame - column_frame)
    usual = min(widest_chunk(column.cells), longest_default)
    min(usual, column.maximum else usual)
  }

  // A cap gives way to what can't be split.
  max(max(preferred, widest_cluster(column.cells)), max(column.numbers?.width() else 0, 1))
}

fn heights(column: Column, minimum: Size, spare: Size) -> sharing.Heights {
  proved require has_room(column, minimum)
  claim if column.maximum is some(cap) { sharing.is_flat_after(result, max(cap - minimum, 0)) }

  // Sharing only widens a column where that saves a line, so it gains nothing from going past its
  // cap.
  max_extra = if column.maximum is some(cap) { min(spare, max(cap - minimum, 0)) } else { spare }
  column.cells.map(cell => {
    useful_extra = min(max_extra, max(width_of(cell.glyphs) - minimum, 0))
    counts = line_counts(cell, minimum, useful_extra)
    Staircase.new(useful_extra, extra => max(counts[extra], 1))
  })
}
