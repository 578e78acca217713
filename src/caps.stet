// A column's cap is the greatest width that it was asked to have, by --max.
import ./column { Column, has_room }

pub fn within_cap(column: Column, width: Int) -> Int { min(width, column.cap else width) }

// A column only goes over its cap as far as it has to, to be wrapped at all.
pub spec fn keeps_to_cap(column: Column, width: Int) -> Bool {
  if column.cap is some(cap) { width <= cap or not has_room(column, width - 1) }
}

pub spec fn has_conflict(column: Column) -> Bool {
  column.minimum is some(asked) and column.cap is some(cap) and asked > cap
}

// Returns the leftmost column whose minimum was asked to be above its cap.
pub fn first_conflict(columns: [Column]) -> Size? {
  claim if result is some(at) { at < columns.size and has_conflict(columns[at]) }
  claim every at in 0..(result else columns.size) { not has_conflict(columns[at]) }

  columns.find_where(
    column => column.minimum is some(asked) and column.cap is some(cap) and asked > cap
  )
}
