// Decides which columns there's room for.

// A terminal reports its width in 16 bits.
pub type ScreenWidth = Int where 1 <= it <= 65_535

// A line is "| a | b |", so each column takes three cells besides its text, and the table one more.
pub const column_frame = 3
pub const table_frame = 1

pub data Need { minimum: Size, priority: Int }

// Of two columns with the same priority, the one on the left is the more important.
pub spec fn outranks(needs: [Need], first: Int, second: Int) -> Bool {
  (needs[first].priority, second) > (needs[second].priority, first)
}

// The width of the narrowest table that has the chosen columns.
pub spec fn width_for(needs: [Need], is_chosen: fn(Int) -> Bool) -> Int {
  table_frame + range_list(0, needs.size).sum(at => room_for(needs[at], is_chosen(at)))
}

pub spec fn room_for(need: Need, is_chosen: Bool) -> Int {
  if is_chosen { need.minimum + column_frame } else { 0 }
}

// Returns whether each column is kept. That may be none of them.
pub fn kept_columns(needs: [Need], screen: ScreenWidth) -> List<Bool> {
  claim result.size == needs.size
  claim width_for(needs, at => result[at]) <= screen

  // The lowest priority goes first.
  claim every kept in 0..needs.size {
    every dropped in 0..needs.size {
      if result[kept] and not result[dropped] { outranks(needs, kept, dropped) }
    }
  }

  // A column is only dropped if it doesn't fit, even without all the less important ones.
  claim every dropped in 0..needs.size {
    if not result[dropped] {
      width_for(needs, at => not outranks(needs, dropped, at)) > screen
    }
  }

  // So nothing is missing from a table that could have been shown whole.
  claim if width_for(needs, _ => true) <= screen {
    every is_kept in result { is_kept }
  }

  var is_kept = List.filled(needs.size, false), used = table_frame
  loop {
    invariant is_kept.size == needs.size
    invariant used == width_for(needs, at => is_kept[at]) and used <= screen
    invariant every kept in 0..needs.size {
      every left in 0..needs.size {
        if is_kept[kept] and not is_kept[left] { outranks(needs, kept, left) }
      }
    }

    next = most_important_left(needs, is_kept) else return is_kept
    proof one_more_column(needs, is_kept, next)
    if used + needs[next].minimum + column_frame > screen {
      proof later_columns_need_more(needs, is_kept.with_item_at(next, true))
      return is_kept
    }

    used += needs[next].minimum + column_frame
    is_kept[next] = true
  }
}

fn most_important_left(needs: [Need], is_kept: [Bool]) -> Size? {
  require is_kept.size == needs.size
  claim if result is some(best) { best < needs.size and not is_kept[best] }
  claim every at in 0..needs.size {
    is_kept[at] or result is some(best) and not outranks(needs, at, best)
  }

  var best: Size? = none
  for at, need in needs {
    if is_kept[at] { continue }
    if best is some(rival) and needs[rival].priority >= need.priority { continue }
    best = at
  }

  best
}

proof fn one_more_column(needs: [Need], is_kept: [Bool], next: Int) {
  require is_kept.size == needs.size and 0 <= next < needs.size and not is_kept[next]
  claim width_for(needs, at => is_kept.with_item_at(next, true)[at])
    == width_for(needs, at => is_kept[at]) + needs[next].minimum + column_frame

  sum_differs_at(
    range_list(0, needs.size),
    next,
    at => room_for(needs[at], is_kept[at]),
    at => room_for(needs[at], is_kept.with_item_at(next, true)[at]),
  )
}

proof fn later_columns_need_more(needs: [Need], is_tried: [Bool]) {
  require is_tried.size == needs.size
  claim every last in 0..needs.size {
    if every at in 0..needs.size {
      if is_tried[at] { not outranks(needs, last, at) }
    } {
      width_for(needs, at => is_tried[at]) <= width_for(needs, at => not outranks(needs, last, at))
    }
  }
}
