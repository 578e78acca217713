// Shares the width that's left over from the minimums among the columns, to keep the table short.
import ./staircase { Staircase }

// How many lines each of a column's cells takes, from the top row down.
pub type Heights = List<Staircase>

// Returns how many cells each column gets beyond its minimum.
pub fn share(columns: [Heights], spare: Size) -> List<Size> {
  claim result.size == columns.size and result.sum() <= spare

  // Squaring favors the tall cells, which are the ones that decide a row's height.
  costs = columns.map(cells => Staircase.sum_of_squares(cells))
  widened(List.filled(columns.size, 0), costs, spare)
}

data Offer { column: Size, added: Size, gain_per_cell: F64 }

// Keeps widening the column whose cost falls the most for each cell that it's given.
fn widened(start: [Size], costs: [Staircase], spare: Size) -> List<Size> {
  proved require start.size == costs.size and start.sum() <= spare
  claim result.size == start.size and result.sum() <= spare

  var extras = copy start
  while best_offer(extras, costs, spare - extras.sum()) is some(offer) {
    invariant extras.size == start.size and extras.sum() <= spare

    extras[offer.column] += offer.added
  }

  extras
}

fn best_offer(extras: [Size], costs: [Staircase], unused: Size) -> Offer? {
  claim if result is some(offer) { offer.added <= unused }

  var best: Offer? = none
  for column, extra in extras {
    cost = costs[column].step_at(extra).value
    for step in costs[column].steps {
      added = step.extra - extra
      if not 0 < added <= unused { continue }
      gain_per_cell = F64(cost - step.value) / F64(added)
      if best is some(rival) and rival.gain_per_cell >= gain_per_cell { continue }
      best = Offer { column, added, gain_per_cell }
    }
  }

  best
}
