// Shares the width that's left over from the minimums among the columns, to keep the table short.
import ./staircase { Staircase }

// How many lines each of a column's cells takes, from the top row down.
pub type Heights = List<Staircase>

// The search for the shortest table is exponential in the number of columns, so it settles for the
// best that it has found after looking at this many cells. That takes a fraction of a second.
const default_effort = 50_000_000

pub spec fn is_flat_after(cells: Heights, extra: Int) -> Bool {
  every cell in cells { cell.is_flat_after(extra) }
}

// Returns how many cells each column gets beyond its minimum.
pub fn share(columns: [Heights], spare: Size, effort: Size = default_effort) -> List<Size> {
  claim result.size == columns.size and result.sum() <= spare

  // No column is widened past the last width that saves it a line.
  claim every at, extra in result { extra == 0 or not is_flat_after(columns[at], extra - 1) }

  // Squaring favors the tall cells, which are the ones that decide a row's height.
  costs = columns.map(cells => Staircase.sum_of_powers(cells, 2))
  guess = shared_greedily(List.filled(columns.size, 0), costs, spare)
  best = shortest(columns, rows_that_can_shrink(columns), guess, spare, effort)

  // Width that saves a column no line is given to one where it does, even if the row is no shorter.
  trimmed = List.filled_by(best.size, column => costs[column].step_at(best[column]).extra)
  shared_greedily(trimmed, costs, spare)
}

// All the ways to share in which each column's extra width is from `low` to `high`.
data Region { low: List<Size>, high: List<Size> } where low.size == high.size

// Searches by branch and bound. No table in a region is shorter than the one at its `high` corner,
// since a wider column never needs more lines.
fn shortest(
  columns: [Heights],
  rows: [Size],
  guess: [Size],
  spare: Size,
  effort: Size,
) -> List<Size> {
  proved require guess.size == columns.size and guess.sum() <= spare
  claim result.size == columns.size and result.sum() <= spare

  // However soon it stops, the table is no taller than the guess made it.
  claim height(columns, rows, result) <= height(columns, rows, guess)

  var best = copy guess, best_height = height(columns, rows, guess), effort_left: Int = effort
  var regions: List<Region> = [
    Region { low: List.filled(columns.size, 0), high: columns.map(cells => useful_extra(cells)) },
  ]
  while effort_left > 0 and regions.pop() is some(region) {
    invariant every pending in regions { pending.low.size == columns.size }

    // Making a region costs about as much as looking at a few more rows.
    effort_left -= (rows.size + 16) * columns.size
    low = region.low
    unused = spare - low.sum()
    high: List<Size> =
      List.filled_by(low.size, column => min(region.high[column], low[column] + unused))
    bound = height(columns, rows, high)
    if bound >= best_height { continue }
    if high.sum() <= spare {
      best = high
      best_height = bound
    } else {
      regions.extend(halves(Region { low, high }, best))
    }
  }

  if regions.is_empty() { return best }

  // A search that's cut short stays near its guess, in which one huge cell may have taken the width
  // that many rows need. So this also tries a share that counts every line alike.
  unsquared_costs = columns.map(cells => Staircase.sum_of_powers(cells, 1))
  other = shared_greedily(List.filled(columns.size, 0), unsquared_costs, spare)
  if height(columns, rows, other) < best_height { other } else { best }
}

// Splits a region's longest side. The half that's nearer to `best` comes last, and so is searched
// first, which makes the most of a search that's cut short.
fn halves(region: Region, best: [Size]) -> [Region; 2] {
  claim every half in result { half.low.size == region.low.size }

  lengths = List.filled_by(region.low.size, at => region.high[at] - region.low[at])
  column = lengths.find_max_by(length => length) else panic("a region that's too wide has a column")
  middle = (region.low[column] + region.high[column]) / 2
  var narrower = copy region, wider = copy region
  narrower.high[column] = middle
  wider.low[column] = middle + 1
  if best[column] <= middle { [wider, narrower] } else { [narrower, wider] }
}

fn rows_that_can_shrink(columns: [Heights]) -> List<Size> {
  var rows = List<Size>()
  for row in 0..columns[0].size {
    if columns.any(cells => not cells[row].steps.is_empty()) { rows.push(row) }
  }

  rows
}

fn useful_extra(cells: Heights) -> Size {
  cells.filter_map(cell => cell.steps.last()?.extra).max() else 0
}

fn height(columns: [Heights], rows: [Size], extras: [Size]) -> Int {
  rows.sum(row => {
    var tallest = 0
    for column, cells in columns {
      tallest = max(tallest, cells[row].step_at(extras[column]).value)
    }

    tallest
  })
}

data Offer { column: Size, added: Size, gain_per_cell: F64 }

// Keeps widening the column whose cost falls the most for each cell that it's given.
fn shared_greedily(start: [Size], costs: [Staircase], spare: Size) -> List<Size> {
  proved require start.size == costs.size and start.sum() <= spare
  claim result.size == start.size and result.sum() <= spare
  claim every at, extra in result { extra == start[at] or not costs[at].is_flat_after(extra - 1) }

  var extras = copy start
  while best_offer(extras, costs, spare - extras.sum()) is some(offer) {
    extras[offer.column] += offer.added
  }

  extras
}

fn best_offer(extras: [Size], costs: [Staircase], unused: Size) -> Offer? {
  claim if result is some(offer) { offer.added <= unused }
  claim if result is some(offer) {
    not costs[offer.column].is_flat_after(extras[offer.column] + offer.added - 1)
  }

  // No step that there's room for gains more for each cell. The prover can't follow these floats.
  tested claim every column, extra in extras {
    every step in costs[column].steps {
      if extra < step.extra <= extra + unused {
        gain = costs[column].step_at(extra).value - step.value
        result is some(offer) and offer.gain_per_cell >= F64(gain) / F64(step.extra - extra)
      }
    }
  }

  var best: Offer? = none
  for column, extra in extras {
    cost = costs[column].step_at(extra).value
    for step in costs[column].steps {
      added = step.extra - extra
      if not 0 < added <= unused { continue }
      gain_per_cell = F64(cost - step.value) / F64(added)
      if best is some(rival) and rival.gain_per_cell >= gain_per_cell { continue }
      best = Offer { column, added, gain_per_cell }
    }
  }

  best
}
