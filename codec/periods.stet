// Guesses how many events a repeating pattern has in its cycle.

must only panic explicitly

import ./pieces { Period, max_period }
import ./windows { Window }

// A period that holds for this many pairs of rows is taken at once.
const convincing_pairs = 1024

pub data Search { period: Period?, comparisons: Int }

// Looks for a period above 1 that repeats at least twice and reaches past `rows_to_beat`, and picks
// the one that covers the most rows for each lane.
pub fn search(windows: [Window], rows_to_beat: Int) -> Search {
  claim 0 <= result.comparisons <= max_period * (convincing_pairs + 1)

  var found = Search { period: none, comparisons: 0 }, best_score = 0
  for period in 2..=min(max_period, windows.size / 2) {
    most = min(convincing_pairs, windows.size - period)
    pairs = agreeing_pairs(windows[..most], windows[period..period + most])
    found.comparisons += pairs + 1
    if pairs <= period or period + pairs <= rows_to_beat { continue }

    // A run costs about as much as two more lanes.
    score = (period + pairs) * max_period / (period + 2)
    if score > best_score { (found.period, best_score) = (period, score) }
    if pairs == most { break }
  }

  found
}

// Returns how many pairs, from the first on, could all be the same distance apart.
fn agreeing_pairs(earlier: [Window], later: [Window]) -> Int {
  require earlier.size == later.size
  claim 0 <= result <= earlier.size

  var least = Int.min_value(), most = Int.max_value()
  for row in 0..earlier.size {
    // The extra tick allows for a step that isn't whole.
    least = max(least, later[row].earliest - earlier[row].latest)
    most = min(most, later[row].latest - earlier[row].earliest + 1)
    if least > most { return row }
  }

  earlier.size
}
