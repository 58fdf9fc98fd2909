// Searches for a repeating pattern that starts at the row that the fitter has reached, by guessing
// how many events its cycle has. It's for those that are too short or too rough for the survey in
// long_patterns.stet.

must only panic explicitly

import ./costs { Ranking }
import ./drafting { Draft, Drafter }
import ./effort { draft_effort, skip_effort }
import ./pieces { Period, block_size, max_period }
import ./windows { TickWindow }

const ranking = Ranking.local_patterns

// A period that holds for this many pairs of rows, and this many cycles, is unlikely to be chance.
const convincing_pairs = 1024
const convincing_cycles = 64

// `period` is the last search's answer, unless that looked like chance. It's tried until the next
// search is due, so that a pattern is picked up again after it drifts or is interrupted.
//
// `next_search` and `next_draft` are the first rows at which it may search again, and draft that
// period again. They keep it from going over the same rows too often, as effort.stet explains.
pub type Searcher { period: Period? = none, next_search: Int = 0, next_draft: Int = 0 }

pub fn Searcher.new() -> Searcher { Searcher {} }

// Drafts a pattern that starts at the first of the windows, which is at `row` in its block.
pub fn Searcher.draft(
  edit self,
  edit drafter: Drafter,
  windows: [TickWindow],
  row: Size,
  rows_to_beat: Int,
) -> Draft? {
  proved require 1 <= windows.size <= block_size
  claim if result is some(pattern) { pattern.is_sound(windows) }
  claim never panics

  if row < @next_search {
    if row < @next_draft { return none }
    pattern = drafter.draft(windows, try @period)
    @next_draft = row + effort.rows_until_redraft(pattern.rows)
    return pattern
  }

  found = search(edit drafter, windows, rows_to_beat)
  (@period, @next_search) = (none, row + effort.rows_until_search(found.comparisons))
  pattern = try found.pattern

  // A search that finds a short pattern mustn't cut short the wait after a long one.
  @next_draft = max(@next_draft, row + effort.rows_until_redraft(pattern.rows))
  if found.is_promising or pattern.rows >= convincing_cycles * pattern.period {
    @period = pattern.period
  }

  pattern
}

// `is_promising` says that every pair that was compared agreed with the pattern's period.
data Search { pattern: Draft?, is_promising: Bool, comparisons: Int }

// Looks for a period above 1 that repeats at least twice and reaches past `rows_to_beat`, and picks
// the one that covers the most rows for its cost.
//
// Comparing pairs of rows quickly rules most periods out. But where the windows are about as wide
// as the gaps between them, false periods pass too, so each that's left is drafted over a sample.
fn search(edit drafter: Drafter, windows: [TickWindow], rows_to_beat: Int) -> Search {
  proved require 1 <= windows.size <= block_size
  claim if result.pattern is some(pattern) { pattern.is_sound(windows) }
  claim 0 <= result.comparisons <= max_period * 4 * block_size
  claim never panics

  var best: Period? = none, best_score = 0, is_best_promising = false, comparisons = 0, skips = 0
  for period in 2..min(max_period, windows.size / 2) + 1 {
    invariant 0 <= comparisons <= (period - 2) * 4 * block_size

    if comparisons + skip_effort * skips > effort.search_limit(windows.size) { break }
    most = min(convincing_pairs, windows.size - period)
    pairs = agreeing_pairs(windows[..most], windows[period..period + most])
    comparisons += pairs + 1
    if pairs <= period or period + pairs <= rows_to_beat { continue }

    is_promising = pairs == most
    sample = windows.first_items(pairs + period * if is_promising { convincing_cycles } else { 1 })
    if not is_promising and ranking.score(sample.size, period, 0) <= best_score { continue }

    // A false period can fit the sample, and then need an exception in every cycle.
    var trial = drafter.draft(sample, period)
    lasts = is_promising and trial.rows == sample.size
    fits_sample = lasts and trial.skips.is_empty()
    if fits_sample { trial = drafter.draft(windows, period) }
    comparisons += draft_effort * trial.rows
    skips += trial.skips.size
    if fits_sample and trial.skips.size * max_period < trial.rows {
      return Search { pattern: trial, is_promising, comparisons }
    }

    // If a pattern drifts, so do its multiples, and it's only luck when one of them gets further.
    is_multiple = best is some(shorter) and period % shorter == 0
    if is_multiple and is_best_promising and not lasts { continue }

    trial_score = ranking.score(trial.rows, period, trial.skips.size)
    if trial.rows > max(2 * period, rows_to_beat) and trial_score > best_score {
      (best, best_score, is_best_promising) = (period, trial_score, is_promising)
    }
  }

  period = best else return Search { pattern: none, is_promising: false, comparisons }
  pattern = drafter.draft(windows, period)
  comparisons = max(comparisons, draft_effort * pattern.rows)
  Search { pattern, is_promising: is_best_promising, comparisons }
}

// Returns how many pairs, from the first on, could all be the same distance apart.
pub fn agreeing_pairs(earlier: [TickWindow], later: [TickWindow]) -> Int {
  require earlier.size == later.size
  claim 0 <= result <= earlier.size

  var least = Int.min_value(), most = Int.max_value()
  for row in 0..earlier.size {
    // The extra tick allows for a step that isn't whole.
    least = max(least, later[row].earliest - earlier[row].latest)
    most = min(most, later[row].latest - earlier[row].earliest + 1)
    if least > most { return row }
  }

  earlier.size
}
