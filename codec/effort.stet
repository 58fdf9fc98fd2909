// The limits on the fitter's work, which keep any rhythm from stalling it.
//
// Settling visits each row once, and drafting one more row only looks a few cycles ahead. So a
// stall could only come from going back over the same rows, and three things do that. Each has a
// limit here that's in proportion to the block:
//
//   the survey       10 comparisons a row, and the probe that used them up
//   steady drafts    6 rows drafted for each row, which is proved in fitting.stet
//   local patterns   8 comparisons a row, and the last search, which may take about 64. Between
//                    searches, about 2 rows drafted for each row.
//
// None of the three runs inside another, so their limits add up and don't multiply. Reaching one
// only costs bytes. test/stalls.stet times the total against traffic that has no rhythm.

must only panic explicitly

import ./pieces { block_size }

// The comparisons that a block's survey may make, as if the block were at least half full.
pub fn survey_budget(block_rows: Size) -> Size {
  proved require block_rows <= block_size

  10 * max(block_rows, block_size / 2)
}

// Following a row of a long pattern counts as this many comparisons.
pub const follow_effort = 4

const drafted_per_row = 4

// The rows that steady drafts may cover in all, by the time that the fitter reaches `row`.
// Otherwise a long one that keeps losing to short patterns is drafted over and over.
pub fn steady_allowance(block_rows: Size, row: Size) -> Size {
  proved require row <= block_rows <= block_size

  2 * block_rows + drafted_per_row * row
}

// Whether steady drafts kept to their allowance, while the rows before `row` were fitted.
pub spec fn is_within_allowance(drafted: Int, block_rows: Int, row: Int) -> Bool {
  0 <= drafted <= 2 * block_rows + drafted_per_row * (row - 1) or (row == 0 and drafted == 0)
}

// The rows to leave loose after a draft that wasn't worth having. Moving on by a share of it, and
// not by one row, earns back the allowance that it used.
pub fn rows_to_leave_loose(draft_rows: Size) -> Size { draft_rows.ceil_div(drafted_per_row) }

// In a search for a local pattern, drafting a row and finding a skip count as this many
// comparisons.
pub const draft_effort = 2
pub const skip_effort = 16

// One search stops trying periods after this many comparisons.
pub fn search_limit(rows_left: Size) -> Size {
  proved require rows_left <= block_size

  64 * rows_left + block_size
}

// The rows that have to be fitted after a search, to pay for it, before there's another.
pub fn rows_until_search(comparisons: Size) -> Size { comparisons / 8 }

// The rows that have to be fitted after a local pattern is drafted, before its period is tried
// again. One that lost would otherwise be drafted from every row that it covers. One that won has
// taken the fitter past this already.
pub fn rows_until_redraft(pattern_rows: Size) -> Size { pattern_rows / 2 }
