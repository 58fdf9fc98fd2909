// Chooses a block's pieces, so that each event's time is inside its window.
//
// It's greedy. From each row it drafts the longest steady run that it can, and sometimes a
// repeating pattern too. It keeps whichever looks cheapest, or else leaves an event loose.

import ./drafting { Draft, Drafter }
import ./line { Tick }
import ./periods
import ./pieces { Piece, max_period }
import ./settling
import ./windows { Window }

// Rough costs in bits, found by trying the benchmark's traffic.
const run_cost = 12
const lane_cost = 2
const exception_cost = 10

// Searches for a pattern are spaced out, so that they average at most this many comparisons a row.
const search_budget = 8

// The windows are in ticks, and none is empty.
pub fn fit(windows: [Window]) -> List<Piece> {
  var pieces = List<Piece>(), loose = List<Tick>(), drafter = Drafter.new()
  var row = 0, previous = 0, step = 0, next_search = 0
  while row < windows.size {
    rest = windows[row..]
    var draft = drafter.draft(rest, 1)
    if row >= next_search and draft.rows < max_period and not draft.has_drifted {
      search = periods.search(rest, draft.rows)
      next_search = row + search.comparisons / search_budget
      if search.period is some(period) {
        pattern = drafter.draft(rest, period)
        next_search += pattern.rows / 4
        if beats_loose(pattern, rest) and is_cheaper(pattern, draft, rest) { draft = pattern }
      }
    }

    if not beats_loose(draft, rest) {
      // Moving on by part of the draft, and not by one row, keeps the total work linear.
      for window in rest[..draft.rows.ceil_div(4)] {
        previous = settling.cheapest(window, previous)
        loose.push(previous)
        row += 1
      }

      continue
    }

    run = settling.settle(draft, rest, previous, step)
    (previous, step) = (run.time(run.slots - 1), run.step())
    if not loose.is_empty() { pieces.push(:loose(replace(edit loose, []))) }
    pieces.push(:run(run))
    row += draft.rows
  }

  if not loose.is_empty() { pieces.push(:loose(loose)) }
  pieces
}

// A run's first cycle and its step cost about what that many loose events do. This is the rest.
fn overhead(draft: Draft) -> Int {
  exceptions = draft.skips.sum(skip => max(skip.rows, skip.slots))
  run_cost + lane_cost * (draft.period - 1) + exception_cost * exceptions
}

fn beats_loose(draft: Draft, windows: [Window]) -> Bool {
  var left = overhead(draft)
  for row in draft.period + 1..draft.rows {
    left -= loose_cost(windows[row], windows[row - 1].earliest)
    if left < 0 { return true }
  }

  false
}

// Whether `a` takes fewer bits for each row than `b`.
fn is_cheaper(a: Draft, b: Draft, windows: [Window]) -> Bool {
  cost(a, windows) * b.rows < cost(b, windows) * a.rows
}

fn cost(draft: Draft, windows: [Window]) -> Int {
  var bits = overhead(draft)
  for row in 1..min(draft.period + 1, draft.rows) {
    bits += loose_cost(windows[row], windows[row - 1].earliest)
  }

  bits
}

fn loose_cost(window: Window, previous: Int) -> Int {
  width = window.latest - window.earliest
  2 + max((window.earliest - previous).abs().bit_width() - width.bit_width(), 0)
}
