// Chooses a block's pieces, so that each event's time is inside its window.
//
// It's greedy. From each row it drafts the longest run that it can, and keeps that if it looks
// cheaper than leaving its events loose.

import ./drafting { Draft, Drafter }
import ./line { Tick }
import ./pieces { Piece }
import ./settling
import ./windows { Window }

// Rough costs in bits, found by trying the benchmark's traffic.
const run_cost = 12
const exception_cost = 10

// The windows are in ticks, and none is empty.
pub fn fit(windows: [Window]) -> List<Piece> {
  var pieces = List<Piece>(), loose = List<Tick>(), drafter = Drafter.new()
  var row = 0, previous = 0, step = 0
  while row < windows.size {
    rest = windows[row..]
    draft = drafter.draft(rest)
    if not beats_loose(draft, rest) {
      previous = settling.cheapest(rest[0], previous)
      loose.push(previous)
      row += 1
      continue
    }

    run = settling.settle(draft, rest, previous, step)
    (previous, step) = (run.time(run.slots() - 1), run.line.step)
    if not loose.is_empty() { pieces.push(:loose(replace(edit loose, []))) }
    pieces.push(:run(run))
    row += draft.rows
  }

  if not loose.is_empty() { pieces.push(:loose(loose)) }
  pieces
}

fn cost(draft: Draft) -> Int {
  run_cost + exception_cost * draft.skips.sum(skip => max(skip.rows, skip.slots))
}

// Either way, the first two events cost about the same.
fn beats_loose(draft: Draft, windows: [Window]) -> Bool {
  var left = cost(draft)
  for row in 2..draft.rows {
    left -= loose_cost(windows[row], windows[row - 1].earliest)
    if left < 0 { return true }
  }

  false
}

fn loose_cost(window: Window, previous: Int) -> Int {
  width = window.latest - window.earliest
  2 + max((window.earliest - previous).abs().bit_width() - width.bit_width(), 0)
}
