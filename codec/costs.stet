// Estimates what a draft would cost, before its numbers have been chosen. There are two scales.
//
// The fitter's last word is in bits, since it weighs a run against loose events, whose cost depends
// on their windows. Before that, each search ranks periods that all draw on the same rows. It needs
// no windows for that, so it counts in lanes, which is quicker and works for a draft not yet made.
//
// The prices are rough, and were tuned by trial. Changing one changes the bytes that `pack` writes,
// but can't misplace a time.

must only panic explicitly

import ./drafting { Draft }
import ./pieces { Period, block_size, max_period }
import ./units { TickTime }
import ./windows { TickWindow, are_usable }

// What a run and a skip each cost, in lanes. The rows only differ because each search was tuned by
// itself. Using either one for both makes about as many archives larger as smaller.
pub table Ranking | run_lanes: u8 | skip_lanes: u8 {
  long_patterns   | 7             | 4
  local_patterns  | 2             | 5
}

// The rows that a run covers for its cost, so more is better.
pub fn Ranking.score(self, rows: Size, period: Period, skips: Size) -> Int {
  proved require rows <= block_size

  rows * max_period / (period + Int(@run_lanes) + Int(@skip_lanes) * skips)
}

const run_bits = 12
const lane_bits = 2
const exception_bits = 10

// A run's first cycle and its step cost about what that many loose events do. This is the rest.
fn overhead_bits(draft: Draft) -> Int {
  proved require draft.skips.size <= block_size
  claim 0 <= result <= 1 << 24

  exceptions = draft.skips.sum(skip => max(skip.rows, skip.slots))
  run_bits + lane_bits * (draft.period - 1) + exception_bits * exceptions
}

// Whether the run takes fewer bits than its events would if they were left loose.
pub fn beats_loose(draft: Draft, windows: [TickWindow]) -> Bool {
  proved require draft.skips.size < draft.rows <= windows.size <= block_size
  proved require are_usable(windows)
  claim if result { draft.period < draft.slots }

  if draft.slots <= draft.period { return false }
  var left = overhead_bits(draft)
  for row in draft.period + 1..draft.rows {
    left -= loose_bits(windows[row], windows[row - 1].earliest)
    if left < 0 { return true }
  }

  false
}

// Whether `a` takes fewer bits for each row than `b`.
pub fn is_cheaper(a: Draft, b: Draft, windows: [TickWindow]) -> Bool {
  proved require a.is_sound(windows) and b.is_sound(windows) and windows.size <= block_size
  proved require are_usable(windows)

  draft_bits(a, windows) * b.rows < draft_bits(b, windows) * a.rows
}

fn draft_bits(draft: Draft, windows: [TickWindow]) -> Int {
  proved require draft.skips.size < draft.rows <= windows.size <= block_size
  proved require are_usable(windows)
  claim 0 <= result <= 1 << 25

  var bits = overhead_bits(draft)
  for row in 1..min(draft.period + 1, draft.rows) {
    bits += loose_bits(windows[row], windows[row - 1].earliest)
  }

  bits
}

fn loose_bits(window: TickWindow, previous: TickTime) -> Int {
  proved require window.is_usable()
  claim 2 <= result <= 66

  width = window.latest - window.earliest
  2 + max((window.earliest - previous).abs().bit_width() - width.bit_width(), 0)
}
