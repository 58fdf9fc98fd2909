// Chooses a block's pieces, so that each event's time is inside its window.
//
// It's greedy. From each row it drafts the longest run that it can, and keeps that if it looks
// cheaper than leaving its events loose. Then it settles on the run's roundest numbers.

import ./corridor { Corridor, Gate, Steps, any_step }
import ./line { Line, Tick, fraction_bits, one_tick }
import ./numbers { roundest }
import ./pieces { Piece }
import ./windows { Window }

// A run ends before it's this many ticks from its start, which keeps its arithmetic in range. Even
// in microseconds that's 12 days.
const max_span = 1 << 40

// Times are rounded down, so a line may pass almost a tick above a window's last tick.
const headroom = 1.0 - 1.0 / 1024.0

// A run that can be fitted, though its numbers haven't been chosen.
type Draft { rows: Int, steps: Steps }

// The windows are in ticks, and none is empty.
pub fn fit(windows: [Window]) -> List<Piece> {
  var pieces = List<Piece>(), loose = List<Tick>()
  var corridor = Corridor.new(Gate { x: 0.0, floor: 0.0, ceiling: 0.0 })
  var row = 0, previous = 0, step = 0
  while row < windows.size {
    rest = windows[row..]
    draft = draft_run(rest, edit corridor)
    if not is_worth_a_run(rest[..draft.rows]) {
      previous = cheapest(rest[0], previous)
      loose.push(previous)
      row += 1
      continue
    }

    run = settle(rest[..draft.rows], choose_step(draft.steps, step), previous)
    if not loose.is_empty() { pieces.push(:loose(replace(edit loose, []))) }
    pieces.push(:run(run))
    (previous, step) = (run.time(run.size - 1), run.step)
    row += run.size
  }

  if not loose.is_empty() { pieces.push(:loose(loose)) }
  pieces
}

fn draft_run(windows: [Window], edit corridor: Corridor) -> Draft {
  base = windows[0].earliest
  var steps = any_step, rows = 1
  corridor.restart(gate(windows[0], base, 0))
  while rows < windows.size and (windows[rows].earliest - base).abs() < max_span {
    if not corridor.add(gate(windows[rows], base, rows), edit steps) { break }
    rows += 1
  }

  Draft { rows, steps }
}

inline fn gate(window: Window, base: Int, x: Int) -> Gate {
  Gate {
    x: F64(x),
    floor: F64(window.earliest - base),
    ceiling: F64(window.latest - base) + headroom,
  }
}

// Compares rough costs in bits. Either way, the first two events cost about the same.
fn is_worth_a_run(windows: [Window]) -> Bool {
  var saved = 0
  for row in 2..windows.size {
    saved += loose_cost(windows[row], windows[row - 1].earliest)
    if saved > 12 { return true }
  }

  false
}

fn loose_cost(window: Window, previous: Int) -> Int {
  width = window.latest - window.earliest
  2 + max((window.earliest - previous).abs().bit_width() - width.bit_width(), 0)
}

// A step at either end of the range would leave no choice of where to start.
fn choose_step(steps: Steps, last_step: Int) -> Int {
  margin = (steps.most - steps.least) / 8.0
  least = to_fixed_point(steps.least + margin)
  most = to_fixed_point(steps.most - margin)
  if least <= last_step <= most { last_step } else { roundest(least, most) }
}

fn to_fixed_point(ticks: F64) -> Int {
  (ticks * F64(one_tick)).round().to_int() else panic("a draft's steps are finite")
}

// Returns a line with the given step. Rounding the step may have cost it a few of the windows.
fn settle(windows: [Window], step: Int, previous: Int) -> Line {
  // These bound the line's start, in fractions of a tick after `base`.
  base = windows[0].earliest
  var low = Int.min_value(), high = Int.max_value(), size = 0
  for window in windows {
    floor = (window.earliest - base) * one_tick - size * step
    ceiling = (window.latest + 1 - base) * one_tick - 1 - size * step
    if floor > high or ceiling < low { break }
    (low, high) = (max(low, floor), min(high, ceiling))
    size += 1
  }

  whole = base + (high >> fraction_bits)
  if low.ceil_div(one_tick) > high >> fraction_bits {
    return Line { first: whole, phase: roundest(low % one_tick, high % one_tick), step, size }
  }

  first = cheapest(Window { earliest: base + low.ceil_div(one_tick), latest: whole }, previous)
  Line { first, phase: 0, step, size }
}

// Returns the time in the window that takes the fewest bits to write as an offset from `base`.
fn cheapest(window: Window, base: Int) -> Int {
  base + roundest(window.earliest - base, window.latest - base)
}
