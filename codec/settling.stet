// Turns a draft into a run, by choosing its roundest numbers. This works in whole numbers, and has
// the last word on whether an event fits.

import ./corridor { Steps }
import ./drafting { Draft }
import ./line { Line, fraction_bits, one_tick }
import ./numbers { roundest }
import ./pieces { Exception, Run, lane_size }
import ./windows { Window }

// The starts that a lane may still have, in fractions of a tick after `base`.
type Starts { base: Int, low: Int = 0, high: Int = Int.max_value() }

// An exception whose time hasn't been chosen. It has no window if its event is missing.
type Misfit { slot: Size, window: Window?, vacates_slot: Bool }

// `previous` and `last_step` are what the run's first time and step will be written against.
pub fn settle(draft: Draft, windows: [Window], previous: Int, last_step: Int) -> Run {
  step = choose_step(draft.steps, last_step)
  period = draft.period
  var starts = windows[..period].map(window => Starts { base: window.earliest })
  var misfits = List<Misfit>(), row = 0, slot = 0
  for stretch in 0..=draft.skips.size {
    end = draft.skips.get(stretch)?.at else draft.rows
    var lane = slot % period, travel = slot / period * step
    for window in windows[row..end] {
      // The draft's floats and its rounded step can, rarely, miss a window by a hair.
      if not starts[lane].narrow(window, travel) {
        misfits.push(Misfit { slot, window, vacates_slot: true })
      }

      slot += 1
      lane += 1
      if lane == period { (lane, travel) = (0, travel + step) }
    }

    skip = draft.skips.get(stretch) else break
    for i in 0..max(skip.rows, skip.slots) {
      window = if i < skip.rows { some(windows[end + i]) } else { none }
      misfits.push(Misfit { slot, window, vacates_slot: i < skip.slots })
      slot += Int(i < skip.slots)
    }

    row = end + skip.rows
  }

  var lanes = List<Line>()
  for lane in 0..period {
    (first, phase) = starts[lane].choose(lanes.last()?.first else previous)
    lanes.push(Line { first, phase, step, size: lane_size(draft.slots, period, lane) })
  }

  var run = Run { slots: draft.slots, lanes, exceptions: [] }
  for misfit in misfits { run.exceptions.push(misfit.to_exception(run)) }
  run
}

// Returns the time in the window that takes the fewest bits to write as an offset from `base`.
pub fn cheapest(window: Window, base: Int) -> Int {
  base + roundest(window.earliest - base, window.latest - base)
}

// A step at either end of the range would leave no choice of where to start.
fn choose_step(steps: Steps, last_step: Int) -> Int {
  margin = (steps.most - steps.least) / 8.0
  least = to_fixed_point(steps.least + margin)
  most = to_fixed_point(steps.most - margin)
  if least <= last_step <= most { last_step } else { roundest(least, most) }
}

fn to_fixed_point(ticks: F64) -> Int {
  (ticks * F64(one_tick)).round().to_int() else panic("a draft's steps are finite")
}

// Keeps the starts from which `travel` ends in the window, or returns false if there are none.
inline fn Starts.narrow(edit self, window: Window, travel: Int) -> Bool {
  low = max(@low, (window.earliest - @base) * one_tick - travel)
  high = min(@high, (window.latest + 1 - @base) * one_tick - 1 - travel)
  if low > high { return false }
  (@low, @high) = (low, high)
  true
}

// Returns a first time and a phase, which is 0 if it can be.
fn Starts.choose(self, previous: Int) -> (Int, Int) {
  earliest = @base + @low.ceil_div(one_tick)
  latest = @base + (@high >> fraction_bits)
  if earliest > latest { return (latest, roundest(@low % one_tick, @high % one_tick)) }
  (cheapest(Window { earliest, latest }, previous), 0)
}

fn Misfit.to_exception(self, run: Run) -> Exception {
  window = @window else return Exception { slot: @slot, change: :missing }
  time = cheapest(window, run.exception_base(run.exceptions, @slot))
  Exception { slot: @slot, change: if @vacates_slot { :moved(time) } else { :extra(time) } }
}
