// Turns a draft into a run, by choosing its roundest numbers. This works in whole numbers, and has
// the last word on whether an event fits. So a poor draft can cost bits, but can't misplace a time.

must only panic explicitly

part proofs/settling

import ./corridor { Steps }
import ./drafting { Draft, is_near }
import ./line { Line, LineSize, Phase, Step, fraction_bits, max_travel, one_tick }
import ./numbers { roundest }
import ./pieces { Exception, Run, are_ordered, block_size, lane_size, max_slots_per_row }
import ./units { MomentInTicks, TickTime, is_tick_time }
import ./windows { TickWindow, are_inside, are_usable }

// Every window of a run is closer than this to its first, in fractions of a tick.
const max_start = 1 << 60

// The starts that a lane may still have, in fractions of a tick after `base`.
type Starts { base: MomentInTicks, low: Int, high: Int }
  claim -max_start <= @low <= @high <= max_start

// An exception whose time hasn't been chosen. If its event is missing, `row` is the next event's.
type Misfit { row: Size, slot: Size, has_event: Bool, vacates_slot: Bool }

// `previous` and `last_step` are what the run's first time and step will be written against.
pub fn settle(draft: Draft, windows: [TickWindow], previous: TickTime, last_step: Step) -> Run {
  proved require windows.size <= block_size and are_usable(windows)
  proved require draft.is_sound(windows) and draft.period <= draft.slots
  claim result.is_writable() and are_inside(result.times(), windows[..draft.rows])
  claim never panics

  step = choose_step(draft.steps, last_step, lane_size(draft.slots, draft.period, 0))
  (starts, misfits) = lay_out(draft, windows, step)

  var lanes = List<Line>()
  for at in 0..draft.period {
    invariant lanes.size == at
    invariant every done in 0..at {
      lanes[done].size == (draft.slots - done).ceil_div(draft.period)
    }

    (first, phase) = starts[at].choose(lanes.last()?.first else previous)
    lanes.push(Line { first, phase, step, size: lane_size(draft.slots, draft.period, at) })
  }

  var run = Run { slots: draft.slots, lanes, exceptions: [] }
  run.exceptions = choose_exceptions(run, misfits, windows)
  proof run_is_inside(run, starts, step, misfits, windows, draft.rows)
  run
}

// Gives each row its slot, and returns the starts that each lane may have, and the exceptions.
fn lay_out(draft: Draft, windows: [TickWindow], step: Step) -> (List<Starts>, List<Misfit>) {
  proved require windows.size <= block_size and are_usable(windows)
  proved require draft.is_sound(windows) and draft.period <= draft.slots
  proved require -max_travel <= step * ((draft.slots - 1) / draft.period) <= max_travel
  claim result.0.size == draft.period and result.1.size <= draft.rows * max_slots_per_row
  claim is_laid_out(result.0, step, result.1, windows, draft.rows, draft.slots)
  claim every misfit in result.1 { misfit.slot < draft.slots }

  anywhere = Starts { base: windows[0].earliest, low: -max_start, high: max_start }
  var starts = List.filled(draft.period, anywhere)
  var misfits = List<Misfit>(), row = 0, slot = 0
  for stretch, skip in draft.skips {
    invariant row == drafting.row_after(draft.skips, stretch)
    invariant slot == drafting.slot_after(draft.skips, stretch)
    invariant starts.size == draft.period and are_based(starts, windows)
    invariant misfits.size <= row * max_slots_per_row
    invariant is_laid_out(starts, step, misfits, windows, row, slot)

    lay_out_stretch(edit starts, step, edit misfits, windows, row, slot, skip.at)
    (row, slot) = (skip.at, skip.slot)
    for i in 0..max(skip.rows, skip.slots) {
      invariant row == skip.at + min(i, skip.rows) and slot == skip.slot + min(i, skip.slots)

      // Each row and slot that's passed over becomes an exception.
      invariant is_laid_out(starts, step, misfits, windows, row, slot)

      misfit = Misfit { row, slot, has_event: i < skip.rows, vacates_slot: i < skip.slots }
      misfits.push(misfit)
      row += Int(misfit.has_event)
      slot += Int(misfit.vacates_slot)
    }
  }

  lay_out_stretch(edit starts, step, edit misfits, windows, row, slot, draft.rows)
  (starts, misfits)
}

// Gives the rows from `first_row` up to `end` the slots from `first_slot` on.
inline fn lay_out_stretch(
  edit starts: [Starts],
  step: Step,
  edit misfits: List<Misfit>,
  windows: [TickWindow],
  first_row: Size,
  first_slot: Size,
  end: Size,
) {
  spec end_slot = first_slot + end - first_row
  proved require first_row < end <= windows.size and are_usable(windows)
  proved require starts.size >= 1 and are_based(starts, windows)
  proved require every row in first_row..end { is_near(windows, row) }
  proved require end_slot <= 1 << 20
    and -max_travel <= step * ((end_slot - 1) / starts.size) <= max_travel
  proved require is_laid_out(starts, step, misfits, windows, first_row, first_slot)
  claim are_based(starts, windows) and misfits.size <= old misfits.size + end - first_row
  claim is_laid_out(starts, step, misfits, windows, end, end_slot)
  claim every misfit in misfits { misfit.slot < end_slot }
  claim never panics

  var slot = first_slot, lane = slot % starts.size, travel = slot / starts.size * step
  for row in first_row..end {
    invariant lane == slot % starts.size and travel == slot / starts.size * step
    invariant is_laid_out(starts, step, misfits, windows, row, slot)

    // The draft's floats and its rounded step can, rarely, miss a window by a hair.
    spec wider = starts
    if starts[lane].narrow(windows[row], travel) {
      proof one_more_slot(wider, starts, step, misfits, windows, row, slot)
    } else {
      misfit = Misfit { row, slot, has_event: true, vacates_slot: true }
      proof one_more_misfit(starts, step, misfits, windows, misfit)
      misfits.push(misfit)
    }

    slot += 1
    lane += 1
    if lane == starts.size { (lane, travel) = (0, travel + step) }
  }
}

fn choose_exceptions(run: Run, misfits: [Misfit], windows: [TickWindow]) -> List<Exception> {
  proved require are_usable(windows)
  proved require every misfit in misfits { misfit.slot < run.slots and misfit.is_in(windows) }
  claim result.size == misfits.size
  claim every at, exception in result { misfits[at].is_settled_by(exception, windows) }

  var exceptions = List<Exception>()
  for misfit in misfits {
    if not misfit.has_event {
      exceptions.push(Exception { slot: misfit.slot, change: :missing })
      continue
    }

    time = cheapest(windows[misfit.row], run.exception_base(exceptions, misfit.slot))
    exceptions.push(Exception {
      slot: misfit.slot,
      change: if misfit.vacates_slot { :moved(time) } else { :extra(time) },
    })
  }

  exceptions
}

// Returns the time in the window that takes the fewest bits to write as an offset from `base`.
pub fn cheapest(window: TickWindow, base: Int) -> MomentInTicks {
  require window.earliest <= window.latest, -(1 << 61) <= base <= 1 << 61
  claim window.earliest <= result <= window.latest

  base + roundest(window.earliest - base, window.latest - base)
}

// A step at either end of the range would leave no choice of where to start.
//
// Any step gives a correct run, as long as a lane of `size` slots can be written with it. A draft's
// steps are well within that limit, but nothing is proved about its floats.
fn choose_step(steps: Steps, last_step: Step, size: LineSize) -> Step {
  claim -max_travel <= result * (size - 1) <= max_travel

  limit = max_travel / max(size - 1, 1)
  margin = (steps.most - steps.least) / 8.0
  least = to_fixed_point(steps.least + margin).to_int_clamped(-limit, limit)
  most = to_fixed_point(steps.most - margin).to_int_clamped(least, limit)
  if least <= last_step <= most { last_step } else { roundest(least, most) }
}

fn to_fixed_point(ticks: F64) -> F64 { (ticks * F64(one_tick)).round() }

// Keeps the starts from which `travel` ends in the window, or returns false if there are none.
inline fn Starts.narrow(edit self, window: TickWindow, travel: Int) -> Bool {
  proved require -max_travel <= travel <= max_travel
  proved require -(1 << 40) <= window.earliest - @base <= 1 << 40
  proved require window.is_usable()
  claim @is_within(old self)
  claim if result { @all_reach(window, travel) } else { self == old self }

  low = max(@low, (window.earliest - @base) * one_tick - travel)
  high = min(@high, (window.latest + 1 - @base) * one_tick - 1 - travel)
  if low > high { return false }
  (@low, @high) = (low, high)
  true
}

// Returns a first time and a phase, which is 0 if it can be.
fn Starts.choose(self, previous: TickTime) -> (TickTime, Phase) {
  claim @low <= (result.0 - @base) * one_tick + result.1 <= @high

  earliest = @base + @low.ceil_div(one_tick)
  latest = @base + (@high >> fraction_bits)
  if earliest > latest {
    return (latest, roundest(@low.floor_mod(one_tick), @high.floor_mod(one_tick)))
  }

  (previous + roundest(earliest - previous, latest - previous), 0)
}
