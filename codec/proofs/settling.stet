// Why a settled run has a time in each of its windows.

part of settling

// Whether every one of these starts is in the window after `travel`.
spec fn Starts.all_reach(self, window: TickWindow, travel: Int) -> Bool {
  (window.earliest - @base) * one_tick <= @low + travel
    and @high + travel < (window.latest + 1 - @base) * one_tick
}

spec fn Starts.is_within(self, wider: Starts) -> Bool {
  @base == wider.base and wider.low <= @low and @high <= wider.high
}

spec fn Starts.allows(self, line: Line, step: Int) -> Bool {
  line.step == step and @low <= (line.first - @base) * one_tick + line.phase <= @high
}

spec fn are_based(starts: [Starts], windows: [TickWindow]) -> Bool {
  windows.size >= 1 and every lane in starts { lane.base == windows[0].earliest }
}

spec fn Misfit.is_in(self, windows: [TickWindow]) -> Bool {
  if @has_event { @row < windows.size } else { @vacates_slot }
}

spec fn Misfit.is_settled_by(self, exception: Exception, windows: [TickWindow]) -> Bool {
  exception.slot == @slot
    and exception.change.vacates_slot() == @vacates_slot
    and if exception.change.time() is some(time) {
      @has_event and windows.get(@row) is some(window) and window.earliest <= time <= window.latest
    } else {
      not @has_event
    }
}

spec fn row_after(misfits: [Misfit], count: Int) -> Int {
  last = misfits.get(count - 1) else return 0
  last.row + Int(last.has_event)
}

spec fn slot_after(misfits: [Misfit], count: Int) -> Int {
  last = misfits.get(count - 1) else return 0
  last.slot + Int(last.vacates_slot)
}

// Whether the slot is in the row's window, whichever of the starts its lane is given.
spec fn slot_fits(starts: [Starts], step: Int, slot: Int, windows: [TickWindow], row: Int) -> Bool {
  opaque

  starts.size >= 1
    and slot >= 0
    and windows.get(row) is some(window)
    and starts[slot % starts.size].all_reach(window, slot / starts.size * step)
}

// Whether the rows from `row` up to `end_row` fit the slots from `slot` up to `end_slot`.
spec fn stretch_fits(
  starts: [Starts],
  step: Int,
  windows: [TickWindow],
  row: Int,
  slot: Int,
  end_row: Int,
  end_slot: Int,
) -> Bool {
  opaque

  0 <= slot <= end_slot
    and 0 <= row <= end_row <= windows.size
    and end_row - row == end_slot - slot
    and every at in slot..end_slot { slot_fits(starts, step, at, windows, row + at - slot) }
}

// Whether each of the first `rows` rows is a misfit or fits its slot, and they take `slots` slots.
spec fn is_laid_out(
  starts: [Starts],
  step: Int,
  misfits: [Misfit],
  windows: [TickWindow],
  rows: Int,
  slots: Int,
) -> Bool {
  opaque

  claim if result {
    every misfit in misfits { misfit.is_in(windows) and misfit.slot <= slots }
  } by {
    slots_rise(starts, step, misfits, windows, misfits.size)
  }

  stretches_fit(starts, step, misfits, windows)
    and stretch_fits(
      starts,
      step,
      windows,
      row_after(misfits, misfits.size),
      slot_after(misfits, misfits.size),
      rows,
      slots,
    )
}

spec fn stretches_fit(
  starts: [Starts],
  step: Int,
  misfits: [Misfit],
  windows: [TickWindow],
) -> Bool {
  every count, misfit in misfits {
    misfit.is_in(windows)
      and stretch_fits(
        starts,
        step,
        windows,
        row_after(misfits, count),
        slot_after(misfits, count),
        misfit.row,
        misfit.slot,
      )
  }
}

proof fn slots_rise(
  starts: [Starts],
  step: Int,
  misfits: [Misfit],
  windows: [TickWindow],
  count: Int,
) {
  require 0 <= count <= misfits.size
  decreases count
  claim if stretches_fit(starts, step, misfits, windows) {
    every at in 0..count { misfits[at].slot <= slot_after(misfits, count) }
  }

  if count > 0 { slots_rise(starts, step, misfits, windows, count - 1) }
}

proof fn one_more_misfit(
  starts: [Starts],
  step: Int,
  misfits: [Misfit],
  windows: [TickWindow],
  misfit: Misfit,
) {
  require is_laid_out(starts, step, misfits, windows, misfit.row, misfit.slot),
    misfit.is_in(windows)
  claim is_laid_out(
    starts,
    step,
    misfits + [misfit],
    windows,
    misfit.row + Int(misfit.has_event),
    misfit.slot + Int(misfit.vacates_slot),
  )
}

proof fn one_more_slot(
  wider: [Starts],
  starts: [Starts],
  step: Int,
  misfits: [Misfit],
  windows: [TickWindow],
  row: Int,
  slot: Int,
) {
  require is_laid_out(wider, step, misfits, windows, row, slot)
  require starts.size == wider.size,
    every lane in 0..starts.size { starts[lane].is_within(wider[lane]) }
  require slot_fits(starts, step, slot, windows, row)
  claim is_laid_out(starts, step, misfits, windows, row + 1, slot + 1)
}

spec fn is_settled(
  run: Run,
  starts: [Starts],
  step: Int,
  misfits: [Misfit],
  windows: [TickWindow],
) -> Bool {
  run.lanes.size == starts.size
    and run.exceptions.size == misfits.size
    and every at, line in run.lanes { starts[at].allows(line, step) }
    and every at, exception in run.exceptions { misfits[at].is_settled_by(exception, windows) }
}

proof fn run_is_inside(
  run: Run,
  starts: [Starts],
  step: Int,
  misfits: [Misfit],
  windows: [TickWindow],
  rows: Int,
) {
  require is_settled(run, starts, step, misfits, windows)
  require is_laid_out(starts, step, misfits, windows, rows, run.slots)
  require every misfit in misfits { misfit.slot < run.slots }
  claim 0 <= rows <= windows.size and are_inside(run.times(), windows[..rows])
  claim are_ordered(run.exceptions, run.slots)
  claim is_tick_time(run.slot_time(run.slots - 1))

  inside_through(run, starts, step, misfits, windows, misfits.size)
  slots_are_inside(
    run,
    starts,
    step,
    windows,
    row_after(misfits, misfits.size),
    slot_after(misfits, misfits.size),
    rows,
    run.slots,
  )
  prove run.slot_time(run.slots - 1)
    == run.lanes[(run.slots - 1) % starts.size].time((run.slots - 1) / starts.size)
}

proof fn inside_through(
  run: Run,
  starts: [Starts],
  step: Int,
  misfits: [Misfit],
  windows: [TickWindow],
  count: Int,
) {
  require is_settled(run, starts, step, misfits, windows),
    stretches_fit(starts, step, misfits, windows)
  require 0 <= count <= misfits.size
  decreases count
  claim row_after(misfits, count) <= windows.size
  claim are_inside(run.times_through(count), windows[..row_after(misfits, count)])

  if count > 0 {
    last = misfits[count - 1]
    inside_through(run, starts, step, misfits, windows, count - 1)
    slots_are_inside(
      run,
      starts,
      step,
      windows,
      row_after(misfits, count - 1),
      slot_after(misfits, count - 1),
      last.row,
      last.slot,
    )
  }
}

proof fn slots_are_inside(
  run: Run,
  starts: [Starts],
  step: Int,
  windows: [TickWindow],
  row: Int,
  slot: Int,
  end_row: Int,
  end_slot: Int,
) {
  require run.lanes.size == starts.size,
    every at, line in run.lanes { starts[at].allows(line, step) }
  require stretch_fits(starts, step, windows, row, slot, end_row, end_slot)
  decreases end_slot
  claim 0 <= row <= end_row <= windows.size
    and are_inside(run.slot_times(slot, end_slot), windows[row..end_row])

  if end_slot > slot {
    slots_are_inside(run, starts, step, windows, row, slot, end_row - 1, end_slot - 1)
  }
}
