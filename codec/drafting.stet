// Finds how far a run can reach from a given row, and which of its rows have to be exceptions.

must only panic explicitly

part proofs/drafting

import ./corridor { Corridor, Gate, Steps, any_step }
import ./pieces { Period, block_size, max_slots_per_row }
import ./windows { Micros, Window }

// A run ends before it's this many ticks from its start, which keeps its arithmetic in range. Even
// in microseconds that's 6 days.
const max_span = 1 << 39

// Times are rounded down, so a line may pass almost a tick above a window's last tick.
const headroom = 1.0 - 1.0 / 1024.0

// Until a run has two cycles and this many more rows, it may be chance, so it ends at the first row
// that doesn't fit.
const min_rows_before_skip = 2

// A skip is only made if this many rows fit after it.
const confirming_rows = 2

// The longest interruption that a run looks past.
const max_skipped_rows = 8

// A run that can be fitted, though its numbers haven't been chosen. Its first and last rows fit.
pub data Draft { period: Period, rows: Size, slots: Size, steps: Steps, skips: List<Skip> }

// At row `at` and slot `slot`, some rows and some slots are passed over. With both, those events
// are moved. With only rows they're extra, and with only slots they're missing.
pub data Skip { at: Size, slot: Size, rows: SkipSize, slots: SkipSize }
pub type SkipSize = Int where 0 <= it <= max_skipped_rows

// Keeps its memory from one draft to the next. The current one uses the first `period` lanes.
pub type Drafter { lanes: List<Corridor>, period: Period, base: Micros }

pub fn Drafter.new() -> Drafter { Drafter { lanes: [], period: 1, base: 0 } }

// Drafts the run with this many lanes that starts at the first of the windows.
pub fn Drafter.draft(edit self, windows: [Window], period: Period) -> Draft {
  proved require 1 <= windows.size <= block_size
  claim result.period == period and result.is_sound(windows)
  claim never panics

  (@period, @base) = (period, windows[0].earliest)
  var draft = Draft { period, rows: 0, slots: 0, steps: any_step, skips: [] }
  for lane, window in windows.first_items(period) {
    invariant @period == period and @base == windows[0].earliest and lane <= @lanes.size
    invariant draft.period == period
      and draft.rows == lane
      and draft.slots == lane
      and draft.skips.is_empty()
    invariant every row in 0..lane { is_near(windows, row) }

    if not @is_in_span(window) { return draft }
    gate = @gate(window, 0)
    if lane < @lanes.size { @lanes[lane].restart(gate) } else { @lanes.push(Corridor.new(gate)) }
    (draft.rows, draft.slots) = (lane + 1, lane + 1)
  }

  if draft.rows < period { return draft }

  loop {
    spec done = draft.skips.size

    invariant @period == period and @base == windows[0].earliest and period <= @lanes.size
    invariant draft.period == period
      and period <= draft.rows <= windows.size
      and period <= draft.slots
    invariant draft.skips.size < draft.rows + Int(done > 0)
    invariant every row in 0..period { is_near(windows, row) }
    invariant are_sound(draft.skips, windows, draft.rows + 1, draft.slots + 1)
    invariant if done == 0 {
      draft.rows == period and draft.slots == period
    } else {
      draft.rows == row_after(draft.skips, done)
        and draft.slots == slot_after(draft.skips, done)
        and draft.slots <= draft.rows * max_slots_per_row
        and draft.rows < windows.size
        and @fits(windows[draft.rows], draft.slots, draft.steps)
    }

    decreases windows.size - draft.rows + Int(done == 0)

    fitted = @add_while_fitting(windows[draft.rows..], draft.slots, edit draft.steps)
    draft.rows += fitted
    draft.slots += fitted
    misfit = windows.get(draft.rows) else break
    if draft.rows < 2 * period + min_rows_before_skip { break }
    if @is_drift(misfit, draft.slots, draft.steps) { break }

    skip = @find_skip(windows, draft.rows, draft.slots, draft.steps) else break
    draft.rows += skip.rows
    draft.slots += skip.slots
    draft.skips.push(skip)
  }

  draft
}

// Gives windows to the slots from `first_slot` on, and returns how many fitted.
fn Drafter.add_while_fitting(
  edit self,
  windows: [Window],
  first_slot: Int,
  edit steps: Steps,
) -> Size {
  proved require @period <= @lanes.size and 0 <= first_slot <= block_size * max_slots_per_row
  claim @period == old @period and @base == old @base and @lanes.size == old @lanes.size
  claim result <= windows.size and every row in 0..result { @is_in_span(windows[row]) }
  claim if windows.size > 0 and (old self).fits(windows[0], first_slot, old steps) { result > 0 }

  var lane = first_slot % @period, cycle = first_slot / @period
  for row, window in windows {
    gate = @gate(window, cycle)
    if not (@is_in_span(window) and @lanes[lane].add(gate, edit steps)) { return row }
    lane += 1
    if lane == @period { (lane, cycle) = (0, cycle + 1) }
  }

  windows.size
}

// Where events are closer together than their windows are wide, a near miss means that the rate has
// drifted. A skip would buy only a few more rows, and a new run does better.
fn Drafter.is_drift(self, window: Window, slot: Size, steps: Steps) -> Bool {
  proved require @period <= @lanes.size

  width = F64(window.latest - window.earliest)
  if (steps.least + steps.most).abs() / 2.0 >= width * 2.0 { return false }

  gate = @gate(window, slot / @period)
  margin = 4.0 * width
  wider = Gate { ..gate, floor: gate.floor - margin, ceiling: gate.ceiling + margin }
  not @lanes[slot % @period].steps_through(wider, steps).is_empty()
}

// Returns the shortest skip after which the run goes on.
fn Drafter.find_skip(self, windows: [Window], at: Size, slot: Size, steps: Steps) -> Skip? {
  proved require @period <= @lanes.size
  claim if result is some(skip) {
    skip.at == at
      and skip.slot == slot
      and skip.slots < skip.rows + max_slots_per_row
      and at + skip.rows < windows.size
      and @fits(windows[at + skip.rows], slot + skip.slots, steps)
  }

  for length in 1..=max_skipped_rows {
    for (rows, slots) in [(length, length), (length, 0), (0, length)] {
      if rows == 0 and slots >= max_slots_per_row { continue }
      next = windows.slice(at + rows, at + rows + confirming_rows) else continue
      if @all_fit(next, slot + slots, steps) { return Skip { at, slot, rows, slots } }
    }
  }

  none
}

fn Drafter.all_fit(self, windows: [Window], first_slot: Int, steps: Steps) -> Bool {
  proved require @period <= @lanes.size and 0 <= first_slot <= 1 << 57
  claim if result and windows.size > 0 { @fits(windows[0], first_slot, steps) }

  var left = steps
  for i, window in windows {
    slot = first_slot + i
    left = @lanes[slot % @period].steps_through(@gate(window, slot / @period), left)
    if left.is_empty() or not @is_in_span(window) { return false }
  }

  true
}

inline fn Drafter.is_in_span(self, window: Window) -> Bool {
  (window.earliest - @base).abs() < max_span
}

inline fn Drafter.gate(self, window: Window, cycle: Int) -> Gate {
  Gate {
    x: F64(cycle),
    floor: F64(window.earliest - @base),
    ceiling: F64(window.latest - @base) + headroom,
  }
}
