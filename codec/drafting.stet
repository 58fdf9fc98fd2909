// Finds how far a run can reach from a given row, and which of its rows have to be exceptions.

import ./corridor { Corridor, Gate, Steps, any_step }
import ./pieces { max_slots_per_row }
import ./windows { Window }

// A run ends before it's this many ticks from its start, which keeps its arithmetic in range. Even
// in microseconds that's 12 days.
const max_span = 1 << 40

// Times are rounded down, so a line may pass almost a tick above a window's last tick.
const headroom = 1.0 - 1.0 / 1024.0

// A run that's shorter than this may be chance, so it ends at the first row that doesn't fit.
const min_rows_before_skip = 4

// A skip is only made if this many rows fit after it.
const confirming_rows = 2

// The longest interruption that a run looks past.
const max_skipped_rows = 8

// A run that can be fitted, though its numbers haven't been chosen. Its first and last rows fit.
pub data Draft { rows: Int, slots: Int, steps: Steps, skips: List<Skip> }

// At row `at`, some rows and some slots are passed over. With both, those events are moved. With
// only rows they're extra, and with only slots they're missing.
pub data Skip { at: Int, rows: Int, slots: Int }

// Keeps its memory from one draft to the next.
pub type Drafter { corridor: Corridor, base: Int }

pub fn Drafter.new() -> Drafter {
  Drafter { corridor: Corridor.new(Gate { x: 0.0, floor: 0.0, ceiling: 0.0 }), base: 0 }
}

// Drafts the run that starts at the first of the windows.
pub fn Drafter.draft(edit self, windows: [Window]) -> Draft {
  @base = windows[0].earliest
  @corridor.restart(@gate(windows[0], 0))

  var steps = any_step, row = 1, slot = 1, skips = List<Skip>()
  while row < windows.size and @is_in_span(windows[row]) {
    if @corridor.add(@gate(windows[row], slot), edit steps) {
      row += 1
      slot += 1
      continue
    }

    if row < min_rows_before_skip or @is_drift(windows[row], slot, steps) { break }
    skip = @find_skip(windows, row, slot, steps) else break
    row += skip.rows
    slot += skip.slots
    skips.push(skip)
  }

  Draft { rows: row, slots: slot, steps, skips }
}

// Where events are closer together than their windows are wide, a near miss means that the rate has
// drifted. A skip would buy only a few more rows, and a new run does better.
fn Drafter.is_drift(self, window: Window, slot: Int, steps: Steps) -> Bool {
  width = F64(window.latest - window.earliest)
  if (steps.least + steps.most).abs() / 2.0 >= width * 2.0 { return false }

  gate = @gate(window, slot)
  margin = 4.0 * width
  wider = Gate { ..gate, floor: gate.floor - margin, ceiling: gate.ceiling + margin }
  not @corridor.steps_through(wider, steps).is_empty()
}

// Returns the shortest skip after which the run goes on.
fn Drafter.find_skip(self, windows: [Window], at: Int, slot: Int, steps: Steps) -> Skip? {
  for length in 1..=max_skipped_rows {
    for (rows, slots) in [(length, length), (length, 0), (0, length)] {
      if rows == 0 and slots >= max_slots_per_row { continue }
      next = windows.slice(at + rows, at + rows + confirming_rows) else continue
      if @all_fit(next, slot + slots, steps) { return Skip { at, rows, slots } }
    }
  }

  none
}

fn Drafter.all_fit(self, windows: [Window], first_slot: Int, steps: Steps) -> Bool {
  var left = steps
  for i, window in windows {
    left = @corridor.steps_through(@gate(window, first_slot + i), left)
    if left.is_empty() or not @is_in_span(window) { return false }
  }

  true
}

inline fn Drafter.is_in_span(self, window: Window) -> Bool {
  (window.earliest - @base).abs() < max_span
}

inline fn Drafter.gate(self, window: Window, slot: Int) -> Gate {
  Gate {
    x: F64(slot),
    floor: F64(window.earliest - @base),
    ceiling: F64(window.latest - @base) + headroom,
  }
}
