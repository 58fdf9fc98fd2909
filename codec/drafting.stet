// Finds how far a run can reach from a given row, and which of its rows have to be exceptions.

must only panic explicitly

part following, proofs/drafting

import ./corridor { Corridor, Gate, Steps, any_step }
import ./pieces { Period, block_size, max_slots_per_row }
import ./units { MomentInTicks }
import ./windows { TickWindow }

// A run ends before it's this many ticks from its start, which keeps its arithmetic in range. Even
// in microseconds that's 6 days.
const max_span = 1 << 39

// The first gate of a lane that has no row yet. It's a cycle early, and every line passes it.
const anywhere = Gate { x: -1.0, floor: F64(-2 * max_span), ceiling: F64(2 * max_span) }

// Times are rounded down, so a line may pass almost a tick above a window's last tick.
const headroom = 1.0 - 1.0 / 1024.0

// Until a run has two cycles and this many more rows, it may be chance, so it ends at the first row
// that doesn't fit.
const min_rows_before_skip = 2

// A skip is only made if this many rows fit after it.
const confirming_rows = 2

// Skips are compared over this many cycles. In a burst, a wrong one fits until the burst ends.
const compared_cycles = 2

// The longest interruption that a run looks past.
const max_skipped_rows = 8

// A run that can be fitted, though its numbers haven't been chosen. Its first and last rows fit.
pub data Draft { period: Period, rows: Size, slots: Size, steps: Steps, skips: List<Skip> }

// At row `at` and slot `slot`, some rows and some slots are passed over. With both, those events
// are moved. With only rows they're extra, and with only slots they're missing.
pub data Skip { at: Size, slot: Size, rows: SkipSize, slots: SkipSize }
pub type SkipSize = Int where 0 <= it <= max_skipped_rows

// Keeps its memory from one draft to the next. The current one uses the first `period` lanes.
pub type Drafter { lanes: List<Corridor>, period: Period, base: MomentInTicks }

pub fn Drafter.new() -> Drafter { Drafter { lanes: [], period: 1, base: 0 } }

// Drafts the run with this many lanes that starts at the first of the windows. It's inline because
// the fitter calls it for nearly every loose event.
pub inline fn Drafter.draft(edit self, windows: [TickWindow], period: Period) -> Draft {
  proved require 1 <= windows.size <= block_size
  claim result.period == period and result.is_sound(windows)
  claim never panics

  var draft = @begin(windows, period, known_lanes: period)
  if draft.rows < period { return draft }

  loop {
    invariant @is_drafting(windows, draft) and draft.period == period
    decreases windows.size - draft.rows

    @add_rows(windows, windows.size, edit draft)
    misfit = windows.get(draft.rows) else break
    if draft.rows < 2 * period + min_rows_before_skip { break }
    if @is_drift(misfit, draft.slots, draft.steps) { break }

    // Comparing skips is slow, so it waits for the sign of a wrong one, which recurs each cycle.
    recurs = draft.skips.last()?.slot == draft.slots - period
    far = if recurs { compared_cycles * period } else { confirming_rows }
    skip = @find_skip(windows, draft.rows, draft.slots, draft.steps, far) else break
    if not @add_skip(windows, skip, edit draft) { break }
  }

  draft
}

// Sets up the lanes, and returns a draft whose rows start the first `known_lanes` of them. It has
// fewer if the windows or the span run out. The other lanes may start anywhere, until they get
// rows.
inline fn Drafter.begin(
  edit self,
  windows: [TickWindow],
  period: Period,
  known_lanes: Period,
) -> Draft {
  proved require 1 <= windows.size <= block_size and known_lanes <= period
  claim @is_drafting(windows, result) and result.period == period

  (@period, @base) = (period, windows[0].earliest)
  var rows = 0
  for lane, window in windows.first_items(known_lanes) {
    invariant @period == period and @base == windows[0].earliest and rows == lane <= @lanes.size
    invariant every row in 0..rows { is_near(windows, row) }

    if not @is_in_span(window) { break }
    @start_lane(lane, @gate(window, 0))
    rows += 1
  }

  for lane in rows..period {
    invariant @period == period and @base == windows[0].earliest and lane <= @lanes.size

    @start_lane(lane, anywhere)
  }

  Draft { period, rows, slots: rows, steps: any_step, skips: [] }
}

inline fn Drafter.start_lane(edit self, lane: Size, first: Gate) {
  proved require lane <= @lanes.size

  if lane < @lanes.size { @lanes[lane].restart(first) } else { @lanes.push(Corridor.new(first)) }
}

// Adds up to `count` more rows to the draft, as long as they fit and leave steps of `min_width`.
fn Drafter.add_rows(
  edit self,
  windows: [TickWindow],
  count: Size,
  edit draft: Draft,
  min_width: F64 = 0.0,
) {
  proved require @is_drafting(windows, draft)
  claim @is_drafting(windows, draft) and draft.period == old draft.period
  claim old draft.rows <= draft.rows
  claim never panics

  next = windows[draft.rows..].first_items(count)
  fitted = @add_while_fitting(next, draft.slots, edit draft.steps, min_width)
  draft.rows += fitted
  draft.slots += fitted
}

// Makes a skip of this one's size at the end of the draft, and adds the row after it. If that row
// doesn't fit, it returns false.
fn Drafter.add_skip(edit self, windows: [TickWindow], skip: Skip, edit draft: Draft) -> Bool {
  proved require @is_drafting(windows, draft) and skip.is_allowed()
  claim @is_drafting(windows, draft) and draft.period == old draft.period
  claim old draft.rows + Int(result) <= draft.rows
  claim never panics

  (row, slot) = (draft.rows + skip.rows, draft.slots + skip.slots)
  next = windows.slice(row, row + 1) else return false
  if @add_while_fitting(next, slot, edit draft.steps) == 0 { return false }
  draft.skips.push(Skip { ..skip, at: draft.rows, slot: draft.slots })
  (draft.rows, draft.slots) = (row + 1, slot + 1)
  true
}

// Gives windows to the slots from `first_slot` on, and returns how many fitted.
fn Drafter.add_while_fitting(
  edit self,
  windows: [TickWindow],
  first_slot: Int,
  edit steps: Steps,
  min_width: F64 = 0.0,
) -> Size {
  proved require @period <= @lanes.size and 0 <= first_slot <= 1 << 57
  claim @period == old @period and @base == old @base and @lanes.size == old @lanes.size
  claim result <= windows.size and every row in 0..result { @is_in_span(windows[row]) }

  var lane = first_slot % @period, cycle = first_slot / @period
  for row, window in windows {
    gate = @gate(window, cycle)
    if not (@is_in_span(window) and @lanes[lane].add(gate, edit steps, min_width)) { return row }
    lane += 1
    if lane == @period { (lane, cycle) = (0, cycle + 1) }
  }

  windows.size
}

// Where events are closer together than their windows are wide, a near miss means that the rate has
// drifted. A skip would buy only a few more rows, and a new run does better.
fn Drafter.is_drift(self, window: TickWindow, slot: Size, steps: Steps) -> Bool {
  proved require @period <= @lanes.size

  width = F64(window.latest - window.earliest)
  if (steps.least + steps.most).abs() / 2.0 >= width * 2.0 { return false }

  gate = @gate(window, slot / @period)
  margin = 4.0 * width
  wider = Gate { ..gate, floor: gate.floor - margin, ceiling: gate.ceiling + margin }
  not @lanes[slot % @period].steps_through(wider, steps).is_empty()
}

// Returns the shortest skip after which the run goes on, and of those the one that gets furthest
// in the next `far` rows.
fn Drafter.find_skip(
  self,
  windows: [TickWindow],
  at: Size,
  slot: Size,
  steps: Steps,
  far: Size,
) -> Skip? {
  proved require @period <= @lanes.size
  claim if result is some(skip) { skip.at == at and skip.slot == slot and skip.is_allowed() }

  for length in 1..=max_skipped_rows {
    var best: Skip? = none, furthest = confirming_rows - 1
    for (rows, slots) in [(length, length), (length, 0), (0, length)] {
      if rows == 0 and slots >= max_slots_per_row { continue }
      skip = Skip { at, slot, rows, slots }
      rest = windows.slice(at + rows, windows.size) else continue
      (fitting, _) = @try_rows(rest.first_items(far), slot + slots, steps)
      if fitting == far { return skip }
      if fitting > furthest { (best, furthest) = (skip, fitting) }
    }

    if best is not none { return best }
  }

  none
}

// Returns how many of the windows would fit the slots from `first_slot` on, and the steps that they
// would leave. It doesn't add them, so it can't tell if two of one lane's are at odds.
fn Drafter.try_rows(self, windows: [TickWindow], first_slot: Int, steps: Steps) -> (Size, Steps) {
  proved require @period <= @lanes.size and 0 <= first_slot <= 1 << 57
  claim result.0 <= windows.size

  var left = steps, lane = first_slot % @period, cycle = first_slot / @period
  for row, window in windows {
    narrowed = @lanes[lane].steps_through(@gate(window, cycle), left)
    if narrowed.is_empty() or not @is_in_span(window) { return (row, left) }
    left = narrowed
    lane += 1
    if lane == @period { (lane, cycle) = (0, cycle + 1) }
  }

  (windows.size, left)
}

inline fn Drafter.is_in_span(self, window: TickWindow) -> Bool {
  (window.earliest - @base).abs() < max_span
}

inline fn Drafter.gate(self, window: TickWindow, cycle: Int) -> Gate {
  Gate {
    x: F64(cycle),
    floor: F64(window.earliest - @base),
    ceiling: F64(window.latest - @base) + headroom,
  }
}
