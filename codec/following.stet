// Drafts a long, steady pattern, taking more care over its rare exceptions than `draft` does.
//
// After a missing or stray event, the next rows are in the wrong lanes, and often still fit. Adding
// them can rule out the true step, which ends the run or costs an exception in every cycle. So this
// looks ahead before it adds a row that rules out many steps, and skips where the trouble began.

part of drafting

// A row is added without looking ahead if it leaves this share of the steps.
const unsurprising_share = 0.875

const lookahead_cycles = 4
const min_lookahead_rows = 8

// Where rows fit without a skip, one is only made if it leaves this many times the steps. A row
// that rules out the true step leaves half of them at most.
const likely_gain = 1.25
const sure_gain = 1.9

// A pattern's skips are rare if they average this many rows apart.
pub const rare_skip_rows = 512

// It takes this many skips to show that they aren't rare, or that there's one in every cycle.
const telling_skips = 12

// Skips that average fewer rows apart than this may be one in every cycle of some longer pattern,
// which means that the period is wrong. The 32 is a rough margin for cycles that strays have
// lengthened, and keeps this well short of `rare_skip_rows`.
const longest_cycle_rows = pieces.max_period + 32

// Drafts the run with this many lanes that starts at the first of the windows, for as long as its
// skips are rare. Its first two cycles should have no exception.
pub fn Drafter.follow(edit self, windows: [TickWindow], period: Period) -> Draft {
  proved require 1 <= windows.size <= block_size
  claim result.period == period and result.is_sound(windows)
  claim never panics

  var draft = @begin(windows, period, known_lanes: 1)
  @follow_on(windows, edit draft)
  draft
}

// The same for a run whose first cycles may have exceptions. `back` is a draft of the first of the
// windows in reverse, which shows where they are.
pub fn Drafter.retrace(edit self, windows: [TickWindow], back: Draft) -> Draft {
  proved require 1 <= windows.size <= block_size and back.has_stretches()
  claim result.is_sound(windows)
  claim never panics

  var draft = @begin(windows, back.period, known_lanes: 1), end = back.rows
  for skip in reverse back.skips {
    @add_rows(windows, end - (skip.at + skip.rows) - 1, edit draft)
    if not @add_skip(windows, skip, edit draft) { return draft }
    end = skip.at
  }

  @add_rows(windows, end - 1, edit draft)
  @follow_on(windows, edit draft)
  draft
}

fn Drafter.follow_on(edit self, windows: [TickWindow], edit draft: Draft) {
  proved require @is_drafting(windows, draft)
  claim draft.is_sound(windows) and draft.period == old draft.period
  claim never panics

  loop {
    decreases windows.size - draft.rows

    before = draft.rows
    @add_rows(windows, windows.size, edit draft, draft.steps.width() * unsurprising_share)
    if draft.has_frequent_skips() { return }

    reach = max(lookahead_cycles * @period, min_lookahead_rows)
    ahead = windows[draft.rows..].first_items(reach)
    (fitting, _) = @try_rows(ahead, draft.slots, draft.steps)

    // Only the nearer half is added, since an exception in the further one may not show yet.
    half = ahead.size.ceil_div(2)
    if @plan_skip(windows, draft, fitting, ahead.size) is some(skip)
        and skip.at - draft.rows < half {
      @add_rows(windows, skip.at - draft.rows, edit draft)
      if draft.rows == skip.at { _ = @add_skip(windows, skip, edit draft) }
    } else {
      @add_rows(windows, min(fitting, half), edit draft)
    }

    if draft.rows == before { return }
  }
}

fn Draft.has_frequent_skips(self) -> Bool {
  earlier = @skips.get(@skips.size - telling_skips) else return false
  @rows - earlier.at < telling_skips * longest_cycle_rows
    or @skips.size > telling_skips + @rows / rare_skip_rows
}

// Plans the next skip, if there's one among the `count` rows ahead. `fitting` of those fit.
fn Drafter.plan_skip(
  self,
  windows: [TickWindow],
  draft: Draft,
  fitting: Size,
  count: Size,
) -> Skip? {
  proved require @is_drafting(windows, draft) and fitting <= count <= windows.size - draft.rows
  claim if result is some(skip) { skip.at >= draft.rows and skip.is_allowed() }

  // The first few rows get a look of their own, since a second exception could mask one there.
  few = max(@period / 4, min_lookahead_rows)
  if few < fitting and @hidden_skip(windows, draft, few, sure_gain) is some(skip) { return skip }
  if fitting < count and @skip_for_misfit(windows, draft, fitting) is some(skip) { return skip }
  @hidden_skip(windows, draft, fitting, likely_gain)
}

// Plans a skip for the misfit that comes after `fitting` more rows.
fn Drafter.skip_for_misfit(self, windows: [TickWindow], draft: Draft, fitting: Size) -> Skip? {
  proved require @is_drafting(windows, draft) and draft.rows + fitting < windows.size
  claim if result is some(skip) { skip.at >= draft.rows and skip.is_allowed() }

  (at, slot) = (draft.rows + fitting, draft.slots + fitting)
  skip = try @find_skip(windows, at, slot, draft.steps, compared_cycles * @period)

  // A pattern that goes on a lane further along hasn't drifted, however close its cycles are.
  shifts_lanes = skip.rows != skip.slots and @period > 1
  if not shifts_lanes and @is_drift(windows[at], slot, draft.steps) { return none }
  if skip.rows == skip.slots { return skip }
  (placed, width) = @best_place(windows, draft, fitting, skip)
  if width > @width_after(windows, draft, fitting) { placed } else { skip }
}

// Looks for a missing or stray event among `count` rows that all fit, but only by tilting the
// lanes. Skipping it has to leave `gain` times the steps.
fn Drafter.hidden_skip(self, windows: [TickWindow], draft: Draft, count: Size, gain: F64) -> Skip? {
  proved require @is_drafting(windows, draft) and draft.rows + count <= windows.size
  claim if result is some(skip) { skip.at >= draft.rows and skip.is_allowed() }

  if @period == 1 { return none }
  to_beat = @width_after(windows, draft, count) * gain
  if to_beat >= draft.steps.width() { return none }

  missing = Skip { at: draft.rows, slot: draft.slots, rows: 0, slots: 1 }
  as_missing = @best_place(windows, draft, count, missing)
  as_stray = @best_place(windows, draft, count, Skip { ..missing, rows: 1, slots: 0 })
  (skip, width) = if as_stray.1 > as_missing.1 { as_stray } else { as_missing }

  // Too few rows come after one in the later half to bear it out.
  if width > to_beat and 2 * (skip.at - draft.rows) < count { skip } else { none }
}

// The width of the steps that `count` more rows would leave, with no skip.
fn Drafter.width_after(self, windows: [TickWindow], draft: Draft, count: Size) -> F64 {
  proved require @is_drafting(windows, draft)

  @try_rows(windows[draft.rows..].first_items(count), draft.slots, draft.steps).1.width()
}

// Moves the skip to whichever of the next `count` rows leaves the widest choice of steps, and
// returns that width too. It's 0 if there's no such row.
fn Drafter.best_place(
  self,
  windows: [TickWindow],
  draft: Draft,
  count: Size,
  skip: Skip,
) -> (Skip, F64) {
  proved require @is_drafting(windows, draft) and draft.rows + count <= windows.size
  proved require skip.at >= draft.rows and skip.is_allowed()
  claim result.0.at >= draft.rows and result.0.is_allowed()

  (rest, slot) = (windows[draft.rows..], draft.slots)
  var before: List<Steps> = [draft.steps]
  for i in 0..count { before.push(@steps_with(rest[i], slot + i, before[i])) }

  var best = skip, widest = 0.0, after = draft.steps
  for i in reverse 0..count {
    shifted = rest.get(i + skip.rows) else continue
    after = @steps_with(shifted, slot + i + skip.slots, after)
    if after.is_empty() { break }
    width = after.within(before[i].least, before[i].most).width()
    if width > widest {
      (best, widest) = (Skip { ..skip, at: draft.rows + i, slot: slot + i }, width)
    }
  }

  (best, widest)
}

fn Drafter.steps_with(self, window: TickWindow, slot: Size, steps: Steps) -> Steps {
  proved require @period <= @lanes.size

  @lanes[slot % @period].steps_through(@gate(window, slot / @period), steps)
}
