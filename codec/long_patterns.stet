// Surveys a whole block for long, steady patterns, before any of it is fitted. The rows that they
// leave are searched by local_patterns.stet.
//
// A greedy fitter has to guess a period from the rows in front of it, and one exception there can
// spoil the guess for the whole block. So this probes the block in several places, takes a pattern
// from wherever it's clean, and follows it both ways.

must only panic explicitly

import ./costs { Ranking }
import ./drafting { Draft, Drafter, rare_skip_rows }
import ./effort { follow_effort }
import ./local_patterns { agreeing_pairs }
import ./pieces { Period, block_size, max_period }
import ./windows { TickWindow }

// A period is judged on this many pairs of rows.
const sample_pairs = 2 * max_period

// The cleanest sample is looked for within this many rows of a probe.
const anchor_rows = 2048

// A pattern is long if it has this many rows, and this many cycles more, or else half of its block.
const long_rows = 4096
const long_cycles = 32

// A pattern whose draft starts at this row of its block.
pub data LongPattern { row: Size, draft: Draft }

fn LongPattern.end(self) -> Int { @row + @draft.rows }

pub spec fn LongPattern.is_in(self, windows: [TickWindow]) -> Bool {
  @row < windows.size and @draft.is_sound(windows[@row..])
}

// Whether the patterns are in order, and don't overlap.
pub spec fn are_in_order(patterns: [LongPattern]) -> Bool {
  every at in 1..patterns.size {
    patterns[at - 1].row + patterns[at - 1].draft.rows <= patterns[at].row
  }
}

type Surveyor { drafter: Drafter, budget: Size }

pub fn survey(windows: [TickWindow]) -> List<LongPattern> {
  proved require windows.size <= block_size
  claim are_in_order(result) and every pattern in result { pattern.is_in(windows) }
  claim never panics
  claim terminates

  var surveyor = Surveyor { drafter: Drafter.new(), budget: effort.survey_budget(windows.size) }

  // Probes get further apart while they fail, so other traffic only pays for a few.
  first_stride = 1 + windows.size / 64
  var patterns = List<LongPattern>(), from = 0, probe = 0, stride = first_stride
  while probe < windows.size and surveyor.budget > 0 {
    invariant 0 <= from <= probe <= 4 * block_size and 1 <= stride <= first_stride + 2 * probe
    invariant from == (patterns.last()?.end() else 0)
    invariant are_in_order(patterns) and every pattern in patterns { pattern.is_in(windows) }
    decreases windows.size - probe

    if surveyor.look(windows, from, probe) is some(pattern) {
      (from, probe, stride) = (pattern.end(), max(pattern.end(), probe + 1), first_stride)
      patterns.push(pattern)
    } else {
      probe += stride
      stride += 1 + stride / 4
    }
  }

  patterns
}

// Returns a long pattern that's at or near the row `probe`, and doesn't start before `from`.
fn Surveyor.look(edit self, windows: [TickWindow], from: Size, probe: Size) -> LongPattern? {
  proved require from <= probe < windows.size <= block_size
  claim if result is some(pattern) { from <= pattern.row and pattern.is_in(windows) }
  claim never panics

  var pattern = @follow(windows, probe, 1)
  if not pattern.lasts(windows) and @guess(windows, probe) is some((anchor, guess)) {
    // The guess may be a multiple of the true period.
    for period in 1..guess + 1 {
      invariant from <= pattern.row and pattern.is_in(windows)

      if guess % period != 0 or (period == 1 and anchor == probe) { continue }
      other = @follow(windows, anchor, period)
      if other.lasts(windows) and other.score() > pattern.score() {
        pattern = other
        if pattern.end() == windows.size or pattern.draft.rows >= block_size / 4 { break }
      }
    }
  }

  if not pattern.lasts(windows) { return none }
  if pattern.row > from { pattern = @extend_back(windows, from, pattern) }
  if is_long(pattern.draft, windows.size) { pattern } else { none }
}

fn Surveyor.follow(edit self, windows: [TickWindow], row: Size, period: Period) -> LongPattern {
  proved require row < windows.size <= block_size
  claim result.row == row and result.is_in(windows)
  claim never panics

  draft = @drafter.follow(windows[row..], period)
  @spend(follow_effort * draft.rows)
  LongPattern { row, draft }
}

// Returns the pattern from as far back as it goes, unless that spoils it.
fn Surveyor.extend_back(
  edit self,
  windows: [TickWindow],
  from: Size,
  take pattern: LongPattern,
) -> LongPattern {
  proved require from <= pattern.row and pattern.is_in(windows) and windows.size <= block_size
  claim from <= result.row and result.is_in(windows)
  claim never panics

  period = pattern.draft.period
  end = pattern.row + min(pattern.draft.rows, sample_pairs + period)
  back = @drafter.follow(windows[from..end].reversed(), period)
  row = end - back.rows
  whole = LongPattern { row, draft: @drafter.retrace(windows[row..], back) }
  @spend(follow_effort * (back.rows + whole.draft.rows))

  gets_as_far = whole.end() > pattern.row + pattern.draft.rows / 2
  if gets_as_far and is_long(whole.draft, windows.size) { whole } else { pattern }
}

// Returns the period that best suits the rows at `probe`, and the row near there where it's
// cleanest.
fn Surveyor.guess(edit self, windows: [TickWindow], probe: Size) -> (Size, Period)? {
  proved require probe < windows.size <= block_size
  claim if result is some((anchor, _)) { probe <= anchor < windows.size }
  claim never panics

  rest = windows[probe..]
  pairs = min(sample_pairs, rest.size / 2)
  var best: Period? = none, least = Int.max_value()
  for period in 1..min(max_period, pairs) + 1 {
    agreeing = agreeing_pairs(rest[..pairs], rest[period..period + pairs])
    @spend(agreeing + 1)
    if agreeing < pairs { continue }

    // In random traffic, some period is always a little smoother than a steady rate.
    rough = roughness(rest[..period + pairs], period)
    @spend(pairs)
    if (if best == 1 { rough + rough / 2 } else { rough }) < least {
      (best, least) = (period, rough)
    }
  }

  period = try best
  var anchor = probe
  for first in 0..min(anchor_rows, rest.size - period - pairs + 1) by max_period {
    rough = roughness(rest[first..first + period + pairs], period)
    if rough + rough / 4 < least { (anchor, least) = (probe + first, rough) }
  }

  (anchor, period)
}

fn Surveyor.spend(edit self, comparisons: Size) { @budget = max(@budget - comparisons, 0) }

// Adds up how much each gap between rows differs from the one that's a period before it. A minute
// or a link may have cut one end of a window, so it goes by whichever end differs less.
fn roughness(windows: [TickWindow], period: Period) -> Int {
  proved require windows.size <= period + sample_pairs
  claim 0 <= result <= sample_pairs * (1 << 50)

  var total = 0
  for row in period + 1..windows.size {
    (a, b, c, d) =
      (windows[row - period - 1], windows[row - period], windows[row - 1], windows[row])
    opens = (d.earliest - c.earliest) - (b.earliest - a.earliest)
    closes = (d.latest - c.latest) - (b.latest - a.latest)

    // A change of 35 years is as rough as any.
    total += min(min(opens.abs(), closes.abs()), 1 << 50)
  }

  total
}

// Whether the pattern is long, or may turn out to be once it's been extended back.
fn LongPattern.lasts(self, windows: [TickWindow]) -> Bool {
  is_long(@draft, min(windows.size, 2 * (windows.size - @row)))
}

fn is_long(draft: Draft, block_rows: Int) -> Bool {
  draft.rows >= min(long_rows + long_cycles * draft.period, block_rows / 2)
    and draft.rows > 2 * draft.period
    and draft.skips.size <= 4 + draft.rows / rare_skip_rows
}

fn LongPattern.score(self) -> Int {
  proved require @draft.rows <= block_size

  Ranking.long_patterns.score(@draft.rows, @draft.period, @draft.skips.size)
}
