// Chooses a block's pieces, so that each event's time is inside its window.
//
// The long, steady patterns are taken first, and the rows between them are fitted greedily. A
// Chooser proposes a draft from the next row, and a Cover makes it a run or leaves events loose.
// costs.stet says which draft is cheaper, and effort.stet how hard to look for one.

must only panic explicitly

import ./costs { beats_loose, is_cheaper }
import ./drafting { Draft, Drafter }
import ./effort { is_within_allowance }
import ./line { Step }
import ./local_patterns { Searcher }
import ./long_patterns
import ./pieces { Piece, block_size, max_period, times_of }
import ./settling
import ./units { TickTime }
import ./windows { TickWindow, are_inside, are_usable }

// `drafted` is the number of rows that its steady drafts have covered, whether or not they were
// used.
type Chooser { drafter: Drafter, searcher: Searcher, drafted: Int = 0 }

// The pieces for a block's first `rows` rows. The last of those may be `loose` events that have no
// piece yet. The next piece is written against the time `previous`, and the last run's `step`.
type Cover {
  rows: Size = 0,
  pieces: List<Piece> = [],
  loose: List<TickTime> = [],
  previous: TickTime = 0,
  step: Step = 0,
}

pub fn fit(windows: [TickWindow]) -> List<Piece> {
  proved require windows.size <= block_size and are_usable(windows)
  claim are_inside(times_of(result), windows)
  claim every piece in result { piece.is_writable() }
  claim never panics
  claim terminates

  patterns = long_patterns.survey(windows)
  var cover = Cover {}, chooser = Chooser { drafter: Drafter.new(), searcher: Searcher.new() }
  for pattern in patterns {
    fit_greedily(edit cover, edit chooser, windows, pattern.row)
    cover.add(windows, pattern.draft)
  }

  fit_greedily(edit cover, edit chooser, windows, windows.size)
  cover.end_loose()
  cover.pieces
}

// Covers the rows up to `end`.
fn fit_greedily(edit cover: Cover, edit chooser: Chooser, windows: [TickWindow], end: Size) {
  proved require cover.fits(windows) and cover.rows <= end <= windows.size
  proved require is_within_allowance(chooser.drafted, windows.size, cover.rows)
  claim cover.fits(windows) and cover.rows == end
  claim is_within_allowance(chooser.drafted, windows.size, cover.rows)
  claim never panics

  while cover.rows < end {
    decreases end - cover.rows

    cover.add(windows, chooser.choose(windows, cover.rows, end))
  }
}

// Returns a draft that starts at `row` and stops by `end`. It's the longest steady run, unless a
// repeating pattern looks cheaper.
fn Chooser.choose(edit self, windows: [TickWindow], row: Size, end: Size) -> Draft {
  proved require row < end <= windows.size <= block_size and are_usable(windows)
  proved require is_within_allowance(@drafted, windows.size, row)
  claim result.is_sound(windows[row..]) and row + result.rows <= end
  claim is_within_allowance(@drafted, windows.size, row + 1)
  claim never panics

  ahead = windows[row..end]
  allowance = effort.steady_allowance(windows.size, row) - @drafted
  steady = @drafter.draft(ahead.first_items(allowance), 1)
  @drafted += steady.rows
  @cheaper_pattern(ahead, row, steady) else steady
}

// Looks for a repeating pattern that's cheaper than the steady run from the same row.
fn Chooser.cheaper_pattern(edit self, windows: [TickWindow], row: Size, steady: Draft) -> Draft? {
  proved require steady.is_sound(windows) and windows.size <= block_size and are_usable(windows)
  claim if result is some(pattern) { pattern.is_sound(windows) }
  claim never panics

  steady_rows = steady.rows / (steady.skips.size + 1)
  if steady_rows >= max_period { return none }
  pattern = try @searcher.draft(edit @drafter, windows, row, steady_rows)
  if beats_loose(pattern, windows) and is_cheaper(pattern, steady, windows) {
    pattern
  } else {
    none
  }
}

// Makes a run of a draft that starts at the next row. If that isn't worth having, it leaves the
// first of the draft's events loose.
inline fn Cover.add(edit self, windows: [TickWindow], draft: Draft) {
  proved require @fits(windows) and draft.is_sound(windows[@rows..])
  claim @fits(windows) and old @rows < @rows <= old @rows + draft.rows
  claim never panics

  rest = windows[@rows..]
  if not beats_loose(draft, rest) {
    @add_loose(windows, effort.rows_to_leave_loose(draft.rows))
    return
  }

  run = settling.settle(draft, rest, @previous, @step)
  (@previous, @step) = (run.time(run.slots - 1), run.step())
  @end_loose()
  @pieces.push(:run(run))
  @rows += draft.rows
}

fn Cover.add_loose(edit self, windows: [TickWindow], count: Size) {
  proved require @fits(windows) and @rows + count <= windows.size
  claim @fits(windows) and @rows == old @rows + count

  for window in windows[@rows..@rows + count] {
    @previous = settling.cheapest(window, @previous)
    @loose.push(@previous)
    @rows += 1
  }
}

// Gives any loose events their piece.
fn Cover.end_loose(edit self) {
  if not @loose.is_empty() { @pieces.push(:loose(replace(edit @loose, []))) }
}

// Whether the windows are a block's, and each row so far has a time in its own.
spec fn Cover.fits(self, windows: [TickWindow]) -> Bool {
  @rows <= windows.size <= block_size
    and are_usable(windows)
    and are_inside(times_of(@pieces) + @loose.map(time => Int(time)), windows[..@rows])
    and every piece in @pieces { piece.is_writable() }
}
