// Chooses a block's pieces, so that each event's time is inside its window.
//
// A survey takes the long, steady patterns first. Between those, it's greedy. From each row it
// drafts the longest steady run that it can, and sometimes a repeating pattern too. It keeps
// whichever looks cheapest, or else leaves an event loose.

must only panic explicitly

import ./costs { beats_loose, is_cheaper }
import ./drafting { Draft, Drafter }
import ./effort { steady_allowance }
import ./line { Step }
import ./local_patterns { Searcher }
import ./pieces { Piece, block_size, max_period, times_of }
import ./settling
import ./long_patterns
import ./units { TickTime }
import ./windows { TickWindow, are_inside, are_usable }

// The windows are in ticks.
pub fn fit(windows: [TickWindow]) -> List<Piece> {
  proved require windows.size <= block_size and are_usable(windows)
  claim are_inside(times_of(result), windows)
  claim every piece in result { piece.is_writable() }
  claim never panics
  claim terminates

  surveyed = long_patterns.survey(windows)
  var pieces = List<Piece>()
  var loose = List<TickTime>()
  var drafter = Drafter.new()
  var searcher = Searcher.new()
  var row = 0, previous: TickTime = 0, step: Step = 0, drafted = 0, next_long = 0
  while row < windows.size {
    invariant 0 <= row <= windows.size
      and are_inside(times_of(pieces) + loose_times(loose), windows[..row])
    invariant every piece in pieces { piece.is_writable() }
    invariant effort.is_within_allowance(drafted, windows.size, row)
    invariant 0 <= next_long <= surveyed.size
      and row <= (surveyed.get(next_long)?.row else windows.size)
    decreases windows.size - row

    rest = windows[row..]
    end = surveyed.get(next_long)?.row else windows.size
    draft = if row == end {
      next_long += 1
      surveyed[next_long - 1].draft
    } else {
      allowance = steady_allowance(windows.size, row) - drafted
      steady = drafter.draft(rest.first_items(min(end - row, allowance)), 1)
      drafted += steady.rows
      cheaper_pattern(edit searcher, edit drafter, rest[..end - row], row, steady) else steady
    }

    if not beats_loose(draft, rest) {
      spec first = row
      for at, window in rest[..effort.rows_to_leave_loose(draft.rows)] {
        invariant row == first + at
          and are_inside(times_of(pieces) + loose_times(loose), windows[..row])

        previous = settling.cheapest(window, previous)
        loose.push(previous)
        row += 1
      }

      continue
    }

    run = settling.settle(draft, rest, previous, step)
    (previous, step) = (run.time(run.slots - 1), run.step())
    if not loose.is_empty() { pieces.push(:loose(replace(edit loose, []))) }
    prove are_inside(times_of(pieces), windows[..row])
    pieces.push(:run(run))
    row += draft.rows
  }

  if not loose.is_empty() { pieces.push(:loose(loose)) }
  pieces
}

// Looks for a repeating pattern that's cheaper than the steady run from the same row.
fn cheaper_pattern(
  edit searcher: Searcher,
  edit drafter: Drafter,
  windows: [TickWindow],
  row: Size,
  steady: Draft,
) -> Draft? {
  proved require steady.is_sound(windows) and windows.size <= block_size and are_usable(windows)
  claim if result is some(pattern) { pattern.is_sound(windows) }
  claim never panics

  steady_rows = steady.rows / (steady.skips.size + 1)
  if steady_rows >= max_period { return none }
  pattern = try searcher.draft(edit drafter, windows, row, steady_rows)
  if beats_loose(pattern, windows) and is_cheaper(pattern, steady, windows) {
    pattern
  } else {
    none
  }
}

spec fn loose_times(times: [TickTime]) -> [Int] { times.map(time => Int(time)) }
