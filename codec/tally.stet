// Counts a block's events by time, from its pieces.

import ./line { Line }
import ./pieces { Piece }

pub type Tally {
  // The times that are stored one by one, sorted.
  singles: List<Int>,
  // The times of the slots that don't hold their own event, sorted.
  vacated: List<Int>,
  // The runs' lanes, sorted by their earliest times.
  entries: List<Entry>,
}

// `total` and `reach` are the number of times and the latest time in this line and all before it.
type Entry { line: Line, earliest: Int, total: Int, reach: Int }

pub fn Tally.of(pieces: [Piece]) -> Tally {
  var singles = List<Int>(), vacated = List<Int>(), lines = List<Line>()
  for piece in pieces {
    match piece {
      :loose(times) => for time in times { singles.push(time) }
      :run(run) => {
        lines.extend(run.lanes)
        for exception in run.exceptions {
          if exception.change.time() is some(time) { singles.push(time) }
          if exception.change.vacates_slot() { vacated.push(run.time(exception.slot)) }
        }
      }
    }
  }

  singles.sort()
  vacated.sort()
  lines.sort_by(line => line.earliest())

  var total = 0, reach = Int.min_value()
  entries = lines.map(line => {
    total += line.size
    reach = max(reach, line.latest())
    Entry { line, earliest: line.earliest(), total, reach }
  })

  Tally { singles, vacated, entries }
}

// Returns the number of events whose times are less than `limit`.
pub fn Tally.count_before(self, limit: Int) -> Int {
  @lines_count_before(limit)
    - sorted_count_before(@vacated, limit)
    + sorted_count_before(@singles, limit)
}

// Only the lines that might span the limit are looked at. The totals cover the rest.
fn Tally.lines_count_before(self, limit: Int) -> Int {
  last = @entries.last() else return 0
  if limit <= @entries[0].earliest { return 0 }
  if limit > last.reach { return last.total }

  var count = 0
  for entry in reverse @entries[..@entries.partition_point(entry => entry.earliest < limit)] {
    if entry.reach < limit { return count + entry.total }
    count += entry.line.count_before(limit)
  }

  count
}

fn sorted_count_before(times: [Int], limit: Int) -> Int {
  // Most blocks are wholly on one side of any limit.
  if times.is_empty() or limit <= times[0] { return 0 }
  if limit > times[times.size - 1] { return times.size }
  times.partition_point(time => time < limit)
}
