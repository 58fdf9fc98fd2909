// Counts a block's events by time, from its pieces.

import ./pieces { Piece }

pub type Tally {
  // The times that are stored one by one, sorted.
  singles: List<Int>,
}

pub fn Tally.of(pieces: [Piece]) -> Tally {
  var singles = List<Int>()
  for piece in pieces {
    match piece {
      :loose(times) => for time in times { singles.push(time) }
    }
  }

  singles.sort()
  Tally { singles }
}

// Returns the number of events whose times are less than `limit`.
pub fn Tally.count_before(self, limit: Int) -> Int { sorted_count_before(@singles, limit) }

fn sorted_count_before(times: [Int], limit: Int) -> Int {
  // Most blocks are wholly on one side of any limit.
  if times.is_empty() or limit <= times[0] { return 0 }
  if limit > times[times.size - 1] { return times.size }
  times.partition_point(time => time < limit)
}
