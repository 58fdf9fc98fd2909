// Counts a block's events by time, from its pieces.

must only panic explicitly

part proofs/tally

import ./buckets { Buckets, Series, are_within }
import ./line { Line }
import ./pieces { Piece, block_size, is_rising, lanes_before, max_period, number_before, times_of }

pub type Tally {
  // The times that are stored one by one, sorted.
  singles: List<Int>,
  // The times of the slots that don't hold their own event, sorted.
  vacated: List<Int>,
  // The runs' lanes, sorted by their earliest times.
  entries: List<Entry>,
}
  claim is_rising(@singles) and is_rising(@vacated)
  claim is_index(@entries)

// `total` and `reach` are the number of times and the latest time in this line and all before it.
type Entry { line: Line, earliest: Int, total: Int, reach: Int }

const max_lines = block_size * max_period

pub fn Tally.of(pieces: [Piece]) -> Tally {
  proved require pieces.size <= block_size and every piece in pieces { piece.is_ordered() }
  claim never panics
  claim every limit: Int {
    result.number_before(limit) == number_before(times_of(pieces), limit)
  }

  var singles = List<Int>(), vacated = List<Int>(), lines = List<Line>()
  for done, piece in pieces {
    invariant lines.size <= done * max_period
    invariant every limit: Int {
      net_before(lines, vacated, singles, limit) == number_before(times_of(pieces[..done]), limit)
    }

    add_piece(piece, edit lines, edit vacated, edit singles)
  }

  singles.sort()
  vacated.sort()
  lines.sort_by(line => line.earliest())
  Tally { singles, vacated, entries: index(lines) }
}

fn add_piece(
  piece: Piece,
  edit lines: List<Line>,
  edit vacated: List<Int>,
  edit singles: List<Int>,
) {
  proved require piece.is_ordered()
  claim never panics
  claim lines.size <= old lines.size + max_period
  claim every limit: Int {
    net_before(lines, vacated, singles, limit)
      == net_before(old lines, old vacated, old singles, limit)
        + number_before(piece.times(), limit)
  } by {
    if piece is :run(run) { run.count_by_lanes(limit) }
  }

  match piece {
    :loose(times) => for at, time in times {
      invariant singles == old singles + piece.times()[..at]

      singles.push(time)
    }
    :run(run) => {
      lines.extend(run.lanes)
      for at, exception in run.exceptions {
        invariant singles == old singles + run.single_times(at)
        invariant vacated == old vacated + run.vacated_times(at)

        if exception.change.time() is some(time) { singles.push(time) }
        if exception.change.vacates_slot() { vacated.push(run.time(exception.slot)) }
      }
    }
  }
}

fn index(lines: [Line]) -> List<Entry> {
  proved require lines.size <= max_lines
  proved require every j in 0..lines.size {
    every i in 0..j { lines[i].earliest() <= lines[j].earliest() }
  }

  claim never panics
  claim is_index(result) and lines_of(result) == lines

  var entries = List<Entry>(), total = 0, reach = Int.min_value()
  entries.reserve(lines.size)
  for at, line in lines {
    invariant entries.size == at and every i in 0..at { entries[i].line == lines[i] }
    invariant total == (entries.last()?.total else 0)
    invariant every i in 0..at { lines[i].latest() <= reach }

    total += line.size
    reach = max(reach, line.latest())
    entries.push(Entry { line, earliest: line.earliest(), total, reach })
  }

  entries
}

// Returns the number of events whose times are less than `limit`.
pub fn Tally.count_before(self, limit: Int) -> Int {
  claim never panics
  claim result == @number_before(limit)

  lines_count_before(@entries, limit)
    - Series.sorted(@vacated).count_before(limit)
    + Series.sorted(@singles).count_before(limit)
}

// Only the lines that might span the limit are looked at. The totals cover the rest.
fn lines_count_before(entries: [Entry], limit: Int) -> Int {
  proved require is_index(entries)
  claim never panics
  claim 0 <= result <= max_lines << 20
  claim result == entries_before(entries, limit)

  last = entries.last() else return 0
  if limit <= entries[0].earliest {
    proof none_before(entries, 0, limit)
    return 0
  }

  if limit > last.reach {
    proof all_before(entries, entries.size - 1, entries.size - 1, limit)
    return last.total
  }

  end = entries.partition_point(entry => entry.earliest < limit)
  proof none_before(entries, end, limit)
  var count = 0
  for at, entry in reverse entries[..end] {
    invariant count == entries_before(entries[at..], limit)

    if entry.reach < limit {
      proof all_before(entries, at, at, limit)
      return count + entry.total
    }

    count += entry.line.count_before(limit)
  }

  count
}

// Adds the events in each bucket to its count. Calling `count_before` for each edge would look at a
// line again for every edge that it spans.
pub fn Tally.add_to(self, buckets: Buckets, edit counts: [Int]) {
  proved require counts.size == buckets.size and are_within(counts, 1 << 56)
  claim every at in 0..buckets.size {
    counts[at]
      == old counts[at]
        + @number_before(buckets.exact_edge(at + 1))
        - @number_before(buckets.exact_edge(at))
  }

  claim never panics

  add_lines(@entries, buckets, edit counts)
  buckets.add(:sorted(@vacated), -1, edit counts)
  buckets.add(:sorted(@singles), 1, edit counts)
}

// Only the lines that might span an edge are looked at. The totals cover the rest.
fn add_lines(entries: [Entry], buckets: Buckets, edit counts: [Int]) {
  proved require is_index(entries) and counts.size == buckets.size and are_within(counts, 1 << 56)
  claim are_within(counts, 1 << 57)
  claim every at in 0..buckets.size {
    counts[at] == old counts[at] + entries_in(entries, buckets, at)
  }

  claim never panics

  (from, until) = (buckets.edge(0), buckets.edge(buckets.size))
  var done = entries.partition_point(entry => entry.reach < from)
  proof before_buckets(entries, done, buckets)
  while done < entries.size and entries[done].earliest < until {
    invariant 0 <= done <= entries.size and are_within(counts, (1 << 56) + (done << 20))
    invariant every at in 0..buckets.size {
      counts[at] == old counts[at] + entries_in(entries[..done], buckets, at)
    }

    decreases entries.size - done

    first = entries[done]
    if first.earliest >= from {
      bucket = buckets.find(first.earliest)
      edge = buckets.edge(bucket + 1)
      if first.reach < edge {
        end = done + entries[done..].partition_point(entry => entry.reach < edge)
        proof stretch_in_bucket(entries, done, end, buckets, bucket)
        counts[bucket] += entries[end - 1].total - first.total + first.line.size
        done = end
        continue
      }
    }

    buckets.add(:line(first.line), 1, edit counts)
    done += 1
  }

  proof after_buckets(entries, done, buckets)
}

pub spec fn Tally.number_before(self, limit: Int) -> Int {
  net_before(lines_of(@entries), @vacated, @singles, limit)
}
