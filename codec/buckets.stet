// The periods of a histogram, and how to share rising times among them.

must only panic explicitly

import ./line { Line }
import ./pieces { is_rising, number_before }
import ./units { Micros, TickSize, max_micros }

// `from` and `width` are in microseconds, and the times that are counted are in ticks.
pub data Buckets { from: Micros, width: Int, size: Size, tick: TickSize } where width >= 1

// There are no events past the last Moment, so an edge needn't go further.
pub spec fn Buckets.edge_micros(self, at: Int) -> Int { min(@from + at * @width, max_micros + 1) }

pub spec fn Buckets.exact_edge(self, at: Int) -> Int {
  opaque

  @edge_micros(at).ceil_div(@tick)
}

// The first tick of a bucket, or for `size`, the first tick after them all.
pub fn Buckets.edge(self, at: Size) -> Int {
  claim result == @exact_edge(at)
  claim never panics

  Int(min(i128(@from) + i128(at) * i128(@width), max_micros + 1)).ceil_div(@tick)
}

// Returns the bucket that a time is in.
pub fn Buckets.find(self, time: Int) -> Size {
  proved require @exact_edge(0) <= time < @exact_edge(@size)
  claim result < @size and @exact_edge(result) <= time < @exact_edge(result + 1)
  claim never panics

  (time * @tick - @from) / @width
}

pub proof fn Buckets.edges_rise(self) {
  claim every j in 0..=@size {
    every i in 0..=j { @exact_edge(i) <= @exact_edge(j) }
  }
}

// Times that can be counted, and picked out by their rank, without visiting them all.
pub type Series = line(Line) | sorted([Int])

pub type Sign = Int where it == 1 or it == -1

// Adds the series to each bucket's count, or with a sign of -1 takes it away. This takes a step for
// each bucket that has any of its times, so neither empty buckets nor full ones cost more.
pub fn Buckets.add(self, series: Series, sign: Sign, edit counts: [Int]) {
  proved require series.is_in_order() and counts.size == @size and are_within(counts, 1 << 60)
  claim every at in 0..@size {
    counts[at]
      == old counts[at]
        + sign * (series.number_before(@exact_edge(at + 1)) - series.number_before(@exact_edge(at)))
  }

  claim never panics

  proof @edges_rise()
  var done = series.count_before(@edge(0))
  end = series.count_before(@edge(@size))
  while done < end {
    invariant series.number_before(@exact_edge(0)) <= done <= end
    invariant every at in 0..@size {
      counts[at]
        == old counts[at] + sign * (
          min(series.number_before(@exact_edge(at + 1)), done)
            - min(series.number_before(@exact_edge(at)), done)
        )
    }

    decreases end - done

    bucket = @find(series.time(done))
    next = series.count_before(@edge(bucket + 1))
    counts[bucket] += sign * (next - done)
    done = next
  }
}

pub spec fn are_within(counts: [Int], most: Int) -> Bool {
  every count in counts { -most <= count <= most }
}

// Returns how many of the times are less than `limit`.
pub fn Series.count_before(self, limit: Int) -> Size {
  proved require @is_in_order()
  claim result == @number_before(limit)
  claim never panics

  match self {
    :line(line) => line.count_before(limit)

    // Most blocks are wholly on one side of any limit.
    :sorted(times) if times.is_empty() or limit <= times[0] => 0
    :sorted(times) if limit > times[times.size - 1] => times.size
    :sorted(times) => times.partition_point(time => time < limit)
  }
}

// Returns the time that has `rank` others before it.
fn Series.time(self, rank: Size) -> Int {
  proved require @is_in_order() and rank < @size()
  claim every limit: Int { (result < limit) == (rank < @number_before(limit)) }
  claim never panics

  match self {
    :line(line) => line.time(if line.step < 0 { line.size - 1 - rank } else { rank })
    :sorted(times) => times[rank]
  }
}

pub spec fn Series.size(self) -> Int {
  match self {
    :line(line) => line.size
    :sorted(times) => times.size
  }
}

pub spec fn Series.number_before(self, limit: Int) -> Int {
  claim 0 <= result <= @size()

  match self {
    :line(line) => line.number_before(limit, line.size)
    :sorted(times) => number_before(times, limit)
  }
}

pub spec fn Series.is_in_order(self) -> Bool {
  if self is :sorted(times) { is_rising(times) } else { true }
}
