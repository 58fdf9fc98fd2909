// Evenly spaced times, and how to count them with one division.

must only panic explicitly

import ./units { TickTime }

// Steps and phases are in fractions of a tick, since few rates divide a second evenly.
pub const fraction_bits = 20
pub const one_tick = 1 << fraction_bits

// How far a line may go from its start, in those fractions.
pub const max_travel = 1 << 61

pub type Phase = Int where 0 <= it < one_tick
pub type Step = Int where -max_travel <= it <= max_travel
pub type LineSize = Int where 1 <= it <= 1 << 20

// A line whose step is 0 is a burst. One whose step is negative comes from rows that are listed
// newest first.
pub data Line { first: TickTime, phase: Phase, step: Step, size: LineSize }
  where is_within_reach(step, size)

pub fn is_within_reach(step: Step, size: LineSize) -> Bool {
  -max_travel <= i128(step) * i128(size - 1) <= max_travel
}

pub spec fn Line.exact_time(self, at: Int) -> Int {
  opaque

  @first + (@phase + at * @step).floor_div(one_tick)
}

pub fn Line.time(self, at: Int) -> Int {
  require 0 <= at < @size
  claim result == @exact_time(at)
  claim -(1 << 42) <= result - @first <= 1 << 42

  @first + ((@phase + at * @step) >> fraction_bits)
}

pub fn Line.earliest(self) -> Int {
  claim every at in 0..@size { result <= @time(at) }

  @time(if @step < 0 { @size - 1 } else { 0 })
}

pub fn Line.latest(self) -> Int {
  claim every at in 0..@size { @time(at) <= result }

  @time(if @step < 0 { 0 } else { @size - 1 })
}

// Returns how many of the line's times are less than `limit`.
pub fn Line.count_before(self, limit: Int) -> Int {
  // Those are exactly its first `result` times, or its last ones if it runs backward.
  claim 0 <= result <= @size
  claim result == @number_before(limit, @size) by { sorted_count(self, limit, result, @size) }
  claim every at in 0..@size {
    (@time(at) < limit) == if @step < 0 { at >= @size - result } else { at < result }
  }

  if limit <= @earliest() { return 0 }
  if limit > @latest() { return @size }

  distance = (limit - @first) * one_tick - @phase
  if @step > 0 { distance.ceil_div(@step) } else { @size - 1 - distance.floor_div(@step) }
}

// How many of the line's first `count` times are less than `limit`.
pub spec fn Line.number_before(self, limit: Int, count: Int) -> Int {
  decreases count
  claim 0 <= result <= max(count, 0)

  if count <= 0 { return 0 }
  @number_before(limit, count - 1) + Int(@exact_time(count - 1) < limit)
}

proof fn sorted_count(line: Line, limit: Int, total: Int, count: Int) {
  require 0 <= total <= line.size, 0 <= count <= line.size
  require every at in 0..line.size {
    (line.exact_time(at) < limit)
      == if line.step < 0 { at >= line.size - total } else { at < total }
  }

  decreases count
  claim line.number_before(limit, count)
    == if line.step < 0 { max(count - (line.size - total), 0) } else { min(count, total) }

  if count > 0 { sorted_count(line, limit, total, count - 1) }
}

// A line is counted whole, or not at all, if the limit is outside it.
pub proof fn Line.count_outside(self, limit: Int) {
  claim if limit <= @earliest() { @number_before(limit, @size) == 0 }
  claim if limit > @latest() { @number_before(limit, @size) == @size }
}
