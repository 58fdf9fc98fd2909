// What a block of one kind's events is made of, once it's been fitted or read.

part proofs/pieces

import ./line { Line, LineSize, Step }
import ./units { TickTime, is_tick_time, max_micros }

// Blocks are fitted and read independently, so they can use every core.
pub const block_size = 1 << 16

// A run has at most this many slots for each of its events, so that it's never much more work to
// read than its events would be.
pub const max_slots_per_row = 4

// The number of lanes in a run.
pub const max_period = 256
pub type Period = Int where 1 <= it <= max_period

// Each piece holds the next few rows. Loose events fit no run, and each has a time of its own.
pub type Piece = loose(List<TickTime>) | run(Run)

// A run takes a time from each of its lanes in turn, and the lanes share one step. A steady rate or
// a burst has one lane, and a retry pattern has one for each event in its cycle.
//
// Each of those times is a slot, which holds one event unless an exception says otherwise. The
// exceptions are in the order of their slots.
pub data Run { slots: LineSize, lanes: List<Line>, exceptions: List<Exception> }
  where 1 <= lanes.size <= min(slots, max_period)
    and every at in 0..lanes.size { lanes[at].size == (slots - at).ceil_div(lanes.size) }

// The number of slots that fall to one lane. The last cycle needn't be whole.
pub fn lane_size(slots: LineSize, period: Period, lane: Int) -> LineSize {
  require 0 <= lane < period <= slots

  (slots - lane).ceil_div(period)
}

pub data Exception { slot: Size, change: Change }

// An extra event comes in the row before the slot's own, and a slot may have several. The other two
// leave the slot's time unused.
pub type Change = extra(TickTime) | moved(TickTime) | missing

pub fn Change.time(self) -> TickTime? {
  match self {
    :extra(time) | :moved(time) => time
    :missing => none
  }
}

pub fn Change.vacates_slot(self) -> Bool { self is not :extra(_) }

// The first slot that the next exception may have.
pub fn Exception.next_slot(self) -> Int { @slot + Int(@change.vacates_slot()) }

pub fn Run.step(self) -> Step { @lanes[0].step }

pub fn Run.time(self, slot: Size) -> Int {
  require slot < @slots
  claim result == @slot_time(slot)
  claim -(1 << 61) <= result <= 1 << 61

  @lanes[slot % @lanes.size].time(slot / @lanes.size)
}

// The time that's nearest to hand for the next exception at `slot`, which is written as an offset
// from it. Extra events in a row tend to be closer to each other than to the run.
pub fn Run.exception_base(self, earlier: [Exception], slot: Size) -> Int {
  require slot < @slots
  claim never panics

  if earlier.last() is some(Exception { slot: last_slot, change: :extra(time) })
      and last_slot == slot {
    return time
  }

  @time(slot)
}

pub fn Piece.size(self) -> Int {
  claim if @is_ordered() { result == @times().size }

  match self {
    :loose(times) => times.size
    :run(run) => {
      proof if @is_ordered() { rows_through(run, run.exceptions.size) }
      extra = run.exceptions.count(exception => exception.change is :extra(_))
      run.slots + extra - run.exceptions.count(exception => exception.change is :missing)
    }
  }
}

pub fn Piece.can_be_written(self) -> Bool {
  claim result == @is_writable()
  claim never panics

  match self {
    :loose(times) => not times.is_empty()
    :run(run) => {
      exceptions = run.exceptions
      exceptions.all(exception => exception.slot < run.slots)
        and exceptions.size.all_below(at => {
          at == 0 or exceptions[at - 1].next_slot() <= exceptions[at].slot
        })
        and max(run.slots, exceptions.size).ceil_div(max_slots_per_row) <= @size()
        and TickTime.of(run.time(run.slots - 1)) is not none
        and run.lanes.all(lane => lane.step == run.step())
    }
  }
}

// Adds a piece to the end of a list. Loose events that follow others share their piece.
pub fn push_piece(edit pieces: List<Piece>, take piece: Piece) {
  claim times_of(pieces) == times_of(old pieces) + (old piece).times()

  if piece is :loose(more) and edit pieces.last() is some(:loose(times)) {
    times.extend(more)
  } else {
    pieces.push(piece)
  }
}

// Fills `out` with the time of each event, in the order of their rows. A tick is `tick`
// microseconds.
pub fn Piece.decode(self, tick: Int, edit out: [Moment]) {
  proved require @is_ordered() and out.size == @times().size and are_moments(@times(), tick)
  claim never panics
  claim are_decoded(out, @times(), tick)

  match self {
    :loose(times) => for row, time in times { out[row] = to_moment(time, tick) }
    :run(run) => {
      var next = 0, row = 0
      for at, exception in run.exceptions {
        invariant next == run.slot_after(at) and row == run.times_through(at).size
        invariant row <= out.size and are_decoded(out[..row], run.times()[..row], tick)

        proof times_start_with(run, at + 1, run.exceptions.size)
        end = row + exception.slot - next
        prove run.times()[row..end] == run.slot_times(next, exception.slot)
        run.decode_slots(next, tick, edit out[row..end])
        row = end
        if exception.change.time() is some(time) {
          prove run.times()[row] == time
          out[row] = to_moment(time, tick)
          row += 1
        }

        next = exception.next_slot()
      }

      prove run.times()[row..] == run.slot_times(next, run.slots)
      run.decode_slots(next, tick, edit out[row..])
    }
  }
}

// Gives the same times as `time`, with no division for each one.
inline fn Run.decode_slots(self, from: Int, tick: Int, edit out: [Moment]) {
  spec times = @slot_times(from, from + old out.size)
  proved require 0 <= from <= @slots - out.size and are_moments(times, tick)
  claim never panics
  claim are_decoded(out, times, tick)

  var lane = from % @lanes.size, cycle = from / @lanes.size
  for row in 0..out.size {
    invariant lane == (from + row) % @lanes.size and cycle == (from + row) / @lanes.size

    prove @lanes[lane].time(cycle) == times[row]
    out[row] = to_moment(@lanes[lane].time(cycle), tick)
    lane += 1
    if lane == @lanes.size { (lane, cycle) = (0, cycle + 1) }
  }
}

inline fn to_moment(time: Int, tick: Int) -> Moment {
  Moment.checked_from_micros(time * tick) else panic("open checked every time")
}

pub spec fn are_moments(ticks: [Int], tick: Int) -> Bool {
  every time in ticks { -max_micros <= time * tick <= max_micros }
}

pub spec fn are_decoded(moments: [Moment], ticks: [Int], tick: Int) -> Bool {
  moments.size == ticks.size
    and every row in 0..ticks.size { moments[row].micros() == ticks[row] * tick }
}

// The rest of this file says which times a piece stands for. The decoder and the tally are each
// proved against it.

pub spec fn times_of(pieces: [Piece]) -> [Int] { pieces.flat_map(piece => piece.times()) }

pub spec fn Piece.times(self) -> [Int] {
  match self {
    :loose(times) => times.map(time => Int(time))
    :run(run) => run.times()
  }
}

pub spec fn Run.times(self) -> [Int] {
  @times_through(@exceptions.size) + @slot_times(@slot_after(@exceptions.size), @slots)
}

// The times of the rows up to the end of the first `count` exceptions.
pub spec fn Run.times_through(self, count: Int) -> [Int] {
  decreases count

  if not (1 <= count <= @exceptions.size) { return [] }
  last = @exceptions[count - 1]
  @times_through(count - 1) + @slot_times(@slot_after(count - 1), last.slot) + last.change.times()
}

// The first slot that's left after the first `count` exceptions.
pub spec fn Run.slot_after(self, count: Int) -> Int {
  if not (1 <= count <= @exceptions.size) { return 0 }
  last = @exceptions[count - 1]
  if last.change is :extra(_) { last.slot } else { last.slot + 1 }
}

pub spec fn Change.times(self) -> [Int] {
  match self {
    :extra(time) | :moved(time) => [Int(time)]
    :missing => []
  }
}

pub spec fn Run.slot_times(self, from: Int, until: Int) -> [Int] {
  decreases until - from
  claim result.size == max(until - from, 0)
  claim every at in 0..result.size { result[at] == @slot_time(from + at) }

  if until <= from { [] } else { @slot_times(from, until - 1) + [@slot_time(until - 1)] }
}

pub spec fn Run.slot_time(self, slot: Int) -> Int {
  opaque

  @lanes[slot.floor_mod(@lanes.size)].exact_time(slot.floor_div(@lanes.size))
}

// Whether each exception is inside its run, and comes after any slot that was vacated before it.
pub spec fn Piece.is_ordered(self) -> Bool {
  if self is :run(run) { are_ordered(run.exceptions, run.slots) } else { true }
}

pub spec fn are_ordered(exceptions: [Exception], slots: Int) -> Bool {
  every exception in exceptions { exception.slot < slots }
    and every at in 1..exceptions.size { exceptions[at - 1].next_slot() <= exceptions[at].slot }
}

// Whether the format can hold the piece.
pub spec fn Piece.is_writable(self) -> Bool {
  match self {
    :loose(times) => times.size >= 1
    :run(run) => run.is_writable()
  }
}

pub spec fn Run.is_writable(self) -> Bool {
  are_ordered(@exceptions, @slots)
    and max(@slots, @exceptions.size) <= @times().size * max_slots_per_row
    and is_tick_time(@slot_time(@slots - 1))
    and every lane in @lanes { lane.step == @lanes[0].step }
}

pub spec fn Run.without_exceptions(self) -> Run { Run { ..self, exceptions: [] } }

pub spec fn number_before(times: [Int], limit: Int) -> Int { times.count(time => time < limit) }

pub spec fn is_rising(times: [Int]) -> Bool {
  every j in 0..times.size {
    every i in 0..j { times[i] <= times[j] }
  }
}

pub spec fn lanes_before(lanes: [Line], limit: Int) -> Int {
  lanes.sum(line => line.number_before(limit, line.size))
}

// The times that the first `count` exceptions store.
pub spec fn Run.single_times(self, count: Int) -> [Int] {
  decreases count

  if not (1 <= count <= @exceptions.size) { return [] }
  @single_times(count - 1) + @exceptions[count - 1].change.times()
}

// The times of the slots that the first `count` exceptions vacate.
pub spec fn Run.vacated_times(self, count: Int) -> [Int] {
  decreases count

  if not (1 <= count <= @exceptions.size) { return [] }
  last = @exceptions[count - 1]
  @vacated_times(count - 1) + if last.change is :extra(_) { [] } else { [@slot_time(last.slot)] }
}
