// What a block of one kind's events is made of, once it's been fitted or read.

import ./line { Line, LineSize, Step, Tick }

// Blocks are fitted and read independently, so they can use every core.
pub const block_size = 1 << 16

// A run has at most this many slots for each of its events, so that it's never much more work to
// read than its events would be.
pub const max_slots_per_row = 4

// The number of lanes in a run.
pub const max_period = 256
pub type Period = Int where 1 <= it <= max_period

// Each piece holds the next few rows. Loose events fit no run, and each has a time of its own.
pub type Piece = loose(List<Tick>) | run(Run)

// A run takes a time from each of its lanes in turn, and the lanes share one step. A steady rate or
// a burst has one lane, and a retry pattern has one for each event in its cycle.
//
// Each of those times is a slot, which holds one event unless an exception says otherwise. The
// exceptions are in the order of their slots.
pub data Run { slots: LineSize, lanes: List<Line>, exceptions: List<Exception> }
  where 1 <= lanes.size <= min(slots, max_period)
    and every at in 0..lanes.size { lanes[at].size == (slots - at).ceil_div(lanes.size) }

// The number of slots that fall to one lane. The last cycle needn't be whole.
pub fn lane_size(slots: LineSize, period: Period, lane: Int) -> LineSize {
  require 0 <= lane < period <= slots

  (slots - lane).ceil_div(period)
}

pub data Exception { slot: Size, change: Change }

// An extra event comes in the row before the slot's own, and a slot may have several. The other two
// leave the slot's time unused.
pub type Change = extra(Tick) | moved(Tick) | missing

pub fn Change.time(self) -> Tick? {
  match self {
    :extra(time) | :moved(time) => time
    :missing => none
  }
}

pub fn Change.vacates_slot(self) -> Bool { self is not :extra(_) }

// The first slot that the next exception may have.
pub fn Exception.next_slot(self) -> Int { @slot + Int(@change.vacates_slot()) }

pub fn Run.step(self) -> Step { @lanes[0].step }

pub fn Run.time(self, slot: Size) -> Int {
  require slot < @slots
  claim -(1 << 61) <= result <= 1 << 61

  @lanes[slot % @lanes.size].time(slot / @lanes.size)
}

// The time that's nearest to hand for the next exception at `slot`, which is written as an offset
// from it. Extra events in a row tend to be closer to each other than to the run.
pub fn Run.exception_base(self, earlier: [Exception], slot: Size) -> Int {
  if earlier.last() is some(Exception { slot: last_slot, change: :extra(time) })
      and last_slot == slot {
    return time
  }

  @time(slot)
}

pub fn Piece.size(self) -> Int {
  match self {
    :loose(times) => times.size
    :run(run) => {
      extra = run.exceptions.count(exception => exception.change is :extra(_))
      run.slots + extra - run.exceptions.count(exception => exception.change is :missing)
    }
  }
}

// Calls `visit` with the time of each event, in the order of their rows.
pub inline fn Piece.each_time(self, visit: fn(Int)) {
  match self {
    :loose(times) => for time in times { visit(time) }
    :run(run) => {
      var next = 0
      for exception in run.exceptions {
        run.each_slot_time(next, exception.slot, visit)
        if exception.change.time() is some(time) { visit(time) }
        next = exception.next_slot()
      }

      run.each_slot_time(next, run.slots, visit)
    }
  }
}

// Gives the same times as `time`, with no division for each one.
inline fn Run.each_slot_time(self, from: Int, until: Int, visit: fn(Int)) {
  var lane = from % @lanes.size, cycle = from / @lanes.size
  for _ in from..until {
    visit(@lanes[lane].time(cycle))
    lane += 1
    if lane == @lanes.size { (lane, cycle) = (0, cycle + 1) }
  }
}
