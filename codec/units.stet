// The two units that times are held in. Both count from the start of Unix time.
//
// The public calls work in microseconds. A block works in ticks, and has its own length of tick,
// which is a second, a millisecond or a microsecond. A `tick` in the code is always that length.

// The last Moment. Its minute goes on after it, but no event can be moved there.
pub const max_micros = 1 << 59

pub const micros_per_minute = 60_000_000

// A Moment, in microseconds.
pub type Micros = Int where -max_micros <= it <= max_micros

// The length of a tick, in microseconds.
pub type TickSize = Int where 1 <= it <= 1_000_000

// A Moment, in ticks. Its range is that of the shortest tick.
pub type MomentInTicks = Int where -max_micros <= it <= max_micros

// Any time in ticks that a block can store. It needn't be a Moment, since a run may have an empty
// slot that's past either end of time.
pub type TickTime = Int where -max_tick_time <= it <= max_tick_time

const max_tick_time = 1 << 60

pub spec fn is_tick_time(time: Int) -> Bool { -max_tick_time <= time <= max_tick_time }
