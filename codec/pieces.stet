// What a block of one kind's events is made of, once it's been fitted or read.

import ./line { Line, Tick }

// Blocks are fitted and read independently, so they can use every core.
pub const block_size = 1 << 16

// Each piece holds the next few rows. Loose events fit no run, and each has a time of its own.
pub type Piece = loose(List<Tick>) | run(Line)

pub fn Piece.size(self) -> Int {
  match self {
    :loose(times) => times.size
    :run(run) => run.size
  }
}

// Calls `visit` with the time of each event, in the order of their rows.
pub inline fn Piece.each_time(self, visit: fn(Int)) {
  match self {
    :loose(times) => for time in times { visit(time) }
    :run(run) => for at in 0..run.size { visit(run.time(at)) }
  }
}
