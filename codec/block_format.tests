import codec
import ./line { one_tick }

fn lane(first: TickTime, size: LineSize) -> Line {
  Line { first, phase: one_tick / 2, step: 21 * one_tick / 2, size }
}

fn pattern(exceptions: [(Size, Change)]) -> Piece {
  lanes: List<Line> = [lane(100, 3), lane(103, 3), lane(90, 2)]
  :run(Run {
    slots: 8,
    lanes,
    exceptions: exceptions.map(((slot, change)) => Exception { slot, change }),
  })
}

fn every_sort_of_piece() -> List<Piece> {
  [
    :loose([7, -2]),
    pattern([(1, :extra(5)), (1, :extra(6)), (1, :moved(200)), (4, :missing)]),
    pattern([]),
  ]
}

test "every sort of piece reads back" {
  expect read(write(every_sort_of_piece()), 19) == every_sort_of_piece()
}

test "a run's times, worked by hand" {
  var times = List.filled(every_sort_of_piece()[1].size(), Moment.epoch())
  every_sort_of_piece()[1].decode(1, edit times)
  expect times.map(time => time.micros()) == [100, 5, 6, 200, 90, 111, 101, 121, 124]
}

test "pieces that overflow their block are refused" {
  expect read(write(every_sort_of_piece()), each(1, 10, 18)) fails Malformed {}
}

test "an exception that's outside its run or shares a vacated slot is refused" {
  expect read(write([pattern([(8, :missing)])]), 7) fails Malformed {}
  expect read(write([pattern([(3, :missing), (3, :missing)])]), 6) fails Malformed {}
}

test "a run that's nearly all gaps is refused" {
  gaps = List.filled_by(7, slot => (Size(slot), Change.missing))
  expect read(write([pattern(gaps[..6])]), 2) succeeds
  expect read(write([pattern(gaps)]), 1) fails Malformed {}
  expect read(write([pattern(gaps), :loose([1, 2])]), 3) fails Malformed {}
}

// A writer of version 1 may go up to each of these limits, so a reader can never lower one. They're
// written out here, and not taken from the constants that they guard.
fn pieces_at_the_limits() -> List<Piece> {
  widest = Run {
    slots: 513,
    lanes: List.filled_by(256, at => Line {
      first: at * 16,
      phase: 0,
      step: 5000 << 20,
      size: if at == 0 { 3 } else { 2 },
    }),
    exceptions: [],
  }

  steepest = [1 << 61, -(1 << 61)].map(step => Piece.run(Run {
    slots: 2,
    lanes: [Line { first: 0, phase: (1 << 20) - 1, step, size: 2 }],
    exceptions: [],
  }))

  crowded = pattern([(1, :extra(5)), (2, :extra(6)), (2, :extra(7)), (3, :moved(8)), (7, :missing)])
  [Piece.run(widest), crowded, :loose([1 << 60, -(1 << 60)])] + steepest
}

// A full block that has three empty slots for each event.
fn emptiest_run() -> Piece {
  :run(Run {
    slots: 262_144,
    lanes: [Line { first: 0, phase: 0, step: 1, size: 262_144 }],
    exceptions: List.filled_by(196_608, at => Exception { slot: at + 1, change: :missing }),
  })
}

// Version 1 wrote these. Never write them again.
const limits = "84c1c3f102e718255289f6ef0e9466ab7fb78a6adce3ccaec9eafef593d0806c498356e188c0"
  + "a111f5ace3c7dd2d3b05ffffffeb5a2cd71686a8c02ca29dc324cc62"

const emptiest = "8881ffff00622807ffffffffffffffffffffffffffffffffffffffffffffffffffffffffffff"
  + "fffffffffffffffffffffffffffffffffffffffffffffffffd99"

test "a block of version 1 that's at the format's limits can still be read" {
  expect read(codec.from_hex(limits) else panic("it's hex"), 529) == pieces_at_the_limits()
  expect read(codec.from_hex(emptiest) else panic("it's hex"), 65_536) == [emptiest_run()]
}
