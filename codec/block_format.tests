import ./line { one_tick }

fn lane(first: Tick, size: LineSize) -> Line {
  Line { first, phase: one_tick / 2, step: 21 * one_tick / 2, size }
}

fn pattern(exceptions: [(Size, Change)]) -> Piece {
  lanes: List<Line> = [lane(100, 3), lane(103, 3), lane(90, 2)]
  :run(Run {
    slots: 8,
    lanes,
    exceptions: exceptions.map(((slot, change)) => Exception { slot, change }),
  })
}

fn every_sort_of_piece() -> List<Piece> {
  [
    :loose([7, -2]),
    pattern([(1, :extra(5)), (1, :extra(6)), (1, :moved(200)), (4, :missing)]),
    pattern([]),
  ]
}

test "every sort of piece reads back" {
  expect read(write(every_sort_of_piece()), 19) == every_sort_of_piece()
}

test "a run's times, worked by hand" {
  var times = List<Int>()
  every_sort_of_piece()[1].each_time(time => times.push(time))
  expect times == [100, 5, 6, 200, 90, 111, 101, 121, 124]
}

test "pieces that overflow their block are refused" {
  expect read(write(every_sort_of_piece()), each(1, 10, 18)) fails Malformed {}
}

test "an exception that's outside its run or shares a vacated slot is refused" {
  expect read(write([pattern([(8, :missing)])]), 7) fails Malformed {}
  expect read(write([pattern([(3, :missing), (3, :missing)])]), 6) fails Malformed {}
}

test "a run that's nearly all gaps is refused" {
  gaps = List.filled_by(7, slot => (Size(slot), Change.missing))
  expect read(write([pattern(gaps[..6])]), 2) succeeds
  expect read(write([pattern(gaps)]), 1) fails Malformed {}
  expect read(write([pattern(gaps), :loose([1, 2])]), 3) fails Malformed {}
}
