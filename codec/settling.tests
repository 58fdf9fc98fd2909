test "a window that the draft was wrong about becomes an exception" {
  windows = [0, 10, 21, 30].map(time => Window { earliest: time, latest: time })
  draft = Draft {
    period: 1,
    rows: 4,
    slots: 4,
    steps: Steps { least: 10.0, most: 10.0 },
    skips: [],
  }

  expect settle(draft, windows, 0, 0) == Run {
    slots: 4,
    lanes: [Line { first: 0, phase: 0, step: 10 * one_tick, size: 4 }],
    exceptions: [Exception { slot: 2, change: :moved(21) }],
  }
}

test "even a draft with absurd steps gives a run that has every time" {
  windows = [0, 10, 20, 30].map(time => Window { earliest: time, latest: time })
  step = each(1e300, -1e300, F64.infinity(), 0.0 / 0.0)
  draft = Draft {
    period: 1,
    rows: 4,
    slots: 4,
    steps: Steps { least: step, most: step },
    skips: [],
  }

  piece = pieces.Piece.run(settle(draft, windows, 0, 0))
  var times = List.filled(piece.size(), Moment.epoch())
  piece.decode(1, edit times)
  expect times.map(time => time.micros()) == [0, 10, 20, 30]
}
