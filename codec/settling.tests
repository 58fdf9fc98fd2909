import ./drafting { Skip }
import ./helpers { exact_windows }

test "a lane whose first slot is empty starts from its later events" {
  windows = exact_windows([0, 7, 100, 103, 107, 200, 203])
  draft = Draft {
    period: 3,
    rows: 7,
    slots: 8,
    steps: Steps { least: 100.0, most: 100.0 },
    skips: [Skip { at: 1, slot: 1, rows: 0, slots: 1 }],
  }

  run = settle(draft, windows, 0, 0)
  expect run.lanes.map(lane => Int(lane.first)) == [0, 3, 7]
  expect run.exceptions == [Exception { slot: 1, change: :missing }]
}

test "a window that the draft was wrong about becomes an exception" {
  windows = exact_windows([0, 10, 21, 30])
  draft = Draft {
    period: 1,
    rows: 4,
    slots: 4,
    steps: Steps { least: 10.0, most: 10.0 },
    skips: [],
  }

  expect settle(draft, windows, 0, 0) == Run {
    slots: 4,
    lanes: [Line { first: 0, phase: 0, step: 10 * one_tick, size: 4 }],
    exceptions: [Exception { slot: 2, change: :moved(21) }],
  }
}

test "even a draft with absurd steps gives a run that has every time" {
  windows = exact_windows([0, 10, 20, 30])
  step = each(1e300, -1e300, F64.infinity(), 0.0 / 0.0)
  draft = Draft {
    period: 1,
    rows: 4,
    slots: 4,
    steps: Steps { least: step, most: step },
    skips: [],
  }

  piece = pieces.Piece.run(settle(draft, windows, 0, 0))
  var times = List.filled(piece.size(), Moment.epoch())
  piece.decode(1, edit times)
  expect times.map(time => time.micros()) == [0, 10, 20, 30]
}
