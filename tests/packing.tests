import mailtimes { Event, Kind, KindMismatch, Link }
import ./helpers { attempt_and_delay, attempts, dawn, dusk, packed }
import ./inputs { at, at_ms }

type Tolerance = Duration where it >= 0s
type Interval = Duration where it > 0s
type NearMinute = Int where -20 <= it <= 20

fn links_among(size: Size, pairs: [(u8, u8)]) -> List<Link> {
  if size == 0 { return [] }
  pairs.map(((a, b)) => Link { earlier: Int(a) % size, later: Int(b) % size })
}

test "any events keep the promises" (
  events: List<Event>,
  pairs: List<(u8, u8)>,
  tolerance: Tolerance,
) {
  _ = packed(events, links_among(events.size, pairs), tolerance)
}

test "linked events that crowd around a minute's edge keep the promises" (
  rows: List<(Kind, NearMinute)>,
  pairs: List<(u8, u8)>,
  ticks: u8,
) {
  for tick in [1us, 1ms, 1s] {
    events = rows.map(((kind, offset)) => Event { kind, time: at("09:00:00") + tick * offset })
    _ = packed(events, links_among(events.size, pairs), tick * Int(ticks))
  }
}

test "any events can be packed with any interval, and stay in it" (
  events: List<Event>,
  pairs: List<(u8, u8)>,
  tolerance: Tolerance,
  interval: Interval,
) {
  _ = packed(events, links_among(events.size, pairs), tolerance, interval)
}

test "linked events stay in intervals that needn't fit their unit or their minute" (
  rows: List<(Kind, NearMinute)>,
  pairs: List<(u8, u8)>,
  ticks: u8,
  quarters: u8,
) {
  for tick in [4us, 1ms, 1s] {
    events = rows.map(((kind, offset)) => Event { kind, time: at("09:00:00") + tick * offset })
    interval = tick * (1 + Int(quarters) % 64) / 4
    _ = packed(events, links_among(events.size, pairs), tick * Int(ticks), interval)
  }
}

test "with no tolerance, the times come back exactly" (events: List<Event>) {
  expect packed(events, [], 0s).unpack(events.map(event => event.kind))
    == events.map(event => event.time)
}

test "the first and last times that there are can be packed" {
  ends = [dawn, dusk]
  repeats = each(1, 20)
  events = List.filled_by(40, i => Event { kind: :delay, time: ends[i / repeats % 2] })
  _ = packed(events, [Link { earlier: 0, later: 39 }], each(0s, 1s, 1000h))
}

test "an event at the start of time isn't moved to before it" {
  times = [Moment.epoch() - 1us, dawn]
  _ = packed(times.map(time => Event { kind: :delay, time }), [], 2us)
}

test "nothing packs to an empty archive" {
  archive = packed([], [], 1s)
  expect Kind.all.all(kind => archive.size(kind) == 0 and archive.times(kind) == [])
}

test "each kind has its own stream, in the order of its rows" {
  events = [
    Event { kind: :attempt, time: at_ms(900) },
    Event { kind: :acceptance, time: at_ms(950) },
    Event { kind: :attempt, time: at_ms(100) },
  ]

  archive = packed(events, [], 0s)
  expect archive.times(:attempt) == [at_ms(900), at_ms(100)]
  expect archive.times(:acceptance) == [at_ms(950)]
  expect archive.times(:delay) == []
}

test "times come back in the unit that they were logged in" {
  tick = each(1s, 1ms)
  events = List.filled_by(50, i => Event { kind: :attempt, time: at("09:00:00") + tick * (i * i) })
  expect packed(events, [], 2500ms).times(:attempt).all(time => time.round_down(tick) == time)
}

test "a stream may end just before, at or after a block's end" {
  size = each(65_535, 65_536, 65_537)
  expect packed(attempts(List.filled_by(size, i => i * 10)), [], 1s).size(:attempt) == size
}

test "a bad link or tolerance is refused" {
  events = attempts([0, 1])
  good = Link { earlier: 0, later: 1 }
  bad = each(Link { earlier: 2, later: 0 }, Link { earlier: 0, later: 2 })
  expect mailtimes.pack(events, [good, bad], 1s) fails :no_such_row(1)
  expect mailtimes.pack(events, [], -1us) fails :negative_tolerance
}

test "a bad tolerance is reported before a bad interval, and that before a bad link" {
  links = [Link { earlier: 0, later: 5 }]
  expect mailtimes.pack(attempt_and_delay(), links, -1s, interval: 0s) fails :negative_tolerance
  expect mailtimes.pack(attempt_and_delay(), links, 1s, interval: 0s) fails :nonpositive_interval
}

test "kinds that don't match the archive are refused" {
  archive = packed(attempts([0, 1]), [], 1s)
  expect archive.unpack([:attempt, :delay]) fails KindMismatch {
    kind: :attempt,
    given: 1,
    stored: 2,
  }

  expect archive.unpack([:attempt, :attempt, :delay]) fails KindMismatch {
    kind: :delay,
    given: 1,
    stored: 0,
  }
}

test "a failure says what was wrong" {
  expect "{mailtimes.PackError.no_such_row(4)}" == "link 4 names a row that has no event"
  expect "{mailtimes.PackError.nonpositive_interval}" == "the reporting interval isn't above zero"
  expect "{mailtimes.OpenError.too_many_events(9)}"
    == "the archive has more events than max_events, which is 9"
  expect "{KindMismatch { kind: :delay, given: 2, stored: 3 }}"
    == "2 rows are of kind delay, but the archive has 3"
}
