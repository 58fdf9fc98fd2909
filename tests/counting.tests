import mailtimes { Event, Kind }
import ../bench/traffic { Traffic }
import ./helpers { attempts, dawn, dusk, packed }
import ./inputs { at, at_ms }

type Width = Duration where it > 0s

test "a period has its start and not its end" {
  archive = packed(attempts([30, 10, 20, 20]), [], 0s)
  expect archive.count(:attempt, at_ms(10), at_ms(30)) == 3
  expect archive.count(:attempt, at_ms(10) + 1us, at_ms(30) + 1us) == 3
  expect archive.count(:attempt, at_ms(20), at_ms(20)) == 0
  expect archive.count(:attempt, at_ms(30), at_ms(10)) == 0
  expect archive.count(:delay, at_ms(10), at_ms(30)) == 0
  expect archive.histogram(:attempt, at("09:00:00"), 10ms, 5) == [0, 1, 2, 1, 0]
  expect archive.histogram(:attempt, at("09:00:00"), 10ms, 0) == []
}

test "a count is the number of decoded times in the period" (
  events: List<Event>,
  kind: Kind,
  from: Moment,
  until: Moment,
) {
  archive = packed(events, [], 3s)
  expect archive.count(kind, from, until) == archive.times(kind).count(time => from <= time < until)
}

test "a histogram sorts the decoded times into buckets" (
  events: List<Event>,
  kind: Kind,
  from: Moment,
  width: Width,
  buckets: u8,
) {
  archive = packed(events, [], 3s)
  var expected = List.filled(buckets, 0)
  for time in archive.times(kind) {
    bucket = (time.micros() - from.micros()).floor_div(width.micros())
    if 0 <= bucket < buckets { expected[bucket] += 1 }
  }

  expect archive.histogram(kind, from, width, buckets) == expected
}

test "a histogram of any part of a log sorts its runs' times into buckets" (
  seed: u32,
  shape: Traffic,
  is_newest_first: Bool,
  row: u16,
  scale: u8,
  buckets: u8,
) {
  var events = copy traffic.generate(shape, 600, seed).events
  if is_newest_first { events.reverse() }
  archive = packed(events, [], 1s)
  (from, width) = (events[row % 600].time, 3us * (1 << (scale % 36)))
  times = archive.times(:attempt)
  expect archive.histogram(:attempt, from, width, buckets) == List.filled_by(
    buckets,
    at => times.count(time => from + width * at <= time < from + width * (at + 1)),
  )
}

test "the counts for whole minutes are those of the original events" (offsets: List<u16>) {
  events = attempts(offsets.map(offset => Int(offset) * 4))
  expected = List.filled_by(5, minute => offsets.count(offset => offset / 15_000 == minute))
  expect packed(events, [], 1h).histogram(:attempt, at("09:00:00"), 1m, 5) == expected
}

test "a histogram may run past the end of time" {
  archive = packed([dawn, dusk].map(time => Event { kind: :delay, time }), [], 0s)
  expect archive.histogram(:delay, dawn, dusk - dawn, 12) == [1, 1] + List.filled(10, 0)
}
