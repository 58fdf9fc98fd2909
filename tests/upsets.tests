// A rare missing or stray event in a steady pattern should cost a few bytes.

import mailtimes { Event, Link }
import random { Rng }
import ./helpers { Table, packed }
import ./inputs { at, one_of }

const million = 1_000_000

fn attempt(time: Moment) -> Event { Event { kind: :attempt, time } }

// Five attempts a second apart, every 30 s.
fn in_bursts(start: Moment, row: Int) -> Event { attempt(start + 30s * (row / 5) + 1s * (row % 5)) }

// Leaves out one in every 10,000 of `size` attempts.
fn bursts_with_gaps(start: Moment, size: Size) -> List<Event> {
  var events = List<Event>()
  for row in 0..size {
    if row % 10_000 != 5000 { events.push(in_bursts(start, row)) }
  }

  events
}

test "a hundred missing events don't bloat a million in bursts" {
  set_time_limit(120s)
  (clock, tolerance) = each(("09:00:00.001", 1s), ("09:00:00", 1s), ("09:00:00", 0s))
  expect packed(bursts_with_gaps(at(clock), million), [], tolerance).bytes().size < 2000
}

test "missing events don't bloat bursts that are listed newest first" {
  events = bursts_with_gaps(at("09:00:00.001"), 200_000).reversed()
  expect packed(events, [], 1s).bytes().size < 300
}

test "missing events don't bloat bursts that have linked answers and an interval" {
  var events = List<Event>(), links = List<Link>()
  for sent in bursts_with_gaps(at("09:00:00.001"), 200_000) {
    links.push(Link { earlier: events.size, later: events.size + 1 })
    events.extend([sent, Event { kind: :acceptance, time: sent.time + 200ms }])
  }

  // Both helpers check that each acceptance comes back after its attempt.
  expect packed(events, links, 1s, interval: 10s).bytes().size < 500
  expect Table.of([]).add(events, links, 1s, interval: 10s).archive.bytes().size < 500
}

test "a hundred strays don't bloat a million events in bursts" {
  set_time_limit(120s)
  start = at("09:00:00.001")
  var events = List<Event>()
  for row in 0..million {
    events.push(in_bursts(start, row))
    if row % 10_000 == 5004 { events.push(attempt(start + 30s * (row / 5) + 17s)) }
  }

  expect packed(events, [], 1s).bytes().size < 2000
}

test "a hundred events that are missing at random don't bloat bursts with jitter" {
  set_time_limit(120s)
  var rng = random.new(each(1, 2, 3))
  start = at("09:00:02")
  times = List.filled_by(million, row => start + 1m * (row / 5) + 1ms * rng.below(101)).sorted()
  var events = times.map(attempt)
  for _ in 0..100 { _ = events.remove(rng.below(events.size)) }
  expect packed(events, [], 1s).bytes().size < 2000
}

// How the events of one cycle are laid out.
type Shape = at_once | a_second_apart | queue | by_message

data Pattern { times: List<Moment>, period: Size, unit: Duration, tolerance: Duration }

// Draws a log that repeats a cycle of up to 256 events.
fn any_pattern(edit rng: Rng, shape: Shape, size: Size) -> Pattern {
  period = one_of(edit rng, [1 + rng.below(8), 1 + rng.below(256), 256])
  (unit, jitter, tolerance) = one_of(edit rng, [
    (1s, 0, 0s),
    (1s, 0, 1s),
    (1ms, 0, 0s),
    (1ms, 0, 1s),
    (1ms, 20, 100ms),
    (1ms, 100, 1s),
  ])

  cycle = if shape is :a_second_apart { 5m } else { one_of(edit rng, [5s, 30s, 1m, 15m]) }
  lanes = List
    .filled_by(period, lane => match shape {
      :at_once => 0s
      :a_second_apart => 1s * lane
      :queue => 1s * rng.below(cycle / 1s) + unit * rng.below(900ms / unit + 1)
      :by_message => 1m * lane * lane
    })
    .sorted()

  start = at("09:00:00") + unit + one_of(edit rng, [0s, 2s])
  var times = List.filled_by(size, row => {
    start + cycle * (row / period) + lanes[row % period] + 1ms * rng.below(jitter + 1)
  })

  if shape is not :by_message { times.sort() }
  Pattern { times, period, unit, tolerance }
}

// Returns the bytes that it adds to leave an event out, or put a stray in, at each of these rows.
fn Pattern.cost_of_upsets(self, edit rng: Rng, rows: [Int]) -> Int {
  var upset = @times
  for row in reverse rows.sorted() {
    if rng.chance(0.5) {
      _ = upset.remove(row)
    } else {
      room = (upset[row + 1] - upset[row]) / @unit
      upset.insert(row + 1, upset[row] + @unit * (room * rng.below(101) / 100))
    }
  }

  whole = packed(@times.map(attempt), [], @tolerance)
  packed(upset.map(attempt), [], @tolerance).bytes().size - whole.bytes().size
}

test "scattered upsets cost a few bytes each, in any pattern" {
  set_time_limit(120s)
  var rng = random.new(each(0..40))
  pattern = any_pattern(edit rng, each(Shape.all), 70_000)
  rows = List.filled_by(10, _ => rng.below(69_000))
  expect pattern.cost_of_upsets(edit rng, rows) <= 12 * rows.size
}

test "an upset in the first cycles costs a few bytes, though there's no pattern to break yet" {
  set_time_limit(120s)
  var rng = random.new(each(0..100))
  pattern = any_pattern(edit rng, each(Shape.all), one_of(edit rng, [4000, 20_000]))
  row = rng.below(3 * pattern.period)
  expect pattern.cost_of_upsets(edit rng, [row]) <= 16
}
