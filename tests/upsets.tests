// A rare missing or stray event in a steady pattern should cost a few bytes.

import mailtimes { Event }
import random
import ./helpers { at, packed }

const million = 1_000_000

fn attempt(time: Moment) -> Event { Event { kind: :attempt, time } }

// Five attempts a second apart, every 30 s.
fn in_bursts(start: Moment, row: Int) -> Event { attempt(start + 30s * (row / 5) + 1s * (row % 5)) }

test "a hundred missing events don't bloat a million in bursts" {
  set_time_limit(120s)
  (clock, tolerance) = each(("09:00:00.001", 1s), ("09:00:00", 1s), ("09:00:00", 0s))
  start = at(clock)
  var events = List<Event>()
  for row in 0..million {
    if row % 10_000 != 5000 { events.push(in_bursts(start, row)) }
  }

  expect packed(events, [], tolerance).bytes().size < 2000
}

test "nor do a hundred strays" {
  set_time_limit(120s)
  start = at("09:00:00.001")
  var events = List<Event>()
  for row in 0..million {
    events.push(in_bursts(start, row))
    if row % 10_000 == 5004 { events.push(attempt(start + 30s * (row / 5) + 17s)) }
  }

  expect packed(events, [], 1s).bytes().size < 2000
}

test "nor do a hundred that are missing at random from bursts with jitter" {
  set_time_limit(120s)
  var rng = random.new(each(1, 2, 3))
  start = at("09:00:02")
  times = List.filled_by(million, row => start + 1m * (row / 5) + 1ms * rng.below(101)).sorted()
  var events = times.map(attempt)
  for _ in 0..100 { _ = events.remove(rng.below(events.size)) }
  expect packed(events, [], 1s).bytes().size < 2000
}
