import mailtimes { Event }
import random
import ./helpers { attempts, packed }
import ./inputs { at, at_ms }

// The header, the checksum and one run.
const one_run = 32

test "a steady rate takes one run, across many minutes" {
  step = each(1, 7, 250, 90_000)
  expect packed(attempts(List.filled_by(5000, i => i * step + 3)), [], 0s).bytes().size <= one_run
}

test "a rate that doesn't divide a second takes one run, even with no tolerance" {
  events = attempts(List.filled_by(5000, i => (i * 1000 + 4) / 7))
  expect packed(events, [], 0s).bytes().size <= one_run + 2
}

test "rows that are listed newest first take one run" {
  expect packed(attempts(List.filled_by(5000, i => 3 - i * 40)), [], 0s).bytes().size <= one_run
}

test "jitter that's within the tolerance costs nothing" (seed: u32) {
  var rng = random.new(seed)
  events = attempts(List.filled_by(2000, i => i * 500 + 250 + rng.below(161) - 80))
  expect packed(events, [], 100ms).bytes().size <= one_run
}

test "a burst costs a few bytes, however many events it has" {
  var rng = random.new(1), offsets = List<Int>()
  for burst in 0..20 {
    for _ in 0..100 + rng.below(200) {
      offsets.push(burst * burst * 60_000 + 5000 + rng.below(900))
    }
  }

  expect packed(attempts(offsets), [], 500ms).bytes().size <= one_run + 20 * 6
}

test "a run may be longer than the span of one line" {
  events = List.filled_by(400, i => Event { kind: :attempt, time: at("09:00:00") + 24h * i + 1us })
  _ = packed(events, [], each(0s, 1s))
}

test "random arrivals keep the promises at any density" (seed: u32, mean_gap: u8, tolerance: u8) {
  var rng = random.new(seed), now = 59_000
  offsets = List.filled_by(300, _ => {
    now += rng.below(2 * Int(mean_gap) + 1)
    now
  })

  _ = packed(attempts(offsets), [], Int(tolerance) * 1ms)
}

fn slot_ms(cycle: [i16], step: Int, slot: Int) -> Int {
  slot / cycle.size * step + cycle[slot % cycle.size]
}

type Upset = late(i16) | stray(i16) | gap(u8) | leap(Moment)

test "a steady rate or a pattern with any upsets keeps the promises" (
  upsets: List<(u8, Upset)>,
  step: i16,
  lanes: List<i16>,
  tolerance: u8,
) {
  cycle = [i16(0)] + lanes.first_items(4)
  var events = List<Event>(), slot = 0
  for (steady_rows, upset) in upsets {
    for _ in 0..steady_rows % 24 {
      events.push(Event { kind: :attempt, time: at_ms(slot_ms(cycle, step, slot)) })
      slot += 1
    }

    match upset {
      :late(ms) | :stray(ms) =>
        events.push(Event { kind: :attempt, time: at_ms(slot_ms(cycle, step, slot) + ms) })
      :gap(slots) => slot += slots % 6
      :leap(time) => events.push(Event { kind: :attempt, time })
    }

    if upset is :late(_) { slot += 1 }
  }

  _ = packed(events, [], Int(tolerance) * 1ms)
}

test "a repeating pattern costs no more than its first cycle" {
  period = each(2, 3, 12, 256)
  var rng = random.new(period)
  cycle = List.filled_by(period, _ => rng.below(900) * 1000 + 500)
  offsets =
    List.filled_by(period * 40, i => i / period * 900_000 + cycle[i % period] + rng.below(50))
  expect packed(attempts(offsets), [], 100ms).bytes().size <= one_run + 3 * period
}

// A queue of messages that are all retried at the same interval, in order of time.
fn retried_queue(messages: Size, interval_ms: Int, size: Size, seed: Int) -> List<Event> {
  var rng = random.new(seed)
  cycle = List.filled_by(messages, _ => rng.below(interval_ms)).sorted()
  attempts(List.filled_by(size, i => i / messages * interval_ms + cycle[i % messages]))
}

test "a pattern is found when its events are closer together than the tolerance" {
  events = retried_queue(60, 60_000, 20_000, 1)
  expect packed(events, [], each(100ms, 1s, 2s)).bytes().size <= one_run + 3 * 60
}

test "a false period that fits for a long time doesn't hide the true one" {
  // Half of this cycle fits more than a thousand events.
  expect packed(retried_queue(10, 1240, 20_000, 8), [], 121ms).bytes().size <= one_run + 3 * 10
}

// The fitter is content with steady runs of 256 events or more, which take under a bit for every 8.
test "a pattern costs little more than its first cycle, at any tolerance" (
  messages: u8,
  interval: u16,
  tolerance: u8,
  seed: u32,
) {
  (period, size) = (Int(messages) + 1, 20_000)
  events = retried_queue(period, 1000 + Int(interval) * 20, size, seed)
  archive = mailtimes.pack(events, [], Int(tolerance).pow(2) * 1ms)
  expect archive.bytes().size <= one_run + 3 * period + size / 64
}

// The starts wander, so each run ends soon, and the next has to find the same pattern again.
test "messages that start at random and share a retry schedule take under a bit an event" (
  seed: u32,
) {
  var rng = random.new(seed), start = 0
  offsets = List.filled_by(12_000, i => {
    if i % 6 == 0 { start += rng.below(4000) }
    start + (i % 6).pow(3) * 60_000
  })

  expect mailtimes.pack(attempts(offsets), [], 5s).bytes().size <= offsets.size / 8
}

// A run could cover all of these events, but with so many gaps that it isn't worth having. Drafting
// it again from every row would take minutes.
test "a long run that's rejected isn't drafted over and over" {
  var rng = random.new(1), offsets = List<Int>(), now = 0
  while offsets.size < 65_000 {
    for i in 0..3 + rng.below(3) { offsets.push(now + 7 * i) }
    now = offsets[offsets.size - 1] + 7 * (3 + rng.below(2))
  }

  _ = packed(attempts(offsets), [], 0s)
}
