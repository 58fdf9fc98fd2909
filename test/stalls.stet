// Times rhythms that are hard to fit against traffic with no rhythm, which should take about as
// long to pack, add and remove.

import mailtimes { Archive, Event }
import random { Rng }
import ../tests/inputs { at, one_of }
import ./checks { fastest }

const start = at("09:00:00")
const one_block = 65_536

// How many times as long as other traffic a log may take. One block is timed more loosely, since
// it takes only milliseconds.
const large_allowance = 3
const small_allowance = 8

// It makes `burst` attempts that are `gap` apart, at `first` past the start and then in every
// `cycle`.
data Sender { first: Duration, cycle: Duration, burst: Size = 1, gap: Duration = 0s }

fn main() {
  check_drawn_rhythms()

  near_20s = [
    Sender { first: 500ms, cycle: 5s },
    Sender { first: 2500ms, cycle: 20_100ms, burst: 3 },
  ]
  check(
    "two senders",
    log_of(near_20s, one_block),
    100ms,
    1m,
    usual_time(one_block) * small_allowance,
  )

  limit = usual_time(10_000_000) * large_allowance
  events = log_of(near_20s, 10_000_000)
  expect_quick("packing two senders", limit, () => mailtimes.pack(events, [], 100ms))

  near_2m = [Sender { first: 3s, cycle: 30s }, Sender { first: 0s, cycle: 121s, burst: 5 }]
  seconds = log_of(near_2m, 10_000_000)
  expect_quick("packing with an interval", limit, () => mailtimes.pack(seconds, [], 2s, 10s))

  check_bursts_with_gaps(limit)
}

// Draws logs of one to three senders, whose cycles are often nearly multiples of each other.
fn check_drawn_rhythms() {
  sizes = [one_block / 4, one_block]
  limits = sizes.map(size => usual_time(size) * small_allowance)
  for seed in 0..300 {
    var rng = random.new(seed)
    unit = one_of(edit rng, [1ms, 1s])
    senders = List.filled_by(1 + rng.below(3), _ => any_sender(edit rng, unit))
    jitter = if unit == 1ms { one_of(edit rng, [0, 0, 3, 100]) } else { 0 }
    missing = one_of(edit rng, [0.0, 0.0001, 0.01])

    var events = List<Event>()
    for event in log_of(senders, sizes[seed % 2]) {
      time = event.time + 1ms * rng.below(jitter + 1)
      if not rng.chance(missing) { events.push(Event { ..event, time }) }
    }

    tolerance = one_of(edit rng, [0s, 100ms, 1s, 2s, 30s])
    check("rhythm {seed}", events, tolerance, one_of(edit rng, [1m, 10s, 1s]), limits[seed % 2])
  }
}

fn any_sender(edit rng: Rng, unit: Duration) -> Sender {
  cycle = one_of(edit rng, [1s, 5s, 20s, 30s, 2m]) + one_of(edit rng, [0s, 1ms, 100ms, 1s])
  Sender {
    first: unit * rng.below(5s / unit),
    cycle: unit * (cycle / unit),
    burst: one_of(edit rng, [1, 1, 2, 3, 3, 5, 8, 50, 300]),
    gap: one_of(edit rng, [0s, 0s, unit]),
  }
}

fn check_bursts_with_gaps(limit: Duration) {
  events = log_of([Sender { first: 0s, cycle: 5s, burst: 3 }], 10_000_000)
  (archive, kinds) = (mailtimes.pack(events, [], 1s), events.map(event => event.kind))
  rows = List.filled_by(200, i => 25_000 + i * 50_000)
  expect_quick("removing from bursts", limit, () => archive.remove(kinds, rows))
  if archive.remove(kinds, rows).times(:attempt) != without(archive.times(:attempt), rows) {
    panic("removing from bursts moved other rows")
  }

  left = without(events, rows)
  expect_quick("packing bursts with gaps", limit, () => mailtimes.pack(left, [], 1s))
  if mailtimes.pack(left, [], 1s).bytes().size >= 7000 { panic("the gaps take too many bytes") }
}

// Packs the events, adds them to an empty archive, and removes one from the middle.
fn check(name: Str, events: [Event], tolerance: Duration, interval: Duration, limit: Duration) {
  (empty, kinds) = (mailtimes.pack([], [], 0s), events.map(event => event.kind))
  expect_quick("packing {name}", limit, () => mailtimes.pack(events, [], tolerance, interval))
  expect_quick("adding {name}", limit, () => empty.add([], events, [], tolerance, interval))

  archive = mailtimes.pack(events, [], tolerance, interval)
  expect_quick("removing from {name}", limit, () => archive.remove(kinds, [events.size / 3]))
}

// Returns the senders' first attempts, in order of time.
fn log_of(senders: [Sender], size: Size) -> List<Event> {
  var times = List<Moment>()
  for sender in senders {
    for i in 0..size {
      times.push(
        start + sender.first + sender.cycle * (i / sender.burst) + sender.gap * (i % sender.burst)
      )
    }
  }

  times.sort_by_int(time => time.micros())
  times[..size].map(time => Event { kind: :attempt, time })
}

fn without<T: Copy + Owned>(items: [T], rows: [Int]) -> List<T> {
  var left = List<T>(), from = 0
  for row in rows + [items.size] {
    left.extend(items[from..row])
    from = row + 1
  }

  left
}

// How long it takes to pack attempts that come at random.
fn usual_time(size: Size) -> Duration {
  var rng = random.new(1), now = start
  events = List.filled_by(size, _ => {
    now += 1ms * rng.below(10_000)
    Event { kind: :attempt, time: now }
  })

  List
    .filled_by(3, _ => fastest(1, () => mailtimes.pack(events, [], 1s).size(:attempt)))
    .sorted()[1]
}

// It tries again if the work is slow, in case the machine was busy.
fn expect_quick<E>(name: Str, limit: Duration, work: fn() -> Archive fails E) fails E {
  var took = 0s
  for _ in 0..5 {
    took = fastest(1, () => work().size(:attempt))
    if took <= limit { return }
  }

  panic("{name} took {took}, and should take under {limit}")
}
