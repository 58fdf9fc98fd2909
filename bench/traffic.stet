// Made-up mail logs, in whole milliseconds, for measuring and testing.

import mailtimes { Event, Link }
import random { Rng }

pub data Log { events: List<Event> = [], links: List<Link> = [] }

pub table Traffic | about: Str {
  campaign        | "paced at 200 messages a second"
  busy            | "100 random messages a second"
  light           | "2 random messages a second"
  sparse          | "a random message a minute"
  throttled       | "one every 5 s, with strays and gaps"
  stuck           | "12 messages retried every 15 minutes"
  greylisted      | "3 tries each, in rows by message"
  deferred        | "4 to 96 tries each, in rows by message"
}

pub const start = Moment.from_seconds(1_799_366_400)

// Returns a log of at least `size` events.
pub fn generate(traffic: Traffic, size: Size, seed: Int) -> Log {
  var log = Log {}, rng = random.new(seed), now = 0, sent = 0
  while log.events.size < size {
    now = match traffic {
      :campaign => sent * 5 + rng.below(3)
      :busy => now + exponential(edit rng, 10.0)
      :light => now + exponential(edit rng, 500.0)
      :sparse => now + exponential(edit rng, 60_000.0)
      :throttled => sent * 5000 + 2000 + rng.below(if rng.chance(0.01) { 4000 } else { 100 })
      :stuck => sent / 12 * 900_000 + (sent % 12).pow(2) * 2100 + 500 + rng.below(100)
      :greylisted => sent * 3000 + 500 + rng.below(100)
      :deferred => now + exponential(edit rng, 1000.0)
    }

    sent += 1
    match traffic {
      :campaign | :busy | :light | :sparse => log.deliver(edit rng, now, usual_delays(edit rng))
      :throttled => {
        if rng.chance(0.99) { log.deliver(edit rng, now, 0) }
        if rng.chance(0.01) { log.deliver(edit rng, now + rng.below(5000), 0) }
      }
      :stuck => _ = log.attempt(edit rng, now, is_accepted: false)
      :greylisted => log.deliver(edit rng, now, 2)
      :deferred => log.retry(edit rng, now, 4 + rng.below(93))
    }
  }

  if traffic is :greylisted | :deferred { log } else { in_time_order(log) }
}

fn exponential(edit rng: Rng, mean: F64) -> Int {
  (-mean * (1.0 - rng.float()).ln()).round().to_int() else panic("the logarithm is finite")
}

fn usual_delays(edit rng: Rng) -> Size {
  if rng.chance(0.95) { 0 } else { 1 + rng.below(3) }
}

const backoff_ms = [60_000, 300_000, 900_000]

fn Log.deliver(edit self, edit rng: Rng, first_ms: Int, delays: Size) {
  var ms = first_ms
  for tries in 0..=delays {
    row = @attempt(edit rng, ms, is_accepted: tries == delays)
    if tries > 0 { @links.push(Link { earlier: row - 1, later: row }) }
    if tries < delays { ms += backoff_ms[tries] + rng.below(50) }
  }
}

// Tries a message every 15 minutes, and has it accepted the last time.
fn Log.retry(edit self, edit rng: Rng, first_ms: Int, tries: Size) {
  for at in 0..tries {
    row = @attempt(edit rng, first_ms + at * 900_000 + rng.below(50), is_accepted: at == tries - 1)
    if at > 0 { @links.push(Link { earlier: row - 1, later: row }) }
  }
}

// Adds an attempt and its answer, and returns the attempt's row.
fn Log.attempt(edit self, edit rng: Rng, ms: Int, is_accepted: Bool = true) -> Size {
  row = @events.size
  answered = ms + 40 + exponential(edit rng, 120.0)
  @events.push(Event { kind: :attempt, time: start + ms * 1ms })
  @events.push(Event {
    kind: if is_accepted { :acceptance } else { :delay },
    time: start + answered * 1ms,
  })

  @links.push(Link { earlier: row, later: row + 1 })
  row
}

fn in_time_order(log: Log) -> Log {
  var order = List.filled_by(log.events.size, row => row), new_row = List.filled(order.size, 0)
  order.sort_by_int(row => log.events[row].time.micros())
  for at, row in order { new_row[row] = at }

  var links =
    log.links.map(link => Link { earlier: new_row[link.earlier], later: new_row[link.later] })
  links.sort_by_int(link => link.later)
  Log { events: order.map(row => log.events[row]), links }
}
