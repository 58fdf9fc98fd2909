// Reporting intervals, and the counts that they keep true.

import mailtimes { Archive, Clash, Event, Kind, Link, PackError }
import random
import ../bench/traffic { Log }
import ./helpers { Table, attempts, dawn, dusk, logged, packed }
import ./inputs { at }

// Messages at random times in one hour, in rows by message. Each answer is linked to its attempt.
fn random_hour(from: Moment, messages: Size) -> Log {
  var rng = random.new(from.seconds()), log = Log {}
  for message in 0..messages {
    delay = 1 + rng.below(2000)
    sent = from + 1ms * rng.below(3_600_000 - delay)
    answer: Kind = if rng.chance(0.1) { :delay } else { :acceptance }
    log.events.push(Event { kind: :attempt, time: sent })
    log.events.push(Event { kind: answer, time: sent + 1ms * delay })
    log.links.push(Link { earlier: 2 * message, later: 2 * message + 1 })
  }

  log
}

// Checks that each kind's histogram from 09:00 is that of the original events.
fn expect_true_counts(archive: Archive, originals: [Event], width: Duration, buckets: Size) {
  from = at("09:00:00")
  for kind in Kind.all {
    var expected = List.filled(buckets, 0)
    for event in originals {
      if event.kind == kind { expected[(event.time - from) / width] += 1 }
    }

    expect archive.histogram(kind, from, width, buckets) == expected
  }
}

test "histograms by the interval, or by a multiple of it, are those of the originals" {
  log = random_hour(at("09:00:00"), 50_000)
  archive = packed(log.events, log.links, 5s, interval: 10s)
  expect_true_counts(archive, log.events, 10s, 360)
  expect_true_counts(archive, log.events, 30s, 120)
}

test "an interval has its first instant, and not the next one's" {
  events = [logged(:attempt, "09:00:09.999"), logged(:attempt, "09:00:10.000")]
  archive = packed(events, [], 5s, interval: 10s)
  times = archive.times(:attempt)
  expect at("09:00:04.999") <= times[0] <= at("09:00:09.999")
  expect at("09:00:10.000") <= times[1] <= at("09:00:15.000")
  expect archive.count(:attempt, at("09:00:00"), at("09:00:10")) == 1
}

test "nothing moves if the interval is no longer than the log's unit" {
  events = ["09:00:03", "09:00:04", "09:00:08"].map(clock => logged(:attempt, clock))
  archive = packed(events, [], 30s, interval: each(1s, 250ms))
  expect archive.times(:attempt) == events.map(event => event.time)
}

test "intervals go backwards from the start of Unix time too" {
  archive = packed([Event { kind: :attempt, time: Moment.from_ms(-1) }], [], 30s, interval: 10s)
  expect -10_000 <= archive.times(:attempt)[0].ms() <= -1
}

test "an interval may reach past either end of time" {
  longest = dusk - dawn
  ends = [dawn, dusk].map(time => Event { kind: :delay, time })
  _ = packed(ends, [Link { earlier: 0, later: 1 }], longest, each(1us, 7s, longest - 1us, longest))
}

test "an interval of zero or less is refused, with events or without" {
  (events, interval) = (attempts([0, 1][..each(0, 2)]), each(0s, -10s))
  expect mailtimes.pack(events, [], 1s, interval) fails :nonpositive_interval
  expect Table.of(attempts([5])).add(events, [], 1s, interval) fails PackError.nonpositive_interval
}

test "a link to a stored row can't push an event out of its interval" {
  table = Table.of([logged(:attempt, "09:00:09.999")])
  (answer, links) = ([logged(:acceptance, "09:00:09.500")], [Link { earlier: 0, later: 1 }])
  expect table.add(answer, links, 2s, interval: 10s) fails Clash { link: 0 }

  for grown in [table.add(answer, links, 2s, interval: 15s), table.add(answer, links, 2s)] {
    expect grown.times[0] == at("09:00:09.999")
    expect at("09:00:10.000") <= grown.times[1] <= at("09:00:11.500")
  }
}

test "a push along a chain stops at the start of an interval too" {
  table = Table.of([logged(:acceptance, "09:00:10.001")])
  events = [logged(:delay, "09:00:10.200"), logged(:attempt, "09:00:10.300")]
  links = [Link { earlier: 1, later: 2 }, Link { earlier: 2, later: 0 }]
  expect table.add(events, links, 2s, interval: 10s) fails Clash { link: 1 }
  expect table.add(events, links, 2s, interval: 15s).times[1] < at("09:00:10")
}

test "a batch takes the archive's finer unit if its own would leave the interval" {
  table = Table.of([logged(:attempt, "09:00:09.998")])
  (answer, links) = ([logged(:acceptance, "09:00:09")], [Link { earlier: 0, later: 1 }])
  expect table.add(answer, links, 1s, interval: 15s).times[1] == at("09:00:10")
  expect table.add(answer, links, 1s, interval: 10s).times[1] == at("09:00:09.999")
}

test "an archive's interval doesn't bind a later batch" {
  table = Table.of([logged(:attempt, "09:00:09.999")], interval: 10s)
  grown = table.add([logged(:acceptance, "09:00:09.500")], [Link { earlier: 0, later: 1 }], 500ms)
  expect grown.times[1] == at("09:00:10")
}

test "counts by a multiple of every batch's interval stay true after a join and a removal" {
  (first, second, third) = (
    random_hour(at("09:00:00"), 10_000).events,
    random_hour(at("10:00:00"), 10_000).events,
    random_hour(at("11:00:00"), 10_000).events,
  )

  events = first + second + third
  kinds = events.map(event => event.kind)
  rows = List.filled_by(events.size, row => row)
  archive = mailtimes.pack(first, [], 5s, interval: 10s)
    .add(kinds[..first.size], second, [], 5s, interval: 15s)
    .join(mailtimes.pack(third, [], 5s, interval: 30s))
    .remove(kinds, rows.filter(row => row % 100 == 99))

  remaining = rows.filter(row => row % 100 != 99).map(row => events[row])
  expect_true_counts(Archive.open(archive.bytes()), remaining, 30s, 360)
}

test "busy traffic by ten seconds takes under a tenth of its exact size" {
  set_time_limit(120s)
  log = traffic.generate(:busy, 1_000_000, 1)
  by_interval = mailtimes.pack(log.events, log.links, 1s, interval: 10s)
  expect by_interval.bytes().size * 10 < mailtimes.pack(log.events, log.links, 0s).bytes().size
}
