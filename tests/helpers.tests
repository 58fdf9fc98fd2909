// The promises, written from the spec's words with none of the package's own code.
import mailtimes { Archive, Event, Kind, Link }

pub const noon = Moment.from_seconds(1_799_409_600)

pub const dawn = Moment.checked_from_micros(-(1 << 59)) else never

pub fn at_ms(ms: Int) -> Moment { noon + ms * 1ms }

pub fn attempts(offsets_ms: [Int]) -> List<Event> {
  offsets_ms.map(ms => Event { kind: :attempt, time: at_ms(ms) })
}

// These need loose events, a pattern, a burst, a falling run, a phase and every sort of exception.
pub fn varied_events() -> List<Event> {
  var events = List<Event>()
  for i in 0..40 {
    events.push(Event { kind: :attempt, time: at_ms(i / 3 * 7 + [0, 60_000, 360_000][i % 3]) })
    if i != 30 {
      events.push(Event { kind: :delay, time: at_ms(if i == 10 { 5 } else { 9000 - i * 100 }) })
    }

    if i == 20 { events.push(Event { kind: :delay, time: at_ms(77) }) }
    accepted = if i < 5 { i.pow(5) } else if i < 20 { 4000 } else { (i * 1000 + 4) / 7 + 9000 }
    events.push(Event { kind: :acceptance, time: at_ms(accepted) })
  }

  events
}

// Packs the events, opens the bytes afresh, and checks every promise.
pub fn packed(events: [Event], links: [Link], tolerance: Duration) -> Archive {
  archive = Archive.open(mailtimes.pack(events, links, tolerance).bytes())
  moved = archive.unpack(events.map(event => event.kind))
  expect moved.size == events.size
  for row, event in events {
    expect (moved[row] - event.time).abs() <= tolerance
    expect moved[row].seconds().floor_div(60) == event.time.seconds().floor_div(60)
  }

  for link in links {
    (a, b) = (link.earlier, link.later)
    if events[a].time < events[b].time { expect moved[a] < moved[b] }
    if events[a].time > events[b].time { expect moved[a] > moved[b] }
    if events[a].time == events[b].time { expect moved[a] <= moved[b] }
  }

  expect_exact_counts(archive)
  archive
}

// Compares the archive's counts with its decoded times, on both sides of some of those times, or of
// all of them if there are few.
pub fn expect_exact_counts(archive: Archive) {
  for kind in Kind.all {
    times = archive.times(kind).sorted()
    expect times.size == archive.size(kind)
    for i in 0..times.size by 1 + times.size / 300 {
      for until in [times[i], times[i] + 1us] {
        expect archive.count(kind, dawn, until) == times.partition_point(time => time < until)
      }
    }
  }
}
