// The promises, written from the spec's words with none of the package's own code.
import mailtimes { Archive, Event, Kind, Link }
import ./inputs { at, at_ms }

// The first and the last times that a Moment can hold.
pub const dawn = Moment.checked_from_micros(-(1 << 59)) else never
pub const dusk = Moment.checked_from_micros(1 << 59) else never

pub fn attempts(offsets_ms: [Int]) -> List<Event> {
  offsets_ms.map(ms => Event { kind: :attempt, time: at_ms(ms) })
}

// These need loose events, a pattern, a burst, a falling run, a phase and every sort of exception.
pub fn varied_events(start: Moment = at("09:00:00")) -> List<Event> {
  var rows = List<(Kind, Int)>()
  for i in 0..40 {
    rows.push((:attempt, i / 3 * 7 + [0, 60_000, 360_000][i % 3]))
    if i != 30 {
      rows.push((:delay, if i == 10 { 5 } else { 9000 - i * 100 }))
    }

    if i == 20 { rows.push((:delay, 77)) }
    accepted = if i < 5 { i.pow(5) } else if i < 20 { 4000 } else { (i * 1000 + 4) / 7 + 9000 }
    rows.push((:acceptance, accepted))
  }

  rows.map(((kind, ms)) => Event { kind, time: start + 1ms * ms })
}

// Packs the events, opens the bytes afresh, and checks every promise.
pub fn packed(
  events: [Event],
  links: [Link],
  tolerance: Duration,
  interval: Duration? = none,
) -> Archive {
  fresh = match interval {
    some(length) => mailtimes.pack(events, links, tolerance, interval: length)
    none => mailtimes.pack(events, links, tolerance)
  }

  archive = Archive.open(fresh.bytes())
  moved = archive.unpack(events.map(event => event.kind))
  expect moved.size == events.size
  for row, event in events { expect_close(event.time, moved[row], tolerance, interval) }
  for link in links { expect_same_order(link, events, moved) }
  expect_exact_counts(archive)
  archive
}

fn expect_close(original: Moment, moved: Moment, tolerance: Duration, interval: Duration?) {
  expect (moved - original).abs() <= tolerance
  expect moved.seconds().floor_div(60) == original.seconds().floor_div(60)
  if interval?.micros() is some(length) {
    expect moved.micros().floor_div(length) == original.micros().floor_div(length)
  }
}

// Linked events keep their recorded order. Tied ones may only move apart in the link's direction.
fn expect_same_order(link: Link, events: [Event], moved: [Moment]) {
  (a, b) = (link.earlier, link.later)
  if events[a].time < events[b].time { expect moved[a] < moved[b] }
  if events[a].time > events[b].time { expect moved[a] > moved[b] }
  if events[a].time == events[b].time { expect moved[a] <= moved[b] }
}

// Compares the archive's counts with its decoded times, on both sides of some of those times, or of
// all of them if there are few.
pub fn expect_exact_counts(archive: Archive) {
  for kind in Kind.all {
    times = archive.times(kind).sorted()
    expect times.size == archive.size(kind)
    for i in 0..times.size by 1 + times.size / 300 {
      for until in [times[i], times[i] + 1us] {
        expect archive.count(kind, dawn, until) == times.partition_point(time => time < until)
      }
    }
  }
}

// What a user keeps: an archive, and each row's kind. `times` is what the rows should decode as.
pub data Table { archive: Archive, kinds: List<Kind>, times: List<Moment> }

pub fn Table.of(events: [Event], tolerance: Duration = 0s, interval: Duration? = none) -> Table {
  archive = packed(events, [], tolerance, interval)
  kinds = events.map(event => event.kind)
  Table { archive, kinds, times: archive.unpack(kinds) }
}

// Checks that an archive has these rows, both as it is and once it's been saved and opened.
pub fn Table.checked(archive: Archive, kinds: [Kind], times: [Moment]) -> Table {
  for each_way in [archive, Archive.open(archive.bytes())] {
    expect each_way.unpack(kinds) == times
    expect_exact_counts(each_way)
    expect_exact_histograms(each_way)
  }

  Table { archive, kinds, times }
}

pub fn Table.reopened(self) -> Table { Table { ..self, archive: Archive.open(@archive.bytes()) } }

// Adds a batch, and checks every promise about it.
pub fn Table.add(
  self,
  events: [Event],
  links: [Link],
  tolerance: Duration,
  interval: Duration? = none,
) -> Table {
  archive = match interval {
    some(length) => @archive.add(@kinds, events, links, tolerance, interval: length)
    none => @archive.add(@kinds, events, links, tolerance)
  }

  kinds = @kinds + events.map(event => event.kind)
  moved = archive.unpack(kinds)
  stored = @kinds.size
  expect moved[..stored] == @times
  for row, event in events {
    expect_close(event.time, moved[stored + row], tolerance, interval)
  }

  for link in links {
    (a, b) = (link.earlier, link.later)
    expect a >= stored or b >= stored
    if a < stored or b < stored {
      expect moved[a] < moved[b]
    } else {
      expect_same_order(Link { earlier: a - stored, later: b - stored }, events, moved[stored..])
    }
  }

  Table.checked(archive, kinds, moved)
}

pub fn Table.join(self, other: Table) -> Table {
  Table.checked(@archive.join(other.archive), @kinds + other.kinds, @times + other.times)
}

pub fn Table.remove(self, rows: [Int]) -> Table {
  @checked_without(rows, @archive.remove(@kinds, rows))
}

pub fn Table.remove_before(self, cutoff: Moment) -> Table {
  removal = @archive.remove_before(@kinds, cutoff)
  expect removal.rows == @rows().filter(row => @times[row] < cutoff)
  @checked_without(removal.rows, removal.archive)
}

pub fn Table.rows(self) -> List<Int> { List.filled_by(@kinds.size, row => row) }

fn Table.checked_without(self, rows: [Int], archive: Archive) -> Table {
  gone = Set.of(rows)
  left = @rows().filter(row => not gone.has(row))
  Table.checked(archive, left.map(row => @kinds[row]), left.map(row => @times[row]))
}

fn expect_exact_histograms(archive: Archive) {
  for kind in Kind.all {
    times = archive.times(kind)
    from = times.min() else continue
    width = ((times.max() else from) - from) / 37 + 1us
    var expected = List.filled(37, 0)
    for time in times { expected[(time - from) / width] += 1 }
    expect archive.histogram(kind, from, width, 37) == expected
  }
}

pub fn logged(kind: Kind, clock: Str) -> Event { Event { kind, time: at(clock) } }

pub fn attempt_and_delay() -> List<Event> {
  [logged(:attempt, "09:00:00"), logged(:delay, "09:00:01")]
}
