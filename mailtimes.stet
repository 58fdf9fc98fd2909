// Stores the times of mail events in a bit or so each, by moving them slightly. See README.md.

pub module

part changes, intervals, proofs/changes, proofs/mailtimes

import parallel
import system
import ./codec/container { Contents }
import ./codec/pieces { Piece, number_before }
import ./codec/pushing { Rule }
import ./codec/stream { Stream }
import ./codec/trimming { kept }
import ./codec/units { TickSize, micros_per_minute }
import ./codec/windows { Leeway, Window, is_close, is_same_interval, is_same_order }

pub type Kind = attempt | delay | acceptance
pub data Event { kind: Kind, time: Moment }

// `Link { earlier, later }` relates two events by their rows, which are their positions in the list
// that's given to `pack`. For `add`, the batch's rows are numbered on from the stored ones.
pub type Link = windows.Link

// `no_such_row` has the position of the link that names a row past the last event.
pub type PackError = negative_tolerance | no_such_row(Size) | nonpositive_interval
pub type OpenError = container.OpenError

// The kinds that were given for the stored rows don't have as many of `kind` as the archive does.
pub data KindMismatch { kind: Kind, given: Size, stored: Size }

PackError is Shown {
  fn text(self) -> Text {
    match self {
      :negative_tolerance => "the tolerance is negative"
      :no_such_row(link) => "link {link} names a row that has no event"
      :nonpositive_interval => "the reporting interval isn't above zero"
    }
  }
}

KindMismatch is Shown {
  fn text(self) -> Text {
    "{@given} rows are of kind {@kind.name}, but the archive has {@stored}"
  }
}

// The packed times of a list of events, as one stream for each kind.
pub type Archive { bytes: List<u8>, unit: TickSize, streams: List<Stream> }
  where streams.size == container.stream_count
  claim container.tick_sizes.has(@unit) and every events in @streams { events.is_in_unit(@unit) }

// Packs the events' times. Each may move by up to `tolerance`, but stays in its minute and in its
// reporting interval, and stays on the same side of every event that it's linked to. Intervals lie
// end to end from the start of Unix time, so the default asks for nothing more than the minute.
pub fn pack(events: [Event], links: [Link], tolerance: Duration, interval: Duration = 1m) -> Archive
    fails PackError {
  claim fails
    == (tolerance < 0s
      or interval <= 0s
      or links.any(link => max(link.earlier, link.later) >= events.size))
  claim if succeeds {
    moved = result.unpack(events.map(event => event.kind))
    is_packed(events, links, Leeway { tolerance, interval }, moved)
  }

  // The saved bytes open as this very archive, under any limit that has room for the events.
  claim if succeeds { result.reopens(events.size) }
  claim if succeeds { result.unit == unit_of(events.map(event => event.time)) }
  claim never panics
  claim terminates

  check_log(events.size, links, tolerance, interval)

  leeway = Leeway { tolerance, interval }
  kinds = events.map(event => event.kind)
  times = parallel.map(events, event => event.time)
  allowed = windows.of_events(times, links, leeway)
  tick = coarsest_tick(times)

  archive = write_checked(encode(kinds, allowed, tick), kinds, allowed)
  prove every row, time in archive.unpack(kinds) {
    is_close(events[row].time.micros(), time.micros(), leeway)
  } by {
    windows.safe_is_close(allowed[row], times[row], leeway, time.micros())
  }

  archive
}

fn check_log(rows: Int, links: [Link], tolerance: Duration, interval: Duration) fails PackError {
  claim fails
    == (tolerance < 0s
      or interval <= 0s
      or links.any(link => max(link.earlier, link.later) >= rows))
  claim never panics

  if tolerance < 0s { fail :negative_tolerance }
  if interval <= 0s { fail :nonpositive_interval }
  if links.find_where(link => max(link.earlier, link.later) >= rows) is some(at) {
    fail :no_such_row(at)
  }
}

// The caller is likely to throw the originals away, so the bytes are read back and checked first.
// The check is proved to pass, so only a fault in the machine or the compiler could fail it.
fn write_checked(contents: Contents, kinds: [Kind], allowed: [Window]) -> Archive {
  proved require is_packing(contents, kinds, allowed)
  claim never panics
  claim are_allowed(result.unpack(kinds), allowed)
  claim result.is_inside(kinds, allowed)
  claim result.reopens(kinds.size) and result.unit == contents.unit

  proof every_row_has_a_kind(kinds)
  prove contents.events() == kinds.size
  bytes = container.write(contents)
  archive = Archive.open(bytes, kinds.size) catch _ { panic("a new archive can't be opened") }

  moved = archive.unpack(kinds) catch _ { panic("a new archive has the wrong number of events") }
  if not are_allowed(moved, allowed) { panic("an event was moved out of its window") }
  archive
}

fn are_allowed(moved: [Moment], allowed: [Window]) -> Bool {
  moved.size == allowed.size and moved.size.all_below(row => allowed[row].has(moved[row]))
}

spec fn Archive.reopens(self, events: Int) -> Bool {
  every limit: Size {
    if limit >= events { @reopens_under(limit) }
  }
}

spec fn Archive.reopens_under(self, limit: Size) -> Bool {
  Archive.open(@bytes(), limit) returns again and again == self
}

// Whether `moved` has a time for each event that keeps every promise of `pack`.
spec fn is_packed(events: [Event], links: [Link], leeway: Leeway, moved: [Moment]) -> Bool {
  moved.size == events.size
    and every row in 0..events.size {
      is_close(events[row].time.micros(), moved[row].micros(), leeway)
    }
    and every link in links {
      link.earlier < events.size
        and link.later < events.size
        and is_same_order(
          events[link.earlier].time.micros(),
          events[link.later].time.micros(),
          moved[link.earlier].micros(),
          moved[link.later].micros(),
        )
    }
}

// A log in whole milliseconds has to come back in whole milliseconds. Otherwise two linked events
// could be less than one apart, and would tie when the caller rounded them.
fn coarsest_tick(times: [Moment]) -> TickSize {
  claim container.tick_sizes.has(result) and every time in times { time.micros() % result == 0 }
  claim result == unit_of(times)
  claim never panics

  container.tick_sizes.first_where(tick => times.all(time => time.micros() % tick == 0)) else never
}

spec fn unit_of(times: [Moment]) -> TickSize {
  if every time in times { time.micros() % 1_000_000 == 0 } { return 1_000_000 }
  if every time in times { time.micros() % 1000 == 0 } { 1000 } else { 1 }
}

fn encode(kinds: [Kind], allowed: [Window], tick: TickSize) -> Contents {
  proved require kinds.size == allowed.size and every window in allowed { window.has_tick(tick) }
  proved require container.tick_sizes.has(tick)
  claim result.unit == tick and is_packing(result, kinds, allowed)
  claim never panics

  Contents {
    unit: tick,
    streams: rows_by_kind(kinds).map(rows => stream.write(rows, allowed, tick)),
  }
}

fn rows_by_kind(kinds: [Kind]) -> List<List<Size>> {
  claim are_rows_by_kind(result, kinds, kinds.size)

  var rows = List.filled(container.stream_count, List<Size>())
  for row, kind in kinds {
    invariant are_rows_by_kind(rows, kinds, row)

    rows[Int(kind)].push(row)
  }

  rows
}

// Reads what `bytes` returned. A few bytes can stand for thousands of events, so give `max_events`
// if they come from someone that you don't trust.
pub fn Archive.open(bytes: [u8], max_events: Size = system.default_decode_limit) -> Archive
    fails OpenError {
  claim if succeeds { result.bytes() == bytes and result.total() <= max_events }

  // Only the limit and the blocks decide whether it opens, and the blocks decide its times.
  claim if container.read(bytes, max_events) returns contents and are_readable(contents) {
    succeeds and result.has_contents(contents)
  }

  claim never panics
  claim terminates

  contents = container.read(bytes, max_events)
  Archive { bytes, unit: contents.unit, streams: read_streams(contents) }
}

fn read_streams(contents: Contents) -> List<Stream> fails OpenError {
  proved require container.is_writable(contents) and contents.events() <= Size.largest()
  claim if succeeds {
    every read in result { read.is_in_unit(contents.unit) }
  }

  claim if are_readable(contents) { succeeds }
  claim if succeeds {
    result.size == contents.streams.size
      and every at, read in result { read.micros() == stream.stored_micros(contents.streams[at]) }
  }

  contents.streams.map(blocks => Stream.read(blocks))
}

spec fn Archive.total(self) -> Int { @size(:attempt) + @size(:delay) + @size(:acceptance) }

// The bytes to save.
pub fn Archive.bytes(self) -> [u8] { @bytes }

// The number of events of a kind.
pub fn Archive.size(self, kind: Kind) -> Int { @streams[Int(kind)].size }

// Counts the events of a kind at `from` or later and before `until`, without decoding them.
pub fn Archive.count(self, kind: Kind, from: Moment, until: Moment) -> Int {
  claim result == @times(kind).count(time => from <= time < until)
  claim never panics
  claim never allocates
  claim never uses Piece.decode

  if until <= from { return 0 }
  events = @streams[Int(kind)]
  events.count_before(until.micros()) - events.count_before(from.micros())
}

// Counts the events of a kind in each of `buckets` periods of the same width, one after another.
pub fn Archive.histogram(
  self,
  kind: Kind,
  from: Moment,
  width: Duration,
  buckets: Size,
) -> List<Int> {
  require width > 0s
  claim result.size == buckets
  claim every at in 0..buckets {
    result[at] == number_in_bucket(@times(kind), from, width, at)
  }

  claim never panics
  claim never uses Piece.decode

  @streams[Int(kind)].histogram(from.micros(), width.micros(), buckets)
}

spec fn number_in_bucket(times: [Moment], from: Moment, width: Duration, bucket: Int) -> Int {
  opaque

  start = from.micros() + bucket * width.micros()
  times.count(time => start <= time.micros() < start + width.micros())
}

// Decodes the times of one kind's events, in the order of their rows.
pub fn Archive.times(self, kind: Kind) -> List<Moment> {
  claim result.size == @size(kind)
  claim never panics
  claim terminates

  @streams[Int(kind)].times()
}

// Decodes the time of every row. The archive holds only times, so it needs the rows' kinds, in the
// order in which they were packed.
pub fn Archive.unpack(self, kinds: [Kind]) -> List<Moment> fails KindMismatch {
  claim fails == any kind in Kind.all { rows_of(kinds, kind) != @size(kind) }

  // The rows of each kind get that kind's times, in order.
  claim if succeeds { result.size == kinds.size }
  claim if succeeds {
    every row, kind in kinds { @times(kind).get(rows_of(kinds[..row], kind)) == result[row] }
  }

  claim never panics
  claim terminates

  @check_totals(kinds)
  streams = Kind.all.map(kind => @times(kind))
  var taken = [0; container.stream_count]
  List.filled_by(kinds.size, row => {
    invariant every kind: Kind { taken[Int(kind)] == rows_of(kinds[..row], kind) }

    at = Int(kinds[row])
    taken[at] += 1
    streams[at][taken[at] - 1]
  })
}

fn Archive.check_totals(self, kinds: [Kind]) fails KindMismatch {
  claim succeeds == @has_totals(kinds)
  claim never panics

  totals = parallel.map(Kind.all, kind => count_rows(kinds, kind))
  for kind in Kind.all {
    given = totals[Int(kind)]
    if given != @size(kind) { fail KindMismatch { kind, given, stored: @size(kind) } }
  }
}

// This is most of the work of adding a small batch. `count` branches on each row in a development
// build, and kinds are too mixed for that to be predicted.
fn count_rows(kinds: [Kind], kind: Kind) -> Size {
  claim result == rows_of(kinds, kind)

  var rows = 0
  for other in kinds { rows += Int(other == kind) }
  rows
}

spec fn rows_of(kinds: [Kind], kind: Kind) -> Int { kinds.count(other => other == kind) }

spec fn Archive.has_totals(self, kinds: [Kind]) -> Bool {
  every kind: Kind { rows_of(kinds, kind) == @size(kind) }
}

// The time of each row in microseconds. The claims about changes are in these terms, and the lemma
// below says that it's what `unpack` gives.
spec fn Archive.row_micros(self, kinds: [Kind]) -> [Int] {
  opaque

  claim result.size == kinds.size

  range_list(0, kinds.size)
    .map(row => @micros(kinds[row]).get(rows_of(kinds[..row], kinds[row])) else 0)
}

pub proof fn unpack_gives_row_micros(archive: Archive, kinds: [Kind]) {
  claim (archive.unpack(kinds) succeeds) == archive.has_totals(kinds)
  claim if archive.unpack(kinds) returns times {
    times.size == kinds.size
      and every row, time in times { time.micros() == archive.row_micros(kinds)[row] }
  }
}
