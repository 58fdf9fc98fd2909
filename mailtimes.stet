// Stores the times of mail events in a bit or so each, by moving them slightly. See README.md.

pub module

import parallel
import system
import ./codec/block_format
import ./codec/container { Contents, PackedBlock, TickSize }
import ./codec/fitting
import ./codec/pieces { Piece, block_size }
import ./codec/tally { Tally }
import ./codec/windows { Window, is_close, is_same_order }

pub type Kind = attempt | delay | acceptance
pub data Event { kind: Kind, time: Moment }

// `Link { earlier, later }` relates two events by their rows, which are their positions in the list
// that's given to `pack`.
pub type Link = windows.Link

// `no_such_row` has the position of the link that names a row past the last event.
pub type PackError = negative_tolerance | no_such_row(Size)
pub type OpenError = container.OpenError

// The kinds that were given to `unpack` don't have as many of `kind` as the archive does.
pub data KindMismatch { kind: Kind, given: Size, stored: Size }

PackError is Shown {
  fn text(self) -> Text {
    match self {
      :negative_tolerance => "the tolerance is negative"
      :no_such_row(link) => "link {link} names a row that has no event"
    }
  }
}

KindMismatch is Shown {
  fn text(self) -> Text {
    "{@given} rows are of kind {@kind.name}, but the archive has {@stored}"
  }
}

// The packed times of a list of events, as one stream for each kind.
pub type Archive { bytes: List<u8>, tick: TickSize, streams: List<List<Block>> }
  where streams.size == container.stream_count

type Block { size: Size, pieces: List<Piece>, tally: Tally }
  claim every piece in @pieces { piece.is_ordered() }

// Packs the events' times. Each may move by up to `tolerance`, but stays in its minute, and stays
// on the same side of every event that it's linked to.
pub fn pack(events: [Event], links: [Link], tolerance: Duration) -> Archive fails PackError {
  claim fails == (tolerance < 0s or links.any(link => max(link.earlier, link.later) >= events.size))
  claim if succeeds {
    is_faithful(events, links, tolerance, result.unpack(events.map(event => event.kind)))
  }

  if tolerance < 0s { fail :negative_tolerance }
  if links.find_where(link => max(link.earlier, link.later) >= events.size) is some(at) {
    fail :no_such_row(at)
  }

  kinds = events.map(event => event.kind)
  times = parallel.map(events, event => event.time)
  allowed = windows.of_events(times, links, tolerance)
  bytes = encode(kinds, allowed, coarsest_tick(times))

  // The caller is likely to throw the originals away, so the bytes are read back and checked first.
  archive = Archive.open(bytes, events.size) catch _ { panic("a new archive can't be opened") }
  moved = archive.unpack(kinds) catch _ { panic("a new archive has the wrong number of events") }
  if not (moved.size == allowed.size
      and moved.size.all_below(row => allowed[row].has(moved[row]))) {
    panic("an event was moved out of its window")
  }

  archive
}

// Whether `moved` has a time for each event that keeps every promise of `pack`.
spec fn is_faithful(events: [Event], links: [Link], tolerance: Duration, moved: [Moment]) -> Bool {
  moved.size == events.size
    and every row in 0..events.size {
      is_close(events[row].time.micros(), moved[row].micros(), tolerance)
    }
    and every link in links {
      link.earlier < events.size
        and link.later < events.size
        and is_same_order(
          events[link.earlier].time.micros(),
          events[link.later].time.micros(),
          moved[link.earlier].micros(),
          moved[link.later].micros(),
        )
    }
}

// A log in whole milliseconds has to come back in whole milliseconds. Otherwise two linked events
// could be less than one apart, and would tie when the caller rounded them.
fn coarsest_tick(times: [Moment]) -> TickSize {
  container.tick_sizes.first_where(tick => times.all(time => time.micros() % tick == 0)) else never
}

fn encode(kinds: [Kind], allowed: [Window], tick: TickSize) -> List<u8> {
  var rows_by_kind = List.filled(container.stream_count, List<Int>())
  for row, kind in kinds { rows_by_kind[Int(kind)].push(row) }

  streams = rows_by_kind.map(rows => parallel.filled_by(rows.size.ceil_div(block_size), block => {
    block_windows =
      rows[block * block_size..].first_items(block_size).map(row => allowed[row].in_ticks(tick))
    PackedBlock { size: block_windows.size, bytes: block_format.write(fitting.fit(block_windows)) }
  }))

  container.write(Contents { tick, streams })
}

// Reads what `bytes` returned. A few bytes can stand for thousands of events, so give `max_events`
// if they come from someone that you don't trust.
pub fn Archive.open(bytes: [u8], max_events: Size = system.default_decode_limit) -> Archive
    fails OpenError {
  contents = container.read(bytes, max_events)
  streams =
    contents.streams.map(blocks => parallel.map(blocks, block => read_block(block, contents.tick)))
  Archive { bytes, tick: contents.tick, streams }
}

fn read_block(packed: PackedBlock, tick: TickSize) -> Block fails OpenError {
  pieces = block_format.read(packed.bytes, packed.size) catch _ { fail :damaged }
  tally = Tally.of(pieces)

  // Every time has to be one that a Moment can hold.
  last = windows.max_micros / tick
  if tally.count_before(last + 1) - tally.count_before(-last) != packed.size { fail :damaged }
  Block { size: packed.size, pieces, tally }
}

// The bytes to save.
pub fn Archive.bytes(self) -> [u8] { @bytes }

// The number of events of a kind.
pub fn Archive.size(self, kind: Kind) -> Int { @streams[Int(kind)].sum(block => block.size) }

// Counts the events of a kind at `from` or later and before `until`, without decoding them.
pub fn Archive.count(self, kind: Kind, from: Moment, until: Moment) -> Int {
  claim never allocates
  claim never uses Piece.decode

  if until <= from { return 0 }
  @count_before(kind, until.micros()) - @count_before(kind, from.micros())
}

// Counts the events of a kind in each of `buckets` periods of the same width, one after another.
pub fn Archive.histogram(
  self,
  kind: Kind,
  from: Moment,
  width: Duration,
  buckets: Size,
) -> List<Int> {
  require width > 0s
  claim result.size == buckets
  claim never uses Piece.decode

  var counts = List<Int>(), edge = from.micros(), earlier = @count_before(kind, edge)
  for _ in 0..buckets {
    // There are no events past the last Moment, so the edge needn't go further.
    edge = min(edge + width.micros(), windows.max_micros + 1)
    total = @count_before(kind, edge)
    counts.push(total - earlier)
    earlier = total
  }

  counts
}

fn Archive.count_before(self, kind: Kind, micros: Int) -> Int {
  limit = micros.ceil_div(@tick)
  @streams[Int(kind)].sum(block => block.tally.count_before(limit))
}

// Decodes the times of one kind's events, in the order of their rows.
pub fn Archive.times(self, kind: Kind) -> List<Moment> {
  blocks = @streams[Int(kind)]
  var times = List.filled(@size(kind), Moment.epoch())
  bounds = List.filled_by(blocks.size + 1, block => min(block * block_size, times.size))
  parallel.parts(edit times, bounds, (block, edit part) => blocks[block].expand(@tick, edit part))
  times
}

fn Block.expand(self, tick: TickSize, edit out: [Moment]) {
  var ticks = List<Int>()
  ticks.reserve(@size)
  for piece in @pieces { piece.decode(edit ticks) }
  for row, time in ticks {
    out[row] = Moment.checked_from_micros(time * tick) else panic("open checked every time")
  }
}

// Decodes the time of every row. The archive holds only times, so it needs the rows' kinds, in the
// order in which they were packed.
pub fn Archive.unpack(self, kinds: [Kind]) -> List<Moment> fails KindMismatch {
  for kind in Kind.all {
    given = kinds.count(other => other == kind)
    if given != @size(kind) { fail KindMismatch { kind, given, stored: @size(kind) } }
  }

  streams = Kind.all.map(kind => @times(kind))
  var taken = [0; container.stream_count]
  kinds.map(kind => {
    taken[Int(kind)] += 1
    streams[Int(kind)][taken[Int(kind)] - 1]
  })
}
