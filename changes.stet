// Keeps an archive up to date. Each call gives a new archive, and never moves a stored event.

part of mailtimes

// `Clash { link }` says that no choice of times can keep all of a batch's links. It has the
// position of a link to a stored row that's part of the clash.
pub type Clash = pushing.Clash

// A row that was to be removed isn't in the archive.
pub data NoSuchRow { row: Int }

NoSuchRow is Shown {
  fn text(self) -> Text { "the archive has no row {@row}" }
}

// What's left of an archive, and the rows that went, in rising order and by their old numbers.
pub data Removal { archive: Archive, rows: List<Int> }

// Returns the archive with a batch of events after its rows. `kinds` has the kind of every stored
// row, and links number the new rows on from those. The batch gets every promise of `pack`. If a
// link has one stored row, its later event comes back strictly after its earlier one, and if it has
// two, it's ignored.
pub fn Archive.add(
  self,
  kinds: [Kind],
  events: [Event],
  links: [Link],
  tolerance: Duration,
) -> Archive fails KindMismatch | PackError | Clash {
  @check_totals(kinds)
  check_log(kinds.size + events.size, links, tolerance)

  new_kinds = events.map(event => event.kind)
  times = events.map(event => event.time)
  (allowed, tick) = place(times, @rules_of(kinds, links), tolerance, @unit)
  @join(write_checked(encode(new_kinds, allowed, tick), new_kinds, allowed))
}

// Returns a batch's windows and its tick. That's the batch's own, as it would be for `pack`, unless
// its links can only be kept in the archive's finer unit.
fn place(
  times: [Moment],
  rules: [Rule],
  tolerance: Duration,
  unit: TickSize,
) -> (List<Window>, TickSize) fails Clash {
  tick = coarsest_tick(times)
  allowed = pushing.of_batch(times, rules, tolerance, tick) catch clash {
    if tick <= unit { fail clash }
    return (pushing.of_batch(times, rules, tolerance, unit), unit)
  }

  (allowed, tick)
}

fn Archive.rules_of(self, kinds: [Kind], links: [Link]) -> List<Rule> {
  size = kinds.size
  crossing = links.filter(link => (link.earlier < size) != (link.later < size))
  stored = @look_up(kinds, crossing.map(link => min(link.earlier, link.later)))
  links.map(link => match (link.earlier < size, link.later < size) {
    (false, false) => Rule.between(Link { earlier: link.earlier - size, later: link.later - size })
    (true, false) => Rule.after(link.later - size, stored[link.earlier])
    (false, true) => Rule.before(link.earlier - size, stored[link.later])
    (true, true) => Rule.ignored
  })
}

// Returns the times of a few stored rows, without unpacking them all.
fn Archive.look_up(self, kinds: [Kind], rows: [Size]) -> Map<Size, Moment> {
  var found = Map<Size, Moment>()
  for kind in Kind.all {
    wanted = rows.filter(row => kinds[row] == kind).sorted()
    times = @streams[Int(kind)].times_at(positions_in_stream(kinds, kind, wanted))
    for at, row in wanted { found[row] = times[at] }
  }

  found
}

// Returns how many rows of the kind come before each of these, which are in rising order.
fn positions_in_stream(kinds: [Kind], kind: Kind, rows: [Size]) -> List<Size> {
  var positions = List<Size>(), from = 0, position = 0
  for row in rows {
    position += kinds[from..row].count(other => other == kind)
    positions.push(position)
    from = row
  }

  positions
}

// Returns an archive of this one's rows and then the other's, in the finer of their units.
pub fn Archive.join(self, other: Archive) -> Archive {
  claim every kind: Kind { result.micros(kind) == @micros(kind) + other.micros(kind) }
  claim result.unit == min(@unit, other.unit)
  claim result.is_saved()

  streams = List.filled_by(container.stream_count, at => @streams[at].join(other.streams[at]))
  Archive.of(min(@unit, other.unit), streams)
}

// Returns the archive without these rows, which may be in any order and may be repeated. The rest
// keep their order, and are numbered afresh. `kinds` has the kind of every stored row.
pub fn Archive.remove(self, kinds: [Kind], rows: [Int]) -> Archive fails KindMismatch | NoSuchRow {
  @check_totals(kinds)
  if rows.first_where(row => not (0 <= row < kinds.size)) is some(row) { fail NoSuchRow { row } }

  var is_gone = List.filled(kinds.size, false)
  for row in rows { is_gone[row] = true }

  var by_kind = List.filled(container.stream_count, List<Bool>())
  for row, kind in kinds { by_kind[Int(kind)].push(is_gone[row]) }

  streams = List.filled_by(container.stream_count, at => @streams[at].without(by_kind[at]))
  Archive.of(@unit, streams)
}

// Removes every row whose stored time is before the cutoff.
pub fn Archive.remove_before(self, kinds: [Kind], cutoff: Moment) -> Removal fails KindMismatch {
  var rows = List<Int>()
  for row, time in @unpack(kinds) {
    if time < cutoff { rows.push(row) }
  }

  archive = @remove(kinds, rows) catch _ { panic("the rows were just unpacked") }
  Removal { archive, rows }
}

fn Archive.of(unit: TickSize, take streams: List<Stream>) -> Archive {
  proved require streams.size == container.stream_count and container.tick_sizes.has(unit)
  proved require every events in streams { events.is_in_unit(unit) }
  claim result.unit == unit and result.streams == streams and result.is_saved()

  bytes = container.write(Contents { unit, streams: streams.map(events => events.packed()) })
  Archive { bytes, unit, streams }
}

spec fn Archive.micros(self, kind: Kind) -> [Int] { @streams[Int(kind)].micros() }

// Whether the saved bytes open with the same unit and times, under any limit that has room for
// them.
spec fn Archive.is_saved(self) -> Bool {
  every limit: Size {
    if limit >= @total() { @is_saved_under(limit) }
  }
}

spec fn Archive.is_saved_under(self, limit: Size) -> Bool {
  Archive.open(@bytes(), limit) returns again
    and again.unit == @unit
    and every kind: Kind { again.micros(kind) == @micros(kind) }
}
