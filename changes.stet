// Keeps an archive up to date. Each call gives a new archive, and never moves a stored event.

part of mailtimes

// A row that was to be removed isn't in the archive.
pub data NoSuchRow { row: Int }

NoSuchRow is Shown {
  fn text(self) -> Text { "the archive has no row {@row}" }
}

// What's left of an archive, and the rows that went, in rising order and by their old numbers.
pub data Removal { archive: Archive, rows: List<Int> }

// Returns an archive of this one's rows and then the other's, in the finer of their units.
pub fn Archive.join(self, other: Archive) -> Archive {
  claim every kind: Kind { result.micros(kind) == @micros(kind) + other.micros(kind) }
  claim result.unit == min(@unit, other.unit)
  claim result.is_saved()

  streams = List.filled_by(container.stream_count, at => @streams[at].join(other.streams[at]))
  Archive.of(min(@unit, other.unit), streams)
}

// Returns the archive without these rows, which may be in any order and may be repeated. The rest
// keep their order, and are numbered afresh. `kinds` has the kind of every stored row.
pub fn Archive.remove(self, kinds: [Kind], rows: [Int]) -> Archive fails KindMismatch | NoSuchRow {
  @check_totals(kinds)
  if rows.first_where(row => not (0 <= row < kinds.size)) is some(row) { fail NoSuchRow { row } }

  var is_gone = List.filled(kinds.size, false)
  for row in rows { is_gone[row] = true }

  var by_kind = List.filled(container.stream_count, List<Bool>())
  for row, kind in kinds { by_kind[Int(kind)].push(is_gone[row]) }

  streams = List.filled_by(container.stream_count, at => @streams[at].without(by_kind[at]))
  Archive.of(@unit, streams)
}

// Removes every row whose stored time is before the cutoff.
pub fn Archive.remove_before(self, kinds: [Kind], cutoff: Moment) -> Removal fails KindMismatch {
  var rows = List<Int>()
  for row, time in @unpack(kinds) {
    if time < cutoff { rows.push(row) }
  }

  archive = @remove(kinds, rows) catch _ { panic("the rows were just unpacked") }
  Removal { archive, rows }
}

fn Archive.of(unit: TickSize, take streams: List<Stream>) -> Archive {
  proved require streams.size == container.stream_count and container.tick_sizes.has(unit)
  proved require every events in streams { events.is_in_unit(unit) }
  claim result.unit == unit and result.streams == streams and result.is_saved()

  bytes = container.write(Contents { unit, streams: streams.map(events => events.packed()) })
  Archive { bytes, unit, streams }
}

spec fn Archive.micros(self, kind: Kind) -> [Int] { @streams[Int(kind)].micros() }

// Whether the saved bytes open with the same unit and times, under any limit that has room for
// them.
spec fn Archive.is_saved(self) -> Bool {
  every limit: Size {
    if limit >= @total() { @is_saved_under(limit) }
  }
}

spec fn Archive.is_saved_under(self, limit: Size) -> Bool {
  Archive.open(@bytes(), limit) returns again
    and again.unit == @unit
    and every kind: Kind { again.micros(kind) == @micros(kind) }
}
