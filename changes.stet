// Keeps an archive up to date. Each call gives a new archive, and never moves a stored event.

part of mailtimes

// Returns an archive of this one's rows and then the other's, in the finer of their units.
pub fn Archive.join(self, other: Archive) -> Archive {
  claim every kind: Kind { result.micros(kind) == @micros(kind) + other.micros(kind) }
  claim result.unit == min(@unit, other.unit)
  claim result.is_saved()

  streams = List.filled_by(container.stream_count, at => @streams[at].join(other.streams[at]))
  Archive.of(min(@unit, other.unit), streams)
}

fn Archive.of(unit: TickSize, take streams: List<Stream>) -> Archive {
  proved require streams.size == container.stream_count and container.tick_sizes.has(unit)
  proved require every events in streams { events.is_in_unit(unit) }
  claim result.unit == unit and result.streams == streams and result.is_saved()

  bytes = container.write(Contents { unit, streams: streams.map(events => events.packed()) })
  Archive { bytes, unit, streams }
}

spec fn Archive.micros(self, kind: Kind) -> [Int] { @streams[Int(kind)].micros() }

// Whether the saved bytes open with the same unit and times, under any limit that has room for
// them.
spec fn Archive.is_saved(self) -> Bool {
  every limit: Size {
    if limit >= @total() { @is_saved_under(limit) }
  }
}

spec fn Archive.is_saved_under(self, limit: Size) -> Bool {
  Archive.open(@bytes(), limit) returns again
    and again.unit == @unit
    and every kind: Kind { again.micros(kind) == @micros(kind) }
}
