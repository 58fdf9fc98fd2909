// Terms and lemmas that only the proofs of mailtimes.stet use.

part of mailtimes

spec fn is_packing(contents: Contents, kinds: [Kind], allowed: [Window]) -> Bool {
  container.is_writable(contents)
    and kinds.size == allowed.size
    and are_readable(contents)
    and every kind: Kind {
      container.events_in(contents.streams[Int(kind)]) == rows_of(kinds, kind)
    }
    and every row, kind in kinds {
      allowed[row].earliest
        <= stream.stored_micros(contents.streams[Int(kind)])[rows_of(kinds[..row], kind)]
        <= allowed[row].latest
    }
}

spec fn are_readable(contents: Contents) -> Bool {
  every blocks in contents.streams { stream.are_readable(blocks) }
}

spec fn Archive.has_contents(self, contents: Contents) -> Bool {
  @unit == contents.unit and contents.streams.size == container.stream_count and every kind: Kind {
    @micros(kind) == stream.stored_micros(contents.streams[Int(kind)])
  }
}

proof fn every_row_has_a_kind(kinds: [Kind]) {
  claim rows_of(kinds, :attempt) + rows_of(kinds, :delay) + rows_of(kinds, :acceptance)
    == kinds.size
}

// Whether each of the first `count` rows is in its kind's list, in order.
spec fn are_rows_by_kind(lists: [List<Size>], kinds: [Kind], count: Int) -> Bool {
  lists.size == container.stream_count
    and 0 <= count <= kinds.size
    and every rows in lists {
      every row in rows { row < count }
    }
    and every kind: Kind { lists[Int(kind)].size == rows_of(kinds[..count], kind) }
    and every row in 0..count {
      lists[Int(kinds[row])].get(rows_of(kinds[..row], kinds[row])) == row
    }
}

spec fn Archive.is_inside(self, kinds: [Kind], allowed: [Window]) -> Bool {
  kinds.size == allowed.size
    and every kind: Kind { @size(kind) == rows_of(kinds, kind) }
    and every row, kind in kinds {
      @streams[Int(kind)].micros().get(rows_of(kinds[..row], kind)) is some(time)
        and allowed[row].earliest <= time <= allowed[row].latest
    }
}

// Whether `micros` has a time for each event of the kind, in order, that's in the event's interval.
spec fn keeps_intervals(events: [Event], micros: [Int], kind: Kind, interval: Duration) -> Bool {
  opaque

  kinds = events.map(event => event.kind)
  micros.size == rows_of(kinds, kind) and every row, event in events {
    if event.kind == kind {
      micros.get(rows_of(kinds[..row], kind)) is some(time)
        and is_same_interval(event.time.micros(), time, interval)
    }
  }
}

proof fn safe_windows_keep_minutes(
  archive: Archive,
  events: [Event],
  allowed: [Window],
  leeway: Leeway,
  kind: Kind,
) {
  require archive.is_inside(events.map(event => event.kind), allowed)
  require every row, event in events { windows.is_safe(allowed[row], event.time, leeway) }
  claim keeps_intervals(events, archive.streams[Int(kind)].micros(), kind, 1m)
}

proof fn same_intervals(
  events: [Event],
  micros: [Int],
  kind: Kind,
  interval: Duration,
  from: Moment,
  until: Moment,
  count: Int,
) {
  require starts_interval(from, interval), starts_interval(until, interval)
  require keeps_intervals(events, micros, kind, interval), 0 <= count <= events.size
  decreases count

  spec taken = rows_of(events.map(event => event.kind)[..count], kind)
  claim taken <= micros.size and (count < events.size or taken == micros.size)
  claim micros[..taken].count(time => from.micros() <= time < until.micros())
    == events[..count].count(event => event.kind == kind and from <= event.time < until)

  if count > 0 {
    same_intervals(events, micros, kind, interval, from, until, count - 1)
    last = events[count - 1]
    if last.kind == kind {
      same_side(last.time.micros(), micros[taken - 1], interval, from)
      same_side(last.time.micros(), micros[taken - 1], interval, until)
    }
  }
}

proof fn same_side(a: Int, b: Int, interval: Duration, edge: Moment) {
  require is_same_interval(a, b, interval), starts_interval(edge, interval)
  claim (a < edge.micros()) == (b < edge.micros())
}
