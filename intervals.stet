// Shows that a count over whole reporting intervals is that of the originals that remain. Packing
// leaves each row in its interval, each change keeps it there, and that's all that a count needs.

part of mailtimes

// Whether the archive has a row for each of these originals, that's in the original's interval.
spec fn Archive.is_true_to(self, events: [Event], interval: Duration) -> Bool {
  kinds = kinds_of(events)
  @has_totals(kinds) and are_in_intervals(@row_micros(kinds), events, interval)
}

spec fn are_in_intervals(micros: [Int], events: [Event], interval: Duration) -> Bool {
  micros.size == events.size
    and every row, event in events { is_same_interval(event.time.micros(), micros[row], interval) }
}

spec fn kinds_of(events: [Event]) -> [Kind] { events.map(event => event.kind) }

spec fn starts_interval(time: Moment, interval: Duration) -> Bool {
  interval > 0s and time.micros().floor_mod(interval.micros()) == 0
}

pub proof fn whole_intervals_count_what_remains(
  archive: Archive,
  events: [Event],
  interval: Duration,
  kind: Kind,
  from: Moment,
  until: Moment,
) {
  require archive.is_true_to(events, interval)
  require starts_interval(from, interval), starts_interval(until, interval)
  claim archive.count(kind, from, until)
    == events.count(event => event.kind == kind and from <= event.time < until)

  same_intervals(events, archive.micros(kind), kind, interval, from, until, events.size)
}

pub proof fn pack_keeps_intervals(
  events: [Event],
  links: [Link],
  tolerance: Duration,
  interval: Duration,
) {
  claim if pack(events, links, tolerance, interval) returns archive {
    archive.is_true_to(events, interval)
  }

  if pack(events, links, tolerance, interval) returns archive {
    unpack_gives_row_micros(archive, kinds_of(events))
  }
}

pub proof fn add_keeps_intervals(
  archive: Archive,
  events: [Event],
  batch: [Event],
  links: [Link],
  tolerance: Duration,
  interval: Duration,
) {
  require archive.is_true_to(events, interval)
  claim if archive.add(kinds_of(events), batch, links, tolerance, interval) returns grown {
    grown.is_true_to(events + batch, interval)
  }

  prove kinds_of(events + batch) == kinds_of(events) + kinds_of(batch)
}

pub proof fn join_keeps_intervals(
  first: Archive,
  events: [Event],
  second: Archive,
  more: [Event],
  interval: Duration,
) {
  require first.is_true_to(events, interval), second.is_true_to(more, interval)
  claim if first.join(second) returns both { both.is_true_to(events + more, interval) }

  join_keeps_rows(first, kinds_of(events), second, kinds_of(more))
}

// Both `remove` and `remove_before` claim that what's left `is_rest_of` the whole.
pub proof fn removal_keeps_intervals(
  whole: Archive,
  events: [Event],
  rows: [Int],
  left: Archive,
  interval: Duration,
) {
  spec is_gone = range_list(0, events.size).map(row => rows.has(row))

  require whole.is_true_to(events, interval), left.is_rest_of(whole, kinds_of(events), rows)

  claim left.is_true_to(kept(events, is_gone), interval)

  kept_in_intervals(whole.row_micros(kinds_of(events)), events, is_gone, interval)
}
