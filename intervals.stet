// Shows that a count over whole intervals is that of the originals that remain. Packing leaves each
// row in its interval, each change keeps it there, and that's all that a count needs.
//
// A minute is just one more interval, which `pack` and `add` keep whichever other they're given.

part of mailtimes

// Whether the archive has a row for each of these originals, that's in the original's interval.
spec fn Archive.is_true_to(self, events: [Event], interval: Duration) -> Bool {
  kinds = kinds_of(events)
  @has_totals(kinds) and are_in_intervals(@row_micros(kinds), events, interval)
}

spec fn are_in_intervals(micros: [Int], events: [Event], interval: Duration) -> Bool {
  micros.size == events.size
    and every row, event in events { is_same_interval(event.time.micros(), micros[row], interval) }
}

spec fn kinds_of(events: [Event]) -> [Kind] { events.map(event => event.kind) }

spec fn starts_interval(time: Moment, interval: Duration) -> Bool {
  interval > 0s and time.micros().floor_mod(interval.micros()) == 0
}

spec fn number_in_period(events: [Event], kind: Kind, from: Moment, until: Moment) -> Int {
  events.count(event => event.kind == kind and from <= event.time < until)
}

pub proof fn whole_intervals_count_what_remains(
  archive: Archive,
  events: [Event],
  interval: Duration,
  kind: Kind,
  from: Moment,
  until: Moment,
) {
  require archive.is_true_to(events, interval)
  require starts_interval(from, interval), starts_interval(until, interval)
  claim archive.count(kind, from, until) == number_in_period(events, kind, from, until)

  micros = archive.row_micros(kinds_of(events))
  whole_stream(archive, kinds_of(events), kind)
  same_counts(micros, events, interval, kind, from, until)
}

pub proof fn pack_keeps_intervals(
  events: [Event],
  links: [Link],
  tolerance: Duration,
  interval: Duration,
) {
  claim if pack(events, links, tolerance, interval) returns archive {
    archive.is_true_to(events, interval) and archive.is_true_to(events, 1m)
  }

  if pack(events, links, tolerance, interval) returns archive {
    unpack_gives_row_micros(archive, kinds_of(events))
  }
}

pub proof fn add_keeps_intervals(
  archive: Archive,
  events: [Event],
  batch: [Event],
  links: [Link],
  tolerance: Duration,
  interval: Duration,
) {
  claim every length in [interval, 1m] {
    if archive.is_true_to(events, length)
        and archive.add(kinds_of(events), batch, links, tolerance, interval) returns grown {
      grown.is_true_to(events + batch, length)
    }
  }

  prove kinds_of(events + batch) == kinds_of(events) + kinds_of(batch)
}

pub proof fn join_keeps_intervals(
  first: Archive,
  events: [Event],
  second: Archive,
  more: [Event],
  interval: Duration,
) {
  require first.is_true_to(events, interval), second.is_true_to(more, interval)
  claim if first.join(second) returns both { both.is_true_to(events + more, interval) }

  join_keeps_rows(first, kinds_of(events), second, kinds_of(more))
}

// Both `remove` and `remove_before` claim that what's left `is_rest_of` the whole.
pub proof fn removal_keeps_intervals(
  whole: Archive,
  events: [Event],
  rows: [Int],
  left: Archive,
  interval: Duration,
) {
  spec is_gone = range_list(0, events.size).map(row => rows.has(row))

  require whole.is_true_to(events, interval), left.is_rest_of(whole, kinds_of(events), rows)

  claim left.is_true_to(kept(events, is_gone), interval)

  kept_in_intervals(whole.row_micros(kinds_of(events)), events, is_gone, interval)
}

// These two are the steps above, put together for a minute. Callers' own proofs may cite them.
pub proof fn whole_minutes_count_what_remains(
  archive: Archive,
  events: [Event],
  kind: Kind,
  from: Moment,
  until: Moment,
) {
  require archive.is_true_to(events, 1m), starts_interval(from, 1m), starts_interval(until, 1m)
  claim archive.count(kind, from, until) == number_in_period(events, kind, from, until)

  whole_intervals_count_what_remains(archive, events, 1m, kind, from, until)
}

pub proof fn whole_minutes_count_the_originals(
  events: [Event],
  links: [Link],
  tolerance: Duration,
  interval: Duration,
  kind: Kind,
  from: Moment,
  until: Moment,
) {
  require starts_interval(from, 1m), starts_interval(until, 1m)
  claim if pack(events, links, tolerance, interval) returns archive {
    archive.count(kind, from, until) == number_in_period(events, kind, from, until)
  }

  pack_keeps_intervals(events, links, tolerance, interval)
  if pack(events, links, tolerance, interval) returns archive {
    whole_intervals_count_what_remains(archive, events, 1m, kind, from, until)
  }
}

// The rest of this file is lemmas for the claims above.

proof fn same_counts(
  micros: [Int],
  events: [Event],
  interval: Duration,
  kind: Kind,
  from: Moment,
  until: Moment,
) {
  require are_in_intervals(micros, events, interval)
  require starts_interval(from, interval), starts_interval(until, interval)
  decreases events.size
  claim of_kind(micros, kinds_of(events), kind)
      .count(time => from.micros() <= time < until.micros())
    == number_in_period(events, kind, from, until)

  last = events.size - 1
  if last >= 0 {
    same_counts(micros[..last], events[..last], interval, kind, from, until)
    same_side(events[last].time.micros(), micros[last], interval, from)
    same_side(events[last].time.micros(), micros[last], interval, until)
  }
}

proof fn same_side(a: Int, b: Int, interval: Duration, edge: Moment) {
  require is_same_interval(a, b, interval), starts_interval(edge, interval)
  claim (a < edge.micros()) == (b < edge.micros())
}

proof fn kept_in_intervals(micros: [Int], events: [Event], is_gone: [Bool], interval: Duration) {
  require are_in_intervals(micros, events, interval), is_gone.size == events.size
  decreases events.size
  claim kinds_of(kept(events, is_gone)) == kept(kinds_of(events), is_gone)
  claim are_in_intervals(kept(micros, is_gone), kept(events, is_gone), interval)

  last = events.size - 1
  if last >= 0 {
    kept_in_intervals(micros[..last], events[..last], is_gone[..last], interval)
  }
}
