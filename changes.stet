// Keeps an archive up to date. Each call gives a new archive, and never moves a stored event.

part of mailtimes

// `Clash { link }` says that no choice of times can keep all of a batch's links. It has the
// position of a link to a stored row that's part of the clash.
pub type Clash = pushing.Clash

// A link names two stored rows, which can't move to suit it. `link` is the position of the first.
pub data BothStored { link: Size }

BothStored is Shown {
  fn text(self) -> Text {
    "link {@link} is between two stored rows, and a batch's rows are numbered on from those"
  }
}

// A row that was to be removed isn't in the archive.
pub data NoSuchRow { row: Int }

NoSuchRow is Shown {
  fn text(self) -> Text { "the archive has no row {@row}" }
}

// What's left of an archive, and the rows that went, in rising order and by their old numbers.
pub data Removal { archive: Archive, rows: List<Int> }

// Returns the archive with a batch of events after its rows. `kinds` has the kind of every stored
// row, and links number the new rows on from those. The batch gets every promise of `pack`, with
// its own tolerance and reporting interval. If a link has one stored row, its later event comes
// back strictly after its earlier one, and if it has two, the batch is refused.
pub fn Archive.add(
  self,
  kinds: [Kind],
  events: [Event],
  links: [Link],
  tolerance: Duration,
  interval: Duration = 1m,
) -> Archive fails KindMismatch | PackError | BothStored | Clash {
  spec stored = @row_micros(kinds)
  spec all_kinds = kinds + events.map(event => event.kind)
  spec unit = min(@unit, unit_of(events.map(event => event.time)))
  spec is_valid = @has_totals(kinds)
    and tolerance >= 0s
    and interval > 0s
    and every link in links { max(link.earlier, link.later) < all_kinds.size }

  // The stored rows keep their times, and the new ones keep every promise.
  claim if succeeds { is_valid and result.has_totals(all_kinds) }
  claim if succeeds { result.row_micros(all_kinds)[..kinds.size] == stored }
  claim if succeeds {
    moved = result.row_micros(all_kinds)[kinds.size..]
    is_added(stored, events, links, Leeway { tolerance, interval }, moved)
  }

  claim if succeeds { result.unit == unit and result.is_saved() }

  // A valid batch is accepted if any choice of times in the unit would do.
  claim every moved: List<Int> {
    if is_valid
        and is_added(stored, events, links, Leeway { tolerance, interval }, moved)
        and pushing.are_whole_ticks(moved, unit) {
      succeeds
    }
  }

  // Otherwise it's refused for its first link between stored rows, or else for a clash.
  claim if is_valid and fails {
    if links.find_where(link => max(link.earlier, link.later) < kinds.size) is some(first) {
      fails BothStored { link } and link == first
    } else {
      fails Clash { link } and link < links.size and is_crossing(links[link], kinds.size)
    }
  }

  claim never panics except [stream.too_many_blocks]
  claim terminates

  @check_totals(kinds)
  check_log(kinds.size + events.size, links, tolerance, interval)
  if links.find_where(link => max(link.earlier, link.later) < kinds.size) is some(link) {
    fail BothStored { link }
  }

  leeway = Leeway { tolerance, interval }
  new_kinds = events.map(event => event.kind)
  times = events.map(event => event.time)
  rules = @rules_of(kinds, links)
  (allowed, tick) = windows_for_batch(times, rules, leeway, @unit)
  batch = write_checked(encode(new_kinds, allowed, tick), new_kinds, allowed)
  proof rows_in_streams(batch, new_kinds)
  proof pushing.safe_windows_keep_promises(
    batch.row_micros(new_kinds),
    allowed,
    times,
    rules,
    leeway,
    tick,
  )
  joined = @join(batch)
  proof joined_rows(self, kinds, batch, new_kinds, joined)
  joined
}

// Whether giving a batch the times `moved` keeps every promise of `add`.
spec fn is_added(
  stored: [Int],
  events: [Event],
  links: [Link],
  leeway: Leeway,
  moved: [Int],
) -> Bool {
  opaque

  moved.size == events.size
    and every row, event in events { is_close(event.time.micros(), moved[row], leeway) }
    and every link in links { is_link_kept(link, stored, events, moved) }
}

// A link only counts as kept if `add` saw to it, which it can't for two stored rows.
spec fn is_link_kept(link: Link, stored: [Int], events: [Event], moved: [Int]) -> Bool {
  all = stored + moved
  if moved.size != events.size or max(link.earlier, link.later) >= all.size { return false }

  (a, b) = (link.earlier - stored.size, link.later - stored.size)
  if a < 0 and b < 0 { return false }
  if a < 0 or b < 0 { return all[link.earlier] < all[link.later] }
  is_same_order(events[a].time.micros(), events[b].time.micros(), moved[a], moved[b])
}

fn is_crossing(link: Link, stored_rows: Size) -> Bool {
  (link.earlier < stored_rows) != (link.later < stored_rows)
}

// Returns a batch's windows and its tick. That's the batch's own, as it would be for `pack`, unless
// its links can only be kept in the archive's finer unit.
fn windows_for_batch(
  times: [Moment],
  rules: [Rule],
  leeway: Leeway,
  unit: TickSize,
) -> (List<Window>, TickSize) fails Clash {
  spec finest = min(unit, unit_of(times))
  proved require container.tick_sizes.has(unit)
  proved require every rule in rules { rule.is_in(times.size) }
  claim if succeeds {
    container.tick_sizes.has(result.1) and min(unit, result.1) == finest
  }

  claim if succeeds { pushing.are_safe(result.0, times, rules, leeway, result.1) }

  claim if fails Clash { link } { pushing.names_stored_row(rules, link) }
  claim every moved: List<Int> {
    if pushing.is_choice(moved, times, rules, leeway, finest) { succeeds }
  }

  tick = coarsest_tick(times)
  allowed = pushing.of_batch(times, rules, leeway, tick) catch clash {
    if tick <= unit { fail clash }
    return (pushing.of_batch(times, rules, leeway, unit), unit)
  }

  (allowed, tick)
}

fn Archive.rules_of(self, kinds: [Kind], links: [Link]) -> List<Rule> {
  proved require @has_totals(kinds)
  proved require every link in links { max(link.earlier, link.later) >= kinds.size }
  claim are_rules(result, links, @row_micros(kinds))

  size = kinds.size
  crossing = links.filter(link => is_crossing(link, size))
  stored = @look_up(kinds, crossing.map(link => min(link.earlier, link.later)))
  links.map(link => match (link.earlier < size, link.later < size) {
    (false, false) => Rule.between(Link { earlier: link.earlier - size, later: link.later - size })
    (true, false) => Rule.after(link.later - size, stored[link.earlier])
    (false, true) => Rule.before(link.earlier - size, stored[link.later])
    (true, true) => never
  })
}

// Returns the times of a few stored rows, without unpacking them all.
fn Archive.look_up(self, kinds: [Kind], rows: [Size]) -> Map<Size, Moment> {
  spec stored = @row_micros(kinds)
  proved require @has_totals(kinds) and every row in rows { row < kinds.size }
  claim every row in rows { result.has(row) }
  claim every row, time in result { stored.get(row) == time.micros() }

  proof rows_in_streams(self, kinds)
  by_kind = Kind.all.map(kind => sorted_rows_of_kind(rows, kinds, kind))

  // The parallel loop below only knows what's stated here.
  prove every wanted in by_kind {
    wanted.is_sorted() and every row in wanted { row < kinds.size }
  }

  positions = parallel.map(Kind.all, kind => positions_in_stream(kinds, kind, by_kind[Int(kind)]))

  var found = Map<Size, Moment>()
  for done, wanted in by_kind {
    times = @streams[done].times_at(positions[done])
    for at, row in wanted {
      invariant every other in rows { Int(kinds[other]) >= done or found.has(other) }
      invariant every other in wanted[..at] { found.has(other) }

      found[row] = times[at]
    }
  }

  found
}

fn sorted_rows_of_kind(rows: [Size], kinds: [Kind], kind: Kind) -> List<Size> {
  proved require every row in rows { row < kinds.size }
  claim result.is_sorted() and every row in result { row < kinds.size and kinds[row] == kind }
  claim every row in rows { kinds[row] != kind or result.has(row) }

  rows.filter(row => kinds[row] == kind).sorted()
}

// Returns how many rows of the kind come before each of these, which are in rising order.
fn positions_in_stream(kinds: [Kind], kind: Kind, rows: [Size]) -> List<Size> {
  proved require rows.is_sorted() and every row in rows { row < kinds.size }
  claim result.size == rows.size
    and every at, row in rows { result[at] == rows_of(kinds[..row], kind) }

  var positions = List<Size>(), from = 0, position = 0
  for at, row in rows {
    invariant from == (if at == 0 { 0 } else { rows[at - 1] })
      and position == rows_of(kinds[..from], kind)

    position += count_rows(kinds[from..row], kind)
    positions.push(position)
    from = row
  }

  positions
}

// Returns an archive of this one's rows and then the other's, in the finer of their units.
pub fn Archive.join(self, other: Archive) -> Archive {
  claim every kind: Kind { result.micros(kind) == @micros(kind) + other.micros(kind) }
  claim result.unit == min(@unit, other.unit) and result.is_saved()
  claim never panics except [stream.too_many_blocks]
  claim terminates

  streams = List.filled_by(container.stream_count, at => @streams[at].join(other.streams[at]))
  Archive.of(min(@unit, other.unit), streams)
}

// Each row of a joined archive has the time that it had.
pub proof fn join_keeps_rows(first: Archive, kinds: [Kind], second: Archive, more: [Kind]) {
  require first.has_totals(kinds), second.has_totals(more)
  claim if first.join(second) returns both {
    both.has_totals(kinds + more)
      and both.row_micros(kinds + more) == first.row_micros(kinds) + second.row_micros(more)
  }

  if first.join(second) returns both { joined_rows(first, kinds, second, more, both) }
}

// Returns the archive without these rows, which may be in any order and may be repeated. The rest
// keep their order, and are numbered afresh. `kinds` has the kind of every stored row.
pub fn Archive.remove(self, kinds: [Kind], rows: [Int]) -> Archive fails KindMismatch | NoSuchRow {
  claim succeeds == (@has_totals(kinds) and every row in rows { 0 <= row < kinds.size })
  claim if succeeds { result.is_rest_of(self, kinds, rows) }
  claim never panics
  claim terminates

  @check_totals(kinds)
  if rows.first_where(row => not (0 <= row < kinds.size)) is some(row) { fail NoSuchRow { row } }

  is_gone = mark(rows, kinds.size)
  by_kind = split_by_kind(is_gone, kinds)
  streams =
    List.filled_by(container.stream_count, at => trimming.without(@streams[at], by_kind[at]))
  left = Archive.of(@unit, streams)
  proof remaining_rows(self, kinds, is_gone, left)
  left
}

// Whether this has the other rows of `whole`, in order and with their times, and in the same unit.
spec fn Archive.is_rest_of(self, whole: Archive, kinds: [Kind], rows: [Int]) -> Bool {
  is_gone = range_list(0, kinds.size).map(row => rows.has(row))
  @has_totals(kept(kinds, is_gone))
    and @row_micros(kept(kinds, is_gone)) == kept(whole.row_micros(kinds), is_gone)
    and @unit == whole.unit
    and @is_saved()
}

fn mark(rows: [Int], size: Size) -> List<Bool> {
  proved require every row in rows { 0 <= row < size }
  claim result == range_list(0, size).map(row => rows.has(row))

  var is_listed = List.filled(size, false)
  for row in rows { is_listed[row] = true }

  is_listed
}

fn split_by_kind(marks: [Bool], kinds: [Kind]) -> List<List<Bool>> {
  proved require marks.size == kinds.size
  claim result.size == container.stream_count
  claim every kind: Kind { result[Int(kind)] == of_kind(marks, kinds, kind) }

  var lists = List.filled(container.stream_count, List<Bool>())
  for row, kind in kinds {
    invariant every other: Kind {
      lists[Int(other)] == of_kind(marks[..row], kinds[..row], other)
    }

    lists[Int(kind)].push(marks[row])
  }

  lists
}

// Removes every row whose stored time is before the cutoff.
pub fn Archive.remove_before(self, kinds: [Kind], cutoff: Moment) -> Removal fails KindMismatch {
  claim succeeds == @has_totals(kinds)
  claim if succeeds {
    result.rows
      == range_list(0, kinds.size).filter(row => @row_micros(kinds)[row] < cutoff.micros())
  }

  claim if succeeds { result.archive.is_rest_of(self, kinds, result.rows) }
  claim never panics
  claim terminates

  times = @unpack(kinds)
  proof unpack_gives_row_micros(self, kinds)
  var rows = List<Int>()
  for row, time in times {
    invariant rows == range_list(0, row).filter(done => @row_micros(kinds)[done] < cutoff.micros())

    if time < cutoff { rows.push(row) }
  }

  archive = @remove(kinds, rows) catch _ { panic("the rows were just unpacked") }
  Removal { archive, rows }
}

fn Archive.of(unit: TickSize, take streams: List<Stream>) -> Archive {
  proved require streams.size == container.stream_count and container.tick_sizes.has(unit)
  proved require every events in streams { events.is_in_unit(unit) }
  claim result.unit == unit and result.streams == streams and result.is_saved()

  contents = Contents { unit, streams: streams.map(events => events.packed()) }
  archive = Archive { bytes: container.write(contents), unit, streams }
  prove archive.has_contents(contents) and are_readable(contents)
  prove contents.events() == archive.total()
  archive
}

spec fn Archive.micros(self, kind: Kind) -> [Int] { @streams[Int(kind)].micros() }

// Whether the bytes hold the archive's unit and times, under any limit that has room for them.
spec fn Archive.is_saved(self) -> Bool {
  every limit: Size {
    if limit >= @total() {
      container.read(@bytes, limit) returns contents
        and are_readable(contents)
        and @has_contents(contents)
    }
  }
}

// A changed archive's bytes open with the same unit and the same times.
pub proof fn saved_bytes_open(archive: Archive, limit: Size, kind: Kind) {
  require archive.is_saved(), limit >= archive.total()
  claim Archive.open(archive.bytes(), limit).unit == archive.unit
  claim Archive.open(archive.bytes(), limit).micros(kind) == archive.micros(kind)
}
