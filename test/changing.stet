// Builds large archives a batch at a time, by adding and by joining, and checks their times, their
// sizes and the speed of a small batch.

import mailtimes { Archive, Event, Kind, Link }
import ../bench/traffic { Log, Traffic }
import ./checks { check_times, fastest }

const tolerance = 1s

fn main() {
  check(:busy, 10_000_000, 1h)

  // These cuts aren't between minutes, so stored events push new ones along.
  check(:campaign, 1_000_000, 7300ms)
  check(:light, 1_000_000, 1000s)
  check(:sparse, 200_000, 3h)
}

fn check(shape: Traffic, size: Size, period: Duration) {
  log = still_going(shape, size)
  kinds = log.events.map(event => event.kind)
  var added = mailtimes.pack([], [], 0s), joined = copy added, apart = 0, from = 0
  for batch in log.events.chunks_by(event => (event.time - traffic.start) / period) {
    links = links_into(log, from, from + batch.size)
    part = mailtimes.pack(batch, within(links, from), tolerance)
    apart += part.bytes().size
    joined = joined.join(part)
    added = added.add(kinds[..from], batch, links, tolerance)
    from += batch.size
  }

  // A join isn't told of the links between its parts.
  check_times(log.events, log.links, Archive.open(added.bytes()).unpack(kinds), tolerance)
  check_times(log.events, [], Archive.open(joined.bytes()).unpack(kinds), tolerance)

  for archive in [added, joined] {
    if archive.bytes().size * 10 > apart * 11 { panic("{shape.name} grew by over a tenth") }

    left = archive.remove(kinds, List.filled_by(kinds.size / 2, row => row))
    if left.bytes().size * 3 > archive.bytes().size * 2 { panic("{shape.name} didn't shrink") }
    if left.unpack(kinds[kinds.size / 2..]) != archive.unpack(kinds)[kinds.size / 2..] {
      panic("removing rows of {shape.name} moved others")
    }
  }

  if size == 10_000_000 { check_speed(log, kinds, added) }
}

// A made-up log ends with a long tail of stray retries, which can take most of its bytes.
fn still_going(shape: Traffic, size: Size) -> Log {
  log = traffic.generate(shape, size + size / 5, 4)
  Log { events: log.events[..size], links: links_into(log, 0, size) }
}

// The log's links are in the order of their later rows.
fn links_into(log: Log, from: Int, until: Int) -> [Link] {
  first = log.links.partition_point(link => link.later < from)
  log.links[first..log.links.partition_point(link => link.later < until)]
}

fn within(links: [Link], from: Int) -> List<Link> {
  links
    .filter(link => link.earlier >= from)
    .map(link => Link { earlier: link.earlier - from, later: link.later - from })
}

// The batch follows stored rows in every block, which is the slowest that its links can be.
fn check_speed(log: Log, kinds: [Kind], archive: Archive) {
  last = log.events[kinds.size - 1].time
  batch = List.filled_by(1000, i => Event { kind: Kind.all[i % 3], time: last + 1m + 7ms * i })
  links = List.filled_by(1000, i => Link { earlier: i * 9973, later: kinds.size + i })
  packing = fastest(2, () => mailtimes.pack(log.events, log.links, tolerance).size(:attempt))
  adding = fastest(15, () => archive.add(kinds, batch, links, tolerance).size(:attempt))
  if adding * 5 >= packing { panic("adding took {adding}, and packing {packing}") }
}
