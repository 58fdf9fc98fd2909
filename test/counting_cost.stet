// Checks that opening an archive and counting from it don't expand its runs. It compares their
// times with that of decoding, so the machine's speed doesn't matter, and each limit is at least
// five times what's been measured.

import mailtimes { Archive, Event }
import random
import ../bench/traffic { Traffic }
import ./checks { fastest }

const size = 2_000_000
const queries = 100
const tries = 15

// A count that expanded even half of one block would take longer than decoding this many events.
const events_per_count = 10_000

// A histogram that has a bucket for nearly every event can't beat decoding, but should stay near
// it.
const decodings_per_histogram = 100

type Order = as_made | reversed | by_time | shuffled | in_shuffled_batches

fn main() {
  for shape in [Traffic.greylisted, :stuck] { check(shape) }
  for shape in Traffic.all {
    for order in Order.all { check_histograms(shape, order) }
  }
}

fn check(shape: Traffic) {
  log = traffic.generate(shape, size, 3)
  archive = mailtimes.pack(log.events, log.links, 1s)
  times = archive.times(:attempt)
  width = (times[times.size - 1] - traffic.start) / queries

  decoding = fastest(tries, () => archive.times(:attempt).count(time => time >= traffic.start))
  opening = fastest(tries, () => Archive.open(archive.bytes()).size(:attempt))
  counting = fastest(
    tries,
    () => List
      .filled_by(queries, i => {
        from = traffic.start + width * i
        archive.count(:attempt, from, from + width)
      })
      .sum(),
  )
  bucketing = fastest(tries, () => archive.histogram(:attempt, traffic.start, width, queries).sum())
  if opening > decoding {
    panic("{shape.name}: open took {opening}, and decoding {decoding}")
  }

  limit = decoding * (queries * events_per_count) / times.size
  if counting > limit {
    panic("{shape.name}: counts took {counting}, and may take {limit}")
  }

  if bucketing > limit {
    panic("{shape.name}: a histogram took {bucketing}, and may take {limit}")
  }
}

// However the rows are listed and however narrow the buckets are, a histogram stays near the cost
// of decoding the events and sorting them into its buckets.
fn check_histograms(shape: Traffic, order: Order) {
  events = in_order(traffic.generate(shape, 200_000, 3).events, order)
  archive = mailtimes.pack(events, [], 1s)
  span = (archive.times(:attempt).max() else panic("every log has attempts")) - traffic.start
  for buckets in [10, 1000, 100_000] {
    width = span / buckets + 1us
    decoding = fastest(tries, () => decoded_histogram(archive, width, buckets).sum())
    bucketing =
      fastest(tries, () => archive.histogram(:attempt, traffic.start, width, buckets).sum())
    if bucketing > decoding * decodings_per_histogram {
      panic("{shape.name}, {order.name}: {buckets} buckets took {bucketing}, not near {decoding}")
    }
  }
}

fn in_order(take events: List<Event>, order: Order) -> List<Event> {
  var rng = random.new(1)
  match order {
    :as_made => {}
    :reversed => events.reverse()
    :by_time => events.sort_by_int(event => event.time.micros())
    :shuffled => rng.shuffle(edit events)
    :in_shuffled_batches => {
      var batches = events.chunks(100).map(batch => copy batch)
      rng.shuffle(edit batches)
      return batches.flat_map(batch => batch)
    }
  }

  events
}

fn decoded_histogram(archive: Archive, width: Duration, buckets: Size) -> List<Int> {
  var counts = List.filled(buckets, 0)
  for time in archive.times(:attempt) { counts[(time - traffic.start) / width] += 1 }

  counts
}
