// Packs five million events of each sort of traffic, with a reporting interval and without. It
// checks every promise, and that the archives haven't grown.

import mailtimes { Archive, Kind }
import ../bench/traffic { Log, Traffic }
import ./checks { check_times }

const size = 5_000_000
const tolerance = 1s
const interval = 10s

table most_bits_per_event(shape: Traffic) -> F64 {
  :campaign   => 0.02
  :busy       => 0.035
  :light      => 1.7
  :sparse     => 7.8
  :throttled  => 0.4
  :stuck      => 0.005
  :greylisted => 0.005
  :deferred   => 0.8
}

table most_bits_with_interval(shape: Traffic) -> F64 {
  :campaign   => 0.04
  :busy       => 0.07
  :light      => 1.9
  :sparse     => 8.1
  :throttled  => 0.41
  :stuck      => 0.11
  :greylisted => 0.07
  :deferred   => 0.9
}

fn main() {
  for shape in Traffic.all {
    log = traffic.generate(shape, size, 2)
    archive = Archive.open(mailtimes.pack(log.events, log.links, tolerance).bytes())
    bits = F64(archive.bytes().size * 8) / F64(log.events.size)
    if bits > most_bits_per_event(shape) { panic("{shape.name} takes {bits} bits an event") }
    moved = archive.unpack(log.events.map(event => event.kind))
    check_times(log.events, log.links, moved, tolerance)
    for kind in Kind.all { check_counts(archive, kind) }
    check_with_interval(shape, log)
  }
}

fn check_with_interval(shape: Traffic, log: Log) {
  archive = Archive.open(mailtimes.pack(log.events, log.links, tolerance, interval).bytes())
  bits = F64(archive.bytes().size * 8) / F64(log.events.size)
  if bits > most_bits_with_interval(shape) { panic("{shape.name} takes {bits} with an interval") }

  moved = archive.unpack(log.events.map(event => event.kind))
  check_times(log.events, log.links, moved, tolerance)
  for row, event in log.events {
    if moved[row].round_down(interval) != event.time.round_down(interval) {
      panic("row {row} left its interval")
    }
  }
}

// The buckets' width is odd, so that their edges fall inside runs and between ticks.
fn check_counts(archive: Archive, kind: Kind) {
  buckets = 20_000
  times = archive.times(kind)
  width = ((times.max() else return) - traffic.start) / buckets + 1001us
  var expected = List.filled(buckets, 0)
  for time in times { expected[(time - traffic.start) / width] += 1 }
  if archive.histogram(kind, traffic.start, width, buckets) != expected {
    panic("a count is wrong")
  }
}
