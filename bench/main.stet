// Prints the size and speed of archives of made-up logs. Its arguments are the number of events in
// each log, and the tolerance and any reporting interval in milliseconds.

import mailtimes { Archive, Kind }
import unicode
import ./traffic { Traffic }

const queries = 10_000

fn main() -> u8 {
  var args = Env.args()
  if args.size == 2 { args.push("60000") }
  [events, tolerance, interval] = args else return usage()
  size = events.to_int() else return usage()
  tolerance_ms = tolerance.to_int() else return usage()
  interval_ms = interval.to_int() else return usage()
  if size < 1 or tolerance_ms < 0 or interval_ms < 1 { return usage() }

  var rows: List<List<Text>> = [["traffic", "bits/event", "pack", "open", "unpack", "a count"]]
  for shape in Traffic.all {
    rows.push(measure(shape, size, tolerance_ms * 1ms, interval_ms * 1ms))
  }

  Console.print(unicode.format_table(rows, [:left, :right, :right, :right, :right, :right]))
  0
}

fn usage() -> u8 {
  Log.line("usage: bench EVENTS TOLERANCE_MS [INTERVAL_MS]")
  2
}

fn measure(shape: Traffic, size: Size, tolerance: Duration, interval: Duration) -> List<Text> {
  log = traffic.generate(shape, size, 1)
  kinds = log.events.map(event => event.kind)

  began = Clock.monotonic()
  packed = mailtimes.pack(log.events, log.links, tolerance, interval)
  after_pack = Clock.monotonic()
  archive = Archive.open(packed.bytes())
  after_open = Clock.monotonic()
  times = archive.unpack(kinds)
  after_unpack = Clock.monotonic()

  // The periods are scattered over the log, so that they don't share a cache line.
  var counted = 0
  for i in 0..queries {
    from = times[i * 1_000_003 % times.size]
    counted += archive.count(kinds[i * 1_000_003 % times.size], from, from + 90s)
  }

  after_counts = Clock.monotonic()
  if counted < queries { panic("each period starts at an event") }
  [
    "{shape.name}: {shape.about}",
    (F64(archive.bytes().size * 8) / F64(times.size)).to_fixed(3),
    "{(after_pack - began).ms()} ms",
    "{(after_open - after_pack).ms()} ms",
    "{(after_unpack - after_open).ms()} ms",
    "{(after_counts - after_unpack).micros() * 1000 / queries} ns",
  ]
}
