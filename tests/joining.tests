import mailtimes { Event }
import ../bench/traffic { Traffic }
import ./helpers { Table, attempt_and_delay, attempts, logged }
import ./inputs { at }

test "joined archives keep their rows and times, though their periods and units differ" {
  first = Table.of([logged(:attempt, "09:00:05"), logged(:attempt, "09:00:07")])
  second = Table.of([logged(:attempt, "08:59:59.250"), logged(:acceptance, "09:00:06.125")])
  both = first.join(second)
  expect both.times == ["09:00:05", "09:00:07", "08:59:59.250", "09:00:06.125"].map(at)
  expect both.archive.count(:attempt, at("09:00:00"), at("09:01:00")) == 2
  expect both.join(both).archive.count(:attempt, at("09:00:00"), at("09:01:00")) == 4
  expect both.join(Table.of([])).times == both.times
  expect Table.of([]).join(both).times == both.times
}

test "joining with an empty archive gives the very same bytes, either way round" {
  (pair, empty) = (Table.of(attempt_and_delay()), Table.of([]))
  expect pair.join(empty).archive.bytes() == pair.archive.bytes()
  expect empty.join(pair).archive.bytes() == pair.archive.bytes()
}

test "a histogram or a cutoff can be finer than the units of the archives that were joined" {
  both = Table.of([logged(:attempt, "09:00:10")]).join(Table.of([logged(:attempt, "09:00:10.500")]))
  expect both.archive.histogram(:attempt, at("09:00:09.750"), 250ms, 4) == [0, 1, 0, 1]
  expect both.archive.remove_before(both.kinds, at("09:00:10.000001")).rows == [0]
}

test "any archives can be joined, one after another" (logs: List<(List<Event>, u8, u8)>) {
  var table = Table.of([])
  for (events, unit, tolerance) in logs.first_items(8) {
    tick = [1us, 1ms, 1s][unit % 3]
    rounded = events.map(event => Event { ..event, time: in_unit(event.time, tick) })
    table = table.join(Table.of(rounded, tick * Int(tolerance)))
  }

  expect table.reopened().join(table).times == table.times + table.times
}

// Rounds toward 1970, so that it works at both ends of time.
fn in_unit(time: Moment, tick: Duration) -> Moment { time - time.micros() % tick.micros() * 1us }

test "archives may be joined just before, at or after a block's end" {
  long = Table.of(attempts(List.filled_by(each(65_534, 65_535, 65_536, 65_537), i => i * 10)), 1s)
  _ = long.join(Table.of(attempts([7]))).join(long)
}

test "a joined archive is hardly larger than its parts" (seed: u32, shape: Traffic, cut: u16) {
  events = traffic.generate(shape, 3000, seed).events
  parts = events.chunks(1 + cut % 3000).map(part => mailtimes.pack(part, [], 1s))
  var joined = mailtimes.pack([], [], 0s)
  for part in parts.first_items(20) { joined = joined.join(part) }
  expect joined.bytes().size * 10 <= parts.first_items(20).sum(part => part.bytes().size) * 11
}
