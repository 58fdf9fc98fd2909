import mailtimes { Event, KindMismatch, NoSuchRow }
import random
import ../bench/traffic { Traffic }
import ./helpers { Table, attempt_and_delay, attempts, logged, varied_events }
import ./inputs { at }

fn five_rows() -> Table {
  Table.of([
    logged(:attempt, "09:00:10"),
    logged(:delay, "09:00:11"),
    logged(:attempt, "09:05:10"),
    logged(:acceptance, "09:05:12"),
    logged(:attempt, "08:59:30"),
  ])
}

test "rows may be listed in any order, and a repeated one goes once" {
  left = five_rows().remove([3, 1, 3])
  expect left.kinds == [:attempt, :attempt, :attempt]
  expect left.times == ["09:00:10", "09:05:10", "08:59:30"].map(at)
}

test "a row that doesn't exist is refused" {
  table = five_rows()
  expect table.archive.remove(table.kinds, [0, 5]) fails NoSuchRow { row: 5 }
  expect table.archive.remove(table.kinds, [-1]) fails NoSuchRow { row: -1 }
  expect "{NoSuchRow { row: 5 }}" == "the archive has no row 5"
}

test "kinds that don't match the archive are refused" {
  table = five_rows()
  expect table.archive.remove(table.kinds[..4], []) fails KindMismatch { kind: :attempt, .. }
  expect table.archive.remove_before(table.kinds[..4], at("08:00:00")) fails KindMismatch { .. }
}

test "a removal is refused for the wrong kinds, or else for the first row that doesn't exist" {
  table = Table.of(attempt_and_delay())
  expect table.archive.remove([:attempt], [7]) fails KindMismatch { .. }
  expect table.archive.remove(table.kinds, [1, 7, -1]) fails NoSuchRow { row: 7 }
}

test "a cutoff takes the rows before it, wherever they are, and reports them" {
  table = five_rows()
  expect table.archive.remove_before(table.kinds, at("09:00:11")).rows == [0, 4]
  expect table.remove_before(at("09:00:11")).times == ["09:00:11", "09:05:10", "09:05:12"].map(at)
  expect table.archive.remove_before(table.kinds, at("10:00:00")).rows == [0, 1, 2, 3, 4]
  emptied = table.remove_before(at("10:00:00")).reopened()
  expect emptied.times == []
  expect emptied.add([logged(:delay, "09:00:00")], [], 0s).times == [at("09:00:00")]
}

test "removing nothing changes nothing" {
  table = each(five_rows(), Table.of([]))
  expect table.remove([]).archive.bytes() == table.archive.bytes()
  expect table.remove_before(at("08:00:00")).archive.bytes() == table.archive.bytes()
}

test "any rows can be removed from any events" (
  events: List<Event>,
  rows: List<u8>,
  cutoff: Moment,
) {
  table = Table.of(events, 2s)
  _ = table.remove_before(cutoff)
  if not events.is_empty() { _ = table.remove(rows.map(row => Int(row) % events.size)) }
}

test "any stretches can be removed from every sort of piece" (stretches: List<(u8, u8)>) {
  var table = Table.of(varied_events())
  for (from, size) in stretches.first_items(4) {
    table = table.remove(table.rows().filter(row => 0 <= row - from % 120 < size % 100))
  }
}

test "any share of any traffic can be removed" (seed: u32, shape: Traffic, share: u8, row: u16) {
  var rng = random.new(seed)
  table = Table.of(traffic.generate(shape, 600, seed).events, 1s)
  _ = table.remove(table.rows().filter(_ => rng.below(256) < share))
  _ = table.remove_before(table.times[row % 600])
}

test "rows can be removed on both sides of a block's end, and so can a whole block" {
  table = Table.of(attempts(List.filled_by(140_000, i => i * 10)), 1s)
  _ = table.remove([65_535, 65_536]).remove([65_534, 65_535, 139_997])
  _ = table.remove(table.rows()[65_536..131_072])
}

test "removing the oldest half frees at least a third" {
  // A made-up log ends with a long tail of stray retries, which a log that's still going hasn't. A
  // busy one has to be longer, since 100,000 events take 171 bytes, and headers are much of that.
  (shape, size) = each((Traffic.busy, 600_000), (:light, 20_000), (:sparse, 2000))
  events = traffic.generate(shape, size * 6 / 5, 1).events[..size]
  (archive, kinds) = (mailtimes.pack(events, [], 1s), events.map(event => event.kind))
  most = archive.bytes().size * 2 / 3
  expect archive.remove(kinds, List.filled_by(size / 2, row => row)).bytes().size <= most
  expect archive.remove_before(kinds, events[size / 2].time).archive.bytes().size <= most
}

test "the newest half takes little more than it would if it were packed from its originals" {
  events = traffic.generate(each(Traffic.all), 100_000, 1).events[..100_000]
  table = Table.of(events, 1s)
  afresh = mailtimes.pack(events[50_000..], [], 1s).bytes().size
  left = table.archive.remove(table.kinds, table.rows()[..50_000])
  expect left.bytes().size <= afresh + afresh / 10 + 32
}

test "erasing a row costs a few bytes, and doesn't break up the runs" {
  table = Table.of(traffic.generate(each(Traffic.all), 20_000, 1).events, 1s)
  left = table.remove(List.filled_by(10, i => i * 1999))
  expect left.archive.bytes().size <= table.archive.bytes().size + 10 * 6
}

test "removing every other row of a steady run leaves a steady run" {
  table = Table.of(attempts(List.filled_by(5000, i => i * 10)))
  left = table.remove(table.rows().filter(row => row % 2 == 1))
  expect left.archive.bytes().size <= table.archive.bytes().size + 1
}

// Its pattern is stored once, so the archive needn't get any smaller.
test "a cutoff takes the oldest rounds of a retried queue, and the rest keep their times" {
  events = List.filled_by(144_000, row => {
    (round, m) = (row / 500, row / 2 % 250)
    tried = at("09:00:00") + 15m * round + 1ms * (3600 * m + m.pow(3) % 3511)
    if row % 2 == 0 {
      Event { kind: :attempt, time: tried }
    } else {
      Event { kind: :delay, time: tried + 50ms }
    }
  })

  left = Table.of(events).remove_before(at("09:00:00") + 36h)
  expect left.times == events[72_000..].map(event => event.time)
}
