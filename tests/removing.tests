import mailtimes { Event, KindMismatch, NoSuchRow }
import random
import ../bench/traffic { Traffic }
import ./helpers { Table, at, attempts, logged, varied_events }

fn five_rows() -> Table {
  Table.of([
    logged(:attempt, "09:00:10"),
    logged(:delay, "09:00:11"),
    logged(:attempt, "09:05:10"),
    logged(:acceptance, "09:05:12"),
    logged(:attempt, "08:59:30"),
  ])
}

test "rows may be listed in any order, and a repeated one goes once" {
  left = five_rows().remove([3, 1, 3])
  expect left.kinds == [:attempt, :attempt, :attempt]
  expect left.times == ["09:00:10", "09:05:10", "08:59:30"].map(at)
}

test "a row that doesn't exist is refused" {
  table = five_rows()
  expect table.archive.remove(table.kinds, [0, 5]) fails NoSuchRow { row: 5 }
  expect table.archive.remove(table.kinds, [-1]) fails NoSuchRow { row: -1 }
  expect "{NoSuchRow { row: 5 }}" == "the archive has no row 5"
}

test "kinds that don't match the archive are refused" {
  table = five_rows()
  expect table.archive.remove(table.kinds[..4], []) fails KindMismatch { kind: :attempt, .. }
  expect table.archive.remove_before(table.kinds[..4], at("08:00:00")) fails KindMismatch { .. }
}

test "a cutoff takes the rows before it, wherever they are, and reports them" {
  table = five_rows()
  expect table.archive.remove_before(table.kinds, at("09:00:11")).rows == [0, 4]
  expect table.remove_before(at("09:00:11")).times == ["09:00:11", "09:05:10", "09:05:12"].map(at)
  expect table.archive.remove_before(table.kinds, at("10:00:00")).rows == [0, 1, 2, 3, 4]
  expect table.remove_before(at("10:00:00")).times == []
}

test "removing nothing changes nothing" {
  table = each(five_rows(), Table.of([]))
  expect table.remove([]).archive.bytes() == table.archive.bytes()
  expect table.remove_before(at("08:00:00")).archive.bytes() == table.archive.bytes()
}

test "any rows can be removed from any events" (
  events: List<Event>,
  rows: List<u8>,
  cutoff: Moment,
) {
  table = Table.of(events, 2s)
  _ = table.remove_before(cutoff)
  if not events.is_empty() { _ = table.remove(rows.map(row => Int(row) % events.size)) }
}

test "any stretches can be removed from every sort of piece" (stretches: List<(u8, u8)>) {
  var table = Table.of(varied_events())
  for (from, size) in stretches.first_items(4) {
    table = table.remove(table.rows().filter(row => 0 <= row - from % 120 < size % 100))
  }
}

test "any share of any traffic can be removed" (seed: u32, shape: Traffic, share: u8, row: u16) {
  var rng = random.new(seed)
  table = Table.of(traffic.generate(shape, 600, seed).events, 1s)
  _ = table.remove(table.rows().filter(_ => rng.below(256) < share))
  _ = table.remove_before(table.times[row % 600])
}

test "rows can be removed on both sides of a block's end, and so can a whole block" {
  table = Table.of(attempts(List.filled_by(140_000, i => i * 10)), 1s)
  _ = table.remove([65_535, 65_536]).remove([65_534, 65_535, 139_997])
  _ = table.remove(table.rows()[65_536..131_072])
}
