// Mixes every sort of change, and checks each against a plain table of times.

import mailtimes { BothStored, Clash, Event, Kind, Link }
import ./helpers { Table }
import ./inputs { at }

type Offset = Int where -20 <= it <= 20

table Unit    | tick: Duration {
  second      | 1s
  millisecond | 1ms
  microsecond | 1us
}

data Batch { unit: Unit, rows: List<(Kind, Offset)>, tolerance: u8, half_ticks: u8? }

type Step =
  | add(Batch, List<(u8, u8)>)
  | append(Batch)
  | prepend(Batch)
  | remove(List<u8>)
  | cut(Unit, Offset)
  | reopen

// The events crowd around the start of a minute.
fn Batch.events(self) -> List<Event> {
  @rows.first_items(20)
    .map(((kind, offset)) => Event { kind, time: at("09:00:00") + @unit.tick * offset })
}

fn Batch.slack(self) -> Duration { @unit.tick * Int(@tolerance) }

fn Batch.interval(self) -> Duration? { @unit.tick * (2 + Int(try @half_ticks) % 30) / 2 }

// Drops each link that's named in a refusal, as README.md suggests, until the batch is accepted.
fn add_with_any_links(table: Table, batch: Batch, pairs: [(u8, u8)]) -> Table {
  (stored, size) = (table.kinds.size, table.kinds.size + batch.events().size)
  if size == 0 { return table.add([], [], batch.slack(), batch.interval()) }

  var links =
    pairs.map(((a, b)) => Link { earlier: size - 1 - a % size, later: size - 1 - b % size })
  loop {
    if links.find_where(link => link.earlier < stored and link.later < stored) is some(first) {
      expect table.add(batch.events(), links, batch.slack(), batch.interval()) fails BothStored {
        link: first,
      }

      _ = links.remove(first)
      continue
    }

    return table.add(batch.events(), links, batch.slack(), batch.interval()) catch Clash { link } {
      expect (links[link].earlier < stored) != (links[link].later < stored)
      _ = links.remove(link)
      continue
    }
  }
}

test "no series of changes moves a stored event, or makes a count wrong" (steps: List<Step>) {
  var table = Table.of([])
  for step in steps.first_items(12) {
    table = match step {
      :add(batch, pairs) => add_with_any_links(table, batch, pairs)
      :append(batch) => table.join(Table.of(batch.events(), batch.slack(), batch.interval()))
      :prepend(batch) => Table.of(batch.events(), batch.slack(), batch.interval()).join(table)
      :remove(rows) => table.remove(rows.map(row => Int(row)).filter(row => row < table.kinds.size))
      :cut(unit, offset) => table.remove_before(at("09:00:00") + unit.tick * offset)
      :reopen => table.reopened()
    }
  }

  expect table.archive.unpack(table.kinds) == table.times
}
