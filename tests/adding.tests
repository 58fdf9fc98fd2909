import mailtimes { Archive, BothStored, Clash, Event, Kind, KindMismatch, Link, PackError }
import random
import ../bench/traffic { Traffic }
import ./helpers { Table, attempt_and_delay, attempts, dawn, dusk, logged }
import ./inputs { at, at_ms }

fn link(earlier: Size, later: Size) -> Link { Link { earlier, later } }

test "fifty batches leave every earlier row as it was" {
  var rng = random.new(1), kinds = List<Kind>(), before = List<Moment>(), saved = List<u8>()
  for batch in 0..=50 {
    events = List.filled_by(1000, _ => {
      Event { kind: Kind.all[rng.below(3)], time: at_ms(rng.below(600_000)) }
    })

    archive = if batch == 0 {
      mailtimes.pack(events, [], 1s)
    } else {
      Archive.open(saved).add(kinds, events, [], 1s)
    }

    saved = copy archive.bytes()
    kinds += events.map(event => event.kind)
    after = Archive.open(saved).unpack(kinds)
    expect after[..before.size] == before
    for row, event in events {
      expect (after[before.size + row] - event.time).abs() <= 1s
      expect after[before.size + row].round_down(1m) == event.time.round_down(1m)
    }

    before = after
  }
}

test "a stored event pushes a chain of new ones along, as far as their tolerance" {
  table = Table.of([logged(:attempt, "09:00:10.500")])
  events = [logged(:delay, "09:00:10.300"), logged(:attempt, "09:00:10.301")]
  expect table.add(events, [link(0, 1), link(1, 2)], 201ms).times
    == ["09:00:10.500", "09:00:10.501", "09:00:10.502"].map(at)
  expect table.add(events, [link(0, 1), link(1, 2)], 200ms) fails Clash { link: 0 }
  expect table.add(events, [link(1, 2), link(0, 1)], 200ms) fails Clash { link: 1 }
}

test "an event can only follow the last millisecond of its minute in a finer unit" {
  table = Table.of([logged(:attempt, "09:00:59.999")])
  expect table.add([logged(:acceptance, "09:00:59.400")], [link(0, 1)], 10s) fails Clash { link: 0 }

  finer = table.add([logged(:acceptance, "09:00:59.400001")], [link(0, 1)], 10s)
  expect at("09:00:59.999001") <= finer.times[1] <= at("09:00:59.999999")

  next = table.add([logged(:acceptance, "09:01:00.000")], [link(0, 1)], 10s)
  expect next.times[1].round_down(1m) == at("09:01:00")
  expect finer.times[0] == at("09:00:59.999") and next.times[0] == at("09:00:59.999")
}

test "a late event is moved to before the stored one that follows it" {
  table = Table.of([logged(:acceptance, "09:00:01")])
  late = [logged(:attempt, "09:00:01")]
  expect table.add(late, [link(1, 0)], 1s).times[1] == at("09:00:00")
  expect table.add(late, [link(1, 0)], 0s) fails Clash { link: 0 }
}

fn delivery(minute: Str) -> List<Event> {
  [logged(:attempt, "{minute}:00.120"), logged(:acceptance, "{minute}:00.310")]
}

test "a batch whose links are numbered from 0 isn't accepted" {
  table = Table.of(delivery("09:00"))
  expect table.archive.add(table.kinds, delivery("09:05"), [link(0, 1)], 1s) fails BothStored {
    link: 0,
  }

  expect "{BothStored { link: 4 }}"
    == "link 4 is between two stored rows, and a batch's rows are numbered on from those"

  times = table.add(delivery("09:05"), [link(2, 3)], 1s).times
  expect times[2] < times[3]
}

test "the first link between stored rows is named, even with one row or no events" {
  table = Table.of(delivery("09:00"))
  expect table.add([], [link(0, 1)], 1s) fails BothStored { link: 0 }
  expect table.add(delivery("09:05"), [link(2, 3), link(1, 1), link(0, 1)], 1s) fails BothStored {
    link: 1,
  }
}

test "a link between stored rows is reported before a clash, and after every other refusal" {
  (table, batch) = (Table.of(delivery("09:00")), delivery("09:05"))
  expect table.add(batch, [link(2, 0)], 1s) fails Clash { link: 0 }
  expect table.add(batch, [link(2, 0), link(0, 1)], 1s) fails BothStored { link: 1 }
  expect table.add(batch, [link(0, 1), link(2, 9)], 1s) fails PackError.no_such_row(1)
  expect table.add(batch, [link(0, 1)], -1s) fails PackError.negative_tolerance
  expect table.add(batch, [link(0, 1)], 1s, interval: 0s) fails PackError.nonpositive_interval
  expect table.archive.add([:attempt, :delay], batch, [link(0, 1)], 1s) fails KindMismatch { .. }
}

test "a batch comes back in its own unit if that can keep its links" {
  table = Table.of([logged(:attempt, "09:00:10.500")])
  answer = [logged(:acceptance, "09:00:10")]
  expect table.add(answer, [link(0, 1)], 1900ms).times[1] == at("09:00:11")
  expect table.add(answer, [link(0, 1)], 501ms).times[1] == at("09:00:10.501")
  expect table.add(answer, [link(0, 1)], 500_999us) fails Clash { link: 0 }
}

test "the unit is the finest that ever went in, even once those rows are gone" {
  coarse = Table.of([logged(:attempt, "09:00:10")])
  fine = [logged(:delay, "08:00:00.001")]
  answer = [logged(:acceptance, "09:00:10")]
  expect coarse.add(answer, [link(0, 1)], 1ms) fails Clash { link: 0 }

  for table in [
    coarse.add(fine, [], 0s).remove([1]),
    coarse.join(Table.of(fine)).remove_before(at("09:00:00")),
    Table.of(fine).remove([0]).reopened().join(coarse),
  ] {
    expect table.reopened().add(answer, [link(0, 1)], 1ms).times[1] == at("09:00:10.001")
  }
}

test "a batch gets every refusal of packing, and the kinds have to match" {
  table = Table.of(attempts([0, 1]))
  bad = each(link(3, 0), link(2, 3))
  expect table.add(attempts([2]), [link(0, 2), bad], 1s) fails PackError.no_such_row(1)
  expect table.add([], [], -1us) fails PackError.negative_tolerance
  expect table.archive.add([:attempt], [], [], 1s) fails KindMismatch { given: 1, stored: 2, .. }
  expect "{Clash { link: 4 }}" == "link 4 can't be kept, since its stored event can't move"
}

test "the wrong kinds are reported before anything that's wrong with the batch" {
  archive = Table.of(attempt_and_delay()).archive
  expect archive.add([:attempt], [], [link(0, 5)], -1s, interval: 0s) fails KindMismatch { .. }
}

test "adding nothing gives the very same bytes" {
  table = Table.of(attempt_and_delay())
  expect table.add([], [], each(0s, 1s)).archive.bytes() == table.archive.bytes()
}

test "a batch's tied events may have repeated links, a link to themselves and a cycle" {
  table = Table.of(attempt_and_delay())
  batch = List.filled(3, logged(:attempt, "09:05:00.250"))
  times = table.add(batch, [link(2, 2), link(2, 3), link(2, 3), link(3, 4), link(4, 2)], 1s).times
  expect times[..2] == ["09:00:00", "09:00:01"].map(at)
  expect times[2] == times[3] and times[3] == times[4]
}

test "a batch that's cut between minutes is never refused" (
  seed: u32,
  shape: Traffic,
  tolerance: u16,
) {
  log = traffic.generate(shape, 300, seed)
  var order = List.filled_by(log.events.size, row => row)
  order.sort_by(row => log.events[row].time)
  events = order.map(row => log.events[row])
  new_rows = Map.of_pairs(List.filled_by(order.size, row => (order[row], row)))
  links = log.links.map(was => link(new_rows[was.earlier], new_rows[was.later]))

  cut = events.partition_point(event => event.time < events[200].time.round_down(1m))
  own = links.filter(it => max(it.earlier, it.later) >= cut)
  _ = Table.of(events[..cut], 1m).add(events[cut..], own, Int(tolerance) * 1ms)
}

test "links can reach from one end of time to the other" {
  ends = [dawn, dusk].map(time => Event { kind: :delay, time })
  table = Table.of(ends)
  _ = table.add(ends, [link(0, 2), link(2, 3), link(3, 1)], each(1us, 1000h))
  expect table.add(
    ends,
    [link(2, 3), each(link(1, 2), link(1, 3), link(2, 0))],
    1000h,
  ) fails Clash { link: 1 }
}

test "a link finds its stored row among other kinds, in any block" {
  events = List.filled_by(200_000, row => {
    Event { kind: if row % 4 == 3 { :delay } else { :attempt }, time: at_ms(row * 10 + 5) }
  })

  table = Table.of(events).remove([0])
  rows: [Size] = [199_997, 0, 87_379, 87_380, 87_381, 2, 174_761, 0]
  batch = rows.map(row => Event { kind: :acceptance, time: table.times[row] })
  after = List.filled_by(rows.size, i => link(rows[i], table.kinds.size + i))
  expect table.add(batch, after, 1ms).times.last_items(8) == rows.map(row => table.times[row] + 1ms)
}
