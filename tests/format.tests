// People keep archives for years, so the bytes here and in version_1/ must stay readable however
// the fitter changes. Version 1's `pack` wrote them, from the logs below. Never write them again:
// if one of these tests fails, the reader has changed, and that needs a new version.

import codec
import crc
import mailtimes { Archive, Event, Kind, Link }
import random
import ./helpers { Table, dawn, expect_exact_counts, varied_events }
import ./inputs { at }

const version_1 = "4d544301e8072812828180c2cd281295c345ec3cba97f62d589928168281cb4b4280775245ea5501"
  + "0194980f3a2ffebe3ff4281c014a04a570d17a0046d72f9698e677f48d212c9585046f6791776f4828169612"

// The saved logs start here, so this can't follow the other tests' times.
const saved_start = at("12:00:00")

// These were packed with no tolerance.
const in_seconds: [u8] = embed "version_1/seconds.mtc"
const in_milliseconds: [u8] = embed "version_1/milliseconds.mtc"
const in_microseconds: [u8] = embed "version_1/microseconds.mtc"
const in_several_blocks: [u8] = embed "version_1/blocks.mtc"
const across_all_time: [u8] = embed "version_1/far.mtc"

// This is `irregular_events(1us)` again, with a tolerance of 40 us.
const with_round_numbers: [u8] = embed "version_1/moved.mtc"

// This has 280,000 busy events, with a tolerance of 1 s. Every fourth is an acceptance, and the
// rest are attempts.
const busy: [u8] = embed "version_1/busy.mtc"

// Each kind has enough loose events, runs, lanes and exceptions that the odds of every field stop
// being new.
fn irregular_events(unit: Duration) -> List<Event> {
  var rng = random.new(unit.micros()), events = List<Event>(), now = 0
  for stretch in 0..240 {
    kind = Kind.all[stretch % 3]
    offsets = List.filled_by([1, 1, 2, 5][rng.below(4)], _ => rng.below(3000))
    sevenths = [0, 70_000, 70_000, -9000, rng.below(1 << 20)][rng.below(5)]
    for slot in 0..rng.below(70) {
      time = now + offsets[slot % offsets.size] + (slot / offsets.size * sevenths + 3) / 7
      shifts: List<Int> = match rng.below(40) {
        0 => []
        1 => [rng.below(900)]
        2 => [-rng.below(900), -rng.below(900), 0]
        else => [0]
      }

      for shift in shifts {
        events.push(Event { kind, time: saved_start + unit * (time + shift) })
      }
    }

    now += rng.below(1 << rng.below(24))
  }

  events
}

// The attempts spill into a third block, the delays fill exactly one, and the acceptances are one
// short of that. Each stream changes its pace, so that no two blocks are alike.
fn long_streams() -> List<Event> {
  var events = List<Event>()
  for (kind, size) in [(Kind.attempt, 131_073), (:delay, 65_536), (:acceptance, 65_535)] {
    for i in 0..size {
      events.push(Event { kind, time: saved_start + 1ms * (i * (3 + i / 50_000)) })
    }
  }

  events
}

// The offsets between these need every length that a number can have, and reach both ends of time.
fn far_events() -> List<Event> {
  var events = List<Event>()
  for bits in 0..=60 {
    for micros in [0, 1 << bits, 0, (1 << bits) - 1, (1 << bits) / 3] {
      events.push(Event { kind: :delay, time: dawn + micros * 1us })
    }
  }

  events
}

fn expect_holds(bytes: [u8], events: [Event]) {
  archive = Archive.open(bytes)
  expect archive.unpack(events.map(event => event.kind)) == events.map(event => event.time)
  expect_exact_counts(archive)
}

test "an archive of version 1 can still be read" {
  expect_holds(codec.from_hex(version_1) else panic("it's hex"), varied_events(saved_start))
}

test "version 1 can still be read in each unit" {
  expect_holds(in_seconds, irregular_events(1s))
  expect_holds(in_milliseconds, irregular_events(1ms))
  expect_holds(in_microseconds, irregular_events(1us))
}

test "version 1 can still be read across blocks" { expect_holds(in_several_blocks, long_streams()) }

test "version 1 can still be read at the ends of time" {
  expect_holds(across_all_time, far_events())
}

test "times that version 1 moved are still read as it moved them" {
  events = irregular_events(1us)
  moved = Archive.open(with_round_numbers).unpack(events.map(event => event.kind))
  for row, event in events { expect (moved[row] - event.time).abs() <= 40us }
  expect crc.crc32(0, moved.map(time => "{time.micros()}").join(" ")) == 2_069_913_210
}

test "max_events covers all the kinds of version 1 together" {
  expect Archive.open(in_several_blocks, 262_144) succeeds
  expect Archive.open(in_several_blocks, 262_143) fails :too_many_events(262_143)
}

test "a large archive of version 1 can be changed, and keeps its times" {
  archive = Archive.open(busy)
  kinds: List<Kind> =
    List.filled_by(280_000, row => if row % 4 == 3 { Kind.acceptance } else { :attempt })
  saved = Table { archive, kinds, times: archive.unpack(kinds) }
  expect crc.crc32(0, saved.times.map(time => "{time.micros()}").join(" ")) == 2_686_828_991

  batch = [5ms, 7000s].map(after => Event { kind: :attempt, time: saved_start + after })
  links = [Link { earlier: 65_535, later: 279_999 }, Link { earlier: 279_998, later: 279_997 }]
  changed = saved.remove([0, 65_536]).add(batch, links, 1s).join(saved)
  expect changed.reopened().archive.unpack(changed.kinds).size == 560_000
}

// Version 2 wrote this by joining the logs below. Never write it again.
const version_2 = "4d54430201033d8783fff8523c340cfd6c24014786839fac006e28828180c2cd281295c345ec3c"
  + "ba97f62d5899028601288281cb4b4280775245ea55010194980f3a2ffebe3ff440014c805c006c8099"
  + "23400001aa0128014a04a570d17a0046d72f9698e677f48d212c9585046f6791776f48817c263d"

test "an archive of version 2 can still be read, with full and short blocks in each unit" {
  fine = Event { kind: :delay, time: saved_start + 1us }
  coarse = List.filled_by(65_537, i => Event { kind: :attempt, time: saved_start + 1s * i })
  expect_holds(
    codec.from_hex(version_2) else panic("it's hex"),
    coarse + varied_events(saved_start) + [fine],
  )
}
