import crc
import mailtimes { Archive, Event, Kind }
import random
import ./helpers { Table, attempt_and_delay, expect_exact_counts, packed, varied_events }

fn sample() -> List<u8> { packed(varied_events(), [], 0s).bytes() }

// Adds a good checksum, so that the damage reaches the code behind it.
fn sealed(body: [u8]) -> List<u8> { concat([body, crc.crc32(0, body).le_bytes()]) }

// Bytes may happen to be some other archive, but then it has to be a usable one.
fn expect_refused_or_usable(bytes: [u8]) {
  archive = Archive.open(bytes) catch _ { return }
  expect_exact_counts(archive)

  kinds = Kind.all.flat_map(kind => List.filled(archive.size(kind), kind))
  table = Table { archive, kinds, times: archive.unpack(kinds) }
  _ = table.join(table).remove(table.rows().filter(row => row % 5 < 2))
}

test "an archive that's cut short or has grown is refused" {
  bytes = sample()
  for size in 3..bytes.size { expect Archive.open(bytes[..size]) fails :damaged }
  expect Archive.open(concat([bytes, [0]])) fails :damaged
}

test "a flipped bit is refused" {
  var bytes = sample()
  for bit in 32..bytes.size * 8 {
    bytes[bit / 8] ^= u8(1) << (bit % 8)
    expect Archive.open(bytes) fails :damaged
    bytes[bit / 8] ^= u8(1) << (bit % 8)
  }
}

test "other files and other versions are told apart from damage" {
  expect Archive.open("") fails :not_an_archive
  expect Archive.open("time,kind") fails :not_an_archive
  expect Archive.open(sealed(['M', 'T', 'C', 3, 1, 0, 0, 0])) fails :unknown_version(3)
  expect Archive.open(sealed(['M', 'T', 'C', 0, 1, 0, 0, 0])) fails :unknown_version(0)
}

fn refusal(bytes: [u8]) -> Text {
  _ = Archive.open(bytes) catch e { return "{e}" }
  panic("it should be refused")
}

test "a refusal to open says what was wrong with the bytes" {
  var bytes = copy packed(attempt_and_delay(), [], 0s).bytes()
  expect refusal("time,kind") == "this isn't an archive of mail event times"
  expect refusal(bytes[..bytes.size - 1]) == "the archive is damaged or cut short"
  bytes[3] = 3
  expect refusal(bytes) == "the archive has version 3, and not 1 or 2"
}

test "a good checksum doesn't excuse a bad layout" {
  start: [u8] = ['M', 'T', 'C', each(1, 2)]
  expect Archive.open(sealed(concat([start, [1, 0, 0, 0]]))) succeeds
  expect Archive.open(sealed(concat([start, [each(0, 7), 0, 0, 0]]))) fails :damaged
  expect Archive.open(sealed(concat([start, [1, 0, 0]]))) fails :damaged
  expect Archive.open(sealed(concat([start, [1, 0, 0, 0, 0]]))) fails :damaged
  expect Archive.open(sealed(concat([start, [1, 0, 0, 255, 255, 255, 255, 127]]))) fails :damaged
}

test "a block that's empty, overfull or finer than its archive's unit is refused" {
  // A block with no bytes happens to read as two events.
  expect Archive.open(sealed(['M', 'T', 'C', 2, 1, 0, 0, 1, 0, 2])) succeeds
  expect Archive.open(sealed(['M', 'T', 'C', 2, 1, 0, 0, 1, 0, 0])) fails :damaged
  expect Archive.open(sealed(['M', 'T', 'C', 2, 1, 0, 0, 1, 0, 0x81, 0x80, 4])) fails :damaged
  expect Archive.open(sealed(['M', 'T', 'C', 2, 0xe8, 7, 0, 0, 1, 2, 2])) succeeds
  expect Archive.open(sealed(['M', 'T', 'C', 2, 0xe8, 7, 0, 0, 1, 4, 2])) fails :damaged
}

test "max_events covers all the kinds together" {
  bytes = sample()
  size =
    Kind.all.sum(kind => (Archive.open(bytes) catch _ { panic("it was just packed") }).size(kind))
  expect Archive.open(bytes, size) succeeds
  expect Archive.open(bytes, size - 1) fails :too_many_events(_)
}

test "a time that no Moment can hold is refused" {
  // Calling its block's tick a second, where it was a microsecond, makes this time a million times
  // too large.
  far = Moment.checked_from_micros(each(-1, 1) * ((1 << 58) + 1)) else never
  bytes = copy packed([Event { kind: :attempt, time: far }], [], 0s).bytes()
  var body = copy bytes[..bytes.size - 4]
  expect body[6] % 6 == 4
  body[6] -= 4
  expect Archive.open(sealed(body)) fails :damaged
}

test "damage behind a good checksum never causes a panic" (seed: u32) {
  original = sample()
  var rng = random.new(seed)
  for _ in 0..20 {
    var body = copy original[..original.size - 4]
    body[4 + rng.below(body.size - 4)] ^= u8(1 + rng.below(255))
    expect_refused_or_usable(sealed(body))
  }
}

test "any bytes as a block never cause a panic" (block: List<u8>, size: u8) {
  bytes = block.first_items(127)
  header: [u8] = ['M', 'T', 'C', 1, 1, size % 127 + 1, u8(bytes.size)]
  expect_refused_or_usable(sealed(concat([header, bytes, [0, 0]])))
}

test "any bytes as a block of any tick never cause a panic" (block: List<u8>, size: u8, tick: u8) {
  bytes = block.first_items(20)
  header: [u8] = ['M', 'T', 'C', 2, 1, 1, u8(bytes.size * 6) + tick % 3 * 2, size % 127 + 1]
  expect_refused_or_usable(sealed(concat([header, bytes, [0, 0]])))
}
