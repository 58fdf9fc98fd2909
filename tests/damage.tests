import crc
import mailtimes { Archive, Event, Kind }
import random
import ./helpers { expect_exact_counts, packed, varied_events }

fn sample() -> List<u8> { packed(varied_events(), [], 0s).bytes() }

// Adds a good checksum, so that the damage reaches the code behind it.
fn sealed(body: [u8]) -> List<u8> { concat([body, crc.crc32(0, body).le_bytes()]) }

// Bytes may happen to be some other archive, but then it has to be a usable one.
fn expect_refused_or_usable(bytes: [u8]) {
  archive = Archive.open(bytes) catch _ { return }
  expect_exact_counts(archive)
}

test "an archive that's cut short or has grown is refused" {
  bytes = sample()
  for size in 3..bytes.size { expect Archive.open(bytes[..size]) fails :damaged }
  expect Archive.open(concat([bytes, [0]])) fails :damaged
}

test "a flipped bit is refused" {
  var bytes = sample()
  for bit in 32..bytes.size * 8 {
    bytes[bit / 8] ^= u8(1) << (bit % 8)
    expect Archive.open(bytes) fails :damaged
    bytes[bit / 8] ^= u8(1) << (bit % 8)
  }
}

test "other files and other versions are told apart from damage" {
  expect Archive.open("") fails :not_an_archive
  expect Archive.open("time,kind") fails :not_an_archive
  expect Archive.open(sealed(['M', 'T', 'C', 2, 1, 0, 0, 0])) fails :unknown_version(2)
}

test "a good checksum doesn't excuse a bad layout" {
  expect Archive.open(sealed(['M', 'T', 'C', 1, 1, 0, 0, 0])) succeeds
  expect Archive.open(sealed(['M', 'T', 'C', 1, each(0, 7), 0, 0, 0])) fails :damaged
  expect Archive.open(sealed(['M', 'T', 'C', 1, 1, 0, 0])) fails :damaged
  expect Archive.open(sealed(['M', 'T', 'C', 1, 1, 0, 0, 0, 0])) fails :damaged
  expect Archive.open(sealed(['M', 'T', 'C', 1, 1, 0, 0, 255, 255, 255, 255, 127])) fails :damaged
}

test "max_events covers all the kinds together" {
  bytes = sample()
  size =
    Kind.all.sum(kind => (Archive.open(bytes) catch _ { panic("it was just packed") }).size(kind))
  expect Archive.open(bytes, size) succeeds
  expect Archive.open(bytes, size - 1) fails :too_many_events(_)
}

test "a time that no Moment can hold is refused" {
  // Calling the unit a second, where it was a microsecond, makes this time a million times too
  // large.
  far = Moment.checked_from_micros(each(-1, 1) * ((1 << 58) + 1)) else never
  bytes = copy packed([Event { kind: :attempt, time: far }], [], 0s).bytes()
  expect Archive.open(sealed(concat([
    bytes[..4],
    [0xc0, 0x84, 0x3d],
    bytes[5..bytes.size - 4],
  ]))) fails :damaged
}

test "damage behind a good checksum never causes a panic" (seed: u32) {
  original = sample()
  var rng = random.new(seed)
  for _ in 0..20 {
    var body = copy original[..original.size - 4]
    body[4 + rng.below(body.size - 4)] ^= u8(1 + rng.below(255))
    expect_refused_or_usable(sealed(body))
  }
}

test "any bytes as a block never cause a panic" (block: List<u8>, size: u8) {
  bytes = block.first_items(127)
  header: [u8] = ['M', 'T', 'C', 1, 1, size % 127 + 1, u8(bytes.size)]
  expect_refused_or_usable(sealed(concat([header, bytes, [0, 0]])))
}
