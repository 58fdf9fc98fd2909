// The layout of an archive around its blocks. Numbers are varints unless they have a size.
//
//   4 bytes          "MTC" and the format's version, which is 1
//   tick             the unit of time in microseconds: 1, 1,000 or 1,000,000
//   three streams    the attempts, the delays and the acceptances. Each has its number of events,
//                    and then a length and that many bytes for each block. Every block but the last
//                    is full.
//   4 bytes          the CRC-32 of all that comes before, little-endian

must only panic explicitly

import crc
import cursor
import leb128
import ./pieces { block_size }

const magic = "MTC"
const version = 1

pub const stream_count = 3

// The units that an archive may use, from the coarsest.
pub const tick_sizes: [TickSize; 3] = [1_000_000, 1000, 1]
pub type TickSize = Int where 1 <= it <= 1_000_000

pub type OpenError = not_an_archive | unknown_version(u8) | damaged | too_many_events(Size)

OpenError is Shown {
  fn text(self) -> Text {
    match self {
      :not_an_archive => "this isn't an archive of mail event times"
      :unknown_version(found) => "the archive has version {found}, and only {version} can be read"
      :damaged => "the archive is damaged or cut short"
      :too_many_events(limit) => "the archive has more events than max_events, which is {limit}"
    }
  }
}

pub data PackedBlock { size: Size, bytes: List<u8> } where 1 <= size <= block_size
pub data Contents { tick: TickSize, streams: List<List<PackedBlock>> }

// Whether every block but the last is full.
pub spec fn is_stream(blocks: [PackedBlock]) -> Bool {
  blocks.size * block_size <= Size.largest()
    and every at in 0..blocks.size - 1 { blocks[at].size == block_size }
}

pub spec fn events_in(blocks: [PackedBlock]) -> Int {
  last = blocks.last() else return 0
  (blocks.size - 1) * block_size + last.size
}

pub spec fn Contents.events(self) -> Int { @streams.sum(blocks => events_in(blocks)) }

pub fn write(contents: Contents) -> List<u8> {
  var out = copy magic.bytes
  out.push(version)
  leb128.put(edit out, u64(contents.tick))
  for blocks in contents.streams {
    size = u64.of(blocks.sum(block => i128(block.size))) else panic("the events fit in memory")
    leb128.put(edit out, size)
    for block in blocks { cursor.put_length_prefixed(edit out, block.bytes) }
  }

  out.put_le32(crc.crc32(0, out))
  out
}

pub fn read(bytes: [u8], max_events: Size) -> Contents fails OpenError {
  claim never panics
  claim if succeeds {
    result.streams.size == stream_count and result.events() <= max_events
  }

  claim if succeeds {
    every blocks in result.streams { is_stream(blocks) }
  }

  if not bytes.starts_with(magic) { fail :not_an_archive }
  found = bytes.get(magic.size) else fail :damaged
  if found != version { fail :unknown_version(found) }
  end = bytes.size - 4
  if end <= magic.size or bytes.le32(end) != crc.crc32(0, bytes[..end]) { fail :damaged }

  read_body(bytes[magic.size + 1..end], max_events) catch cursor.Error(_) { fail OpenError.damaged }
}

fn read_body(body: [u8], max_events: Size) -> Contents {
  var input = cursor.new(body), streams = List<List<PackedBlock>>(), room = max_events
  tick = TickSize.of(input.varint_size()) else fail OpenError.damaged
  if not tick_sizes.has(tick) { fail OpenError.damaged }
  for _ in 0..stream_count {
    size = input.varint_size()
    room = Size.of(room - size) else fail OpenError.too_many_events(max_events)
    streams.push(read_blocks(edit input, size))
  }

  if not input.is_at_end() { fail OpenError.damaged }
  Contents { tick, streams }
}

fn read_blocks(edit input: cursor.Cursor, size: Size) -> List<PackedBlock> {
  claim if succeeds { is_stream(result) and events_in(result) == size }

  var blocks = List<PackedBlock>()
  for start in 0..size by block_size {
    blocks.push(PackedBlock { size: min(size - start, block_size), bytes: input.length_prefixed() })
  }

  blocks
}

// The limit decides whether an archive is read, and never what it's read as.
pub proof fn limit_only_refuses(bytes: [u8], limit: Size, other: Size) {
  claim if read(bytes, limit) returns contents and contents.events() <= other {
    read(bytes, other) == contents
  }
}
