// The layout of an archive around its blocks. Numbers are varints unless they have a size.
//
//   4 bytes          "MTC" and the format's version, which is 1
//   tick             the unit of time in microseconds: 1, 1,000 or 1,000,000
//   three streams    the attempts, the delays and the acceptances. Each has its number of events,
//                    and then a length and that many bytes for each block. Every block but the last
//                    is full.
//   4 bytes          the CRC-32 of all that comes before, little-endian

must only panic explicitly

part proofs/container

import crc
import cursor
import leb128
import ./pieces { block_size }

const magic = "MTC"
const version = 1

pub const stream_count = 3

// The units that an archive may use, from the coarsest.
pub const tick_sizes: [TickSize; 3] = [1_000_000, 1000, 1]
pub type TickSize = Int where 1 <= it <= 1_000_000

pub type OpenError = not_an_archive | unknown_version(u8) | damaged | too_many_events(Size)

OpenError is Shown {
  fn text(self) -> Text {
    match self {
      :not_an_archive => "this isn't an archive of mail event times"
      :unknown_version(found) => "the archive has version {found}, and only {version} can be read"
      :damaged => "the archive is damaged or cut short"
      :too_many_events(limit) => "the archive has more events than max_events, which is {limit}"
    }
  }
}

pub data PackedBlock { size: Size, bytes: List<u8> } where 1 <= size <= block_size
pub data Contents { tick: TickSize, streams: List<List<PackedBlock>> }

// Whether every block but the last is full.
pub spec fn is_stream(blocks: [PackedBlock]) -> Bool {
  blocks.size * block_size <= Size.largest()
    and every at in 0..blocks.size - 1 { blocks[at].size == block_size }
}

pub spec fn events_in(blocks: [PackedBlock]) -> Int {
  last = blocks.last() else return 0
  (blocks.size - 1) * block_size + last.size
}

pub spec fn Contents.events(self) -> Int { @streams.sum(blocks => events_in(blocks)) }

pub fn write(contents: Contents) -> List<u8> {
  proved require is_writable(contents)
  claim every limit: Size {
    if contents.events() <= limit { read(result, limit) returns again and again == contents }
  }

  claim never panics

  var out = copy magic.bytes
  out.push(version)
  leb128.put(edit out, u64(contents.tick))
  spec header = out
  for at, blocks in contents.streams {
    invariant out == header + contents.streams[..at].flat_map(stream_bytes)

    put_stream(edit out, blocks)
  }

  out.put_le32(crc.crc32(0, out))
  out
}

fn put_stream(edit out: List<u8>, blocks: [PackedBlock]) {
  proved require is_stream(blocks)
  claim out == old out + stream_bytes(blocks)

  size = if blocks.last() is some(last) { (blocks.size - 1) * block_size + last.size } else { 0 }
  leb128.put(edit out, u64(size))
  for at, block in blocks {
    invariant out
      == old out + leb128.encoding(events_in(blocks)) + blocks[..at].flat_map(block_bytes)

    cursor.put_length_prefixed(edit out, block.bytes)
  }
}

pub fn read(bytes: [u8], max_events: Size) -> Contents fails OpenError {
  claim never panics
  claim if succeeds {
    result.streams.size == stream_count and result.events() <= max_events
  }

  claim if succeeds {
    every blocks in result.streams { is_stream(blocks) }
  }

  if not bytes.starts_with(magic) { fail :not_an_archive }
  found = bytes.get(magic.size) else fail :damaged
  if found != version { fail :unknown_version(found) }
  end = bytes.size - 4
  if end <= magic.size or bytes.le32(end) != crc.crc32(0, bytes[..end]) { fail :damaged }

  read_body(bytes[magic.size + 1..end], max_events) catch cursor.Error(_) { fail OpenError.damaged }
}

fn read_body(body: [u8], max_events: Size) -> Contents {
  claim every contents: Contents {
    if is_writable(contents) and body == body_bytes(contents) and contents.events() <= max_events {
      succeeds and result == contents
    }
  }

  var input = cursor.new(body), streams = List<List<PackedBlock>>(), room = max_events
  tick = TickSize.of(input.varint_size()) else fail OpenError.damaged
  if not tick_sizes.has(tick) { fail OpenError.damaged }
  for at in 0..stream_count {
    invariant streams.size == at and room == max_events - streams.sum(blocks => events_in(blocks))
    invariant every contents: Contents {
      if is_writable(contents) and body == body_bytes(contents) {
        tick == contents.tick
          and streams == contents.streams[..at]
          and input.rest == contents.streams[at..].flat_map(stream_bytes)
      }
    }

    prove every contents: Contents {
      if is_writable(contents) and body == body_bytes(contents) {
        input.rest
            == stream_bytes(contents.streams[at])
              + contents.streams[at + 1..].flat_map(stream_bytes)
          and streams.sum(blocks => events_in(blocks)) + events_in(contents.streams[at])
            <= contents.events()
      }
    }

    size = input.varint_size()
    prove every contents: Contents {
      if is_writable(contents) and body == body_bytes(contents) {
        size == events_in(contents.streams[at])
          and input.rest
            == contents.streams[at].flat_map(block_bytes)
              + contents.streams[at + 1..].flat_map(stream_bytes)
      }
    }

    room = Size.of(room - size) else fail OpenError.too_many_events(max_events)
    streams.push(read_blocks(edit input, size))
  }

  if not input.is_at_end() { fail OpenError.damaged }
  Contents { tick, streams }
}

fn read_blocks(edit input: cursor.Cursor, size: Size) -> List<PackedBlock> {
  claim if succeeds { is_stream(result) and events_in(result) == size }
  claim every blocks: List<PackedBlock> {
    if is_stream(blocks)
        and events_in(blocks) == size
        and (old input.rest).starts_with(blocks.flat_map(block_bytes)) {
      succeeds and result == blocks and old input.rest == blocks.flat_map(block_bytes) + input.rest
    }
  }

  var found = List<PackedBlock>()
  for at in 0..size.ceil_div(block_size) {
    invariant every blocks: List<PackedBlock> {
      if is_stream(blocks)
          and events_in(blocks) == size
          and (old input.rest).starts_with(blocks.flat_map(block_bytes)) {
        found == blocks[..at] and old input.rest == blocks[..at].flat_map(block_bytes) + input.rest
      }
    }

    found.push(PackedBlock {
      size: min(size - at * block_size, block_size),
      bytes: input.length_prefixed(),
    })
  }

  found
}

pub spec fn is_writable(contents: Contents) -> Bool {
  tick_sizes.has(contents.tick)
    and contents.streams.size == stream_count
    and every blocks in contents.streams { is_stream(blocks) }
}
