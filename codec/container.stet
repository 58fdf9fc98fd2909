// The layout of an archive around its blocks. Numbers are varints unless they have a size.
//
//   4 bytes          "MTC" and the format's version, which is 2
//   unit             the archive's unit of time in microseconds: 1, 1,000 or 1,000,000
//   three streams    the attempts, the delays and the acceptances. Each has its number of blocks,
//                    and then for each block a head, its number of events unless it's full, and its
//                    bytes.
//   4 bytes          the CRC-32 of all that comes before, little-endian
//
// A block's tick may be coarser than the unit, so that no block has to be rewritten when archives
// are joined. Its head is 6 times its length, plus twice its tick's position in `tick_sizes`, plus
// 1 if it's full. That's usually one byte for the smallest blocks, where a second would show.
//
// In version 1, a stream has its number of events, and then a length and that many bytes for each
// block. Every block but the last is full, and its tick is the unit.

must only panic explicitly

part proofs/container

import crc
import cursor
import leb128
import ./pieces { block_size }
import ./units { TickSize }

const magic = "MTC"
const version = 2

pub const stream_count = 3

// The units that an archive may use, from the coarsest.
pub const tick_sizes: [TickSize; 3] = [1_000_000, 1000, 1]

pub type OpenError = not_an_archive | unknown_version(u8) | damaged | too_many_events(Size)

OpenError is Shown {
  fn text(self) -> Text {
    match self {
      :not_an_archive => "this isn't an archive of mail event times"
      :unknown_version(found) => "the archive has version {found}, and not 1 or {version}"
      :damaged => "the archive is damaged or cut short"
      :too_many_events(limit) => "the archive has more events than max_events, which is {limit}"
    }
  }
}

pub data PackedBlock { tick: TickSize, size: Size, bytes: List<u8> } where 1 <= size <= block_size
pub data Contents { unit: TickSize, streams: List<List<PackedBlock>> }

// Whether every block's tick is one that the format has, and is no finer than the unit.
pub spec fn is_stream(blocks: [PackedBlock], unit: Int) -> Bool {
  every block in blocks { tick_sizes.has(block.tick) and block.tick >= unit }
}

pub spec fn events_in(blocks: [PackedBlock]) -> Int { blocks.sum(block => block.size) }

pub fn count_events(blocks: [PackedBlock]) -> Size {
  proved require events_in(blocks) <= Size.largest()
  claim result == events_in(blocks)
  claim never panics

  var count = 0
  for at, block in blocks {
    invariant count == events_in(blocks[..at]) and count >= 0

    proof next_block(blocks, at)
    count += block.size
  }

  count
}

pub spec fn Contents.events(self) -> Int { @streams.sum(blocks => events_in(blocks)) }

pub fn write(contents: Contents) -> List<u8> {
  proved require is_writable(contents)
  claim every limit: Size {
    if contents.events() <= limit { read(result, limit) returns again and again == contents }
  }

  claim never panics

  var out = copy magic.bytes
  out.push(version)
  leb128.put(edit out, u64(contents.unit))
  spec header = out
  for at, blocks in contents.streams {
    invariant out == header + contents.streams[..at].flat_map(stream_bytes)

    put_stream(edit out, blocks)
  }

  out.put_le32(crc.crc32(0, out))
  out
}

fn put_stream(edit out: List<u8>, blocks: [PackedBlock]) {
  proved require is_stream(blocks, 1)
  claim out == old out + stream_bytes(blocks)

  leb128.put(edit out, u64(blocks.size))
  for at, block in blocks {
    invariant out == old out + leb128.encoding(blocks.size) + blocks[..at].flat_map(block_bytes)

    put_block(edit out, block)
  }
}

fn put_block(edit out: List<u8>, block: PackedBlock) {
  proved require tick_sizes.has(block.tick)
  claim out == old out + block_bytes(block)

  is_full = block.size == block_size
  tick = tick_sizes.find(block.tick) else never
  leb128.put(edit out, u64(block.bytes.size * 6 + tick * 2 + Int(is_full)))
  if not is_full { leb128.put(edit out, u64(block.size)) }
  out.extend(block.bytes)
}

pub fn read(bytes: [u8], max_events: Size) -> Contents fails OpenError {
  claim never panics
  claim if succeeds { is_writable(result) and result.events() <= max_events }

  if not bytes.starts_with(magic) { fail :not_an_archive }
  found = bytes.get(magic.size) else fail :damaged
  if found != 1 and found != version { fail :unknown_version(found) }
  end = bytes.size - 4
  if end <= magic.size or bytes.le32(end) != crc.crc32(0, bytes[..end]) { fail :damaged }

  read_body(bytes[magic.size + 1..end], found, max_events) catch cursor.Error(_) {
    fail OpenError.damaged
  }
}

fn read_body(body: [u8], found_version: u8, max_events: Size) -> Contents {
  claim never panics
  claim if succeeds { is_writable(result) and result.events() <= max_events }
  claim every contents: Contents {
    if found_version == version and is_body(body, contents, max_events) {
      succeeds and result == contents
    }
  }

  var input = cursor.new(body), streams = List<List<PackedBlock>>(), room = max_events
  unit = TickSize.of(input.varint_size()) else fail OpenError.damaged
  if not tick_sizes.has(unit) { fail OpenError.damaged }
  for at in 0..stream_count {
    invariant streams.size == at and room == max_events - streams.sum(blocks => events_in(blocks))
    invariant every blocks in streams { is_stream(blocks, unit) }
    invariant every contents: Contents {
      if found_version == version and is_body(body, contents, max_events) {
        unit == contents.unit
          and streams == contents.streams[..at]
          and input.rest == contents.streams[at..].flat_map(stream_bytes)
      }
    }

    prove every contents: Contents {
      if found_version == version and is_body(body, contents, max_events) {
        input.rest
            == stream_bytes(contents.streams[at])
              + contents.streams[at + 1..].flat_map(stream_bytes)
          and events_in(contents.streams[at]) <= room
      }
    }

    blocks = if found_version == 1 {
      read_version_1(edit input, unit, room, max_events)
    } else {
      read_blocks(edit input, unit, room, max_events)
    }

    room -= count_events(blocks)
    streams.push(blocks)
  }

  if not input.is_at_end() { fail OpenError.damaged }
  Contents { unit, streams }
}

// `room` is what's left of `max_events`.
fn read_blocks(
  edit input: cursor.Cursor,
  unit: TickSize,
  room: Size,
  max_events: Size,
) -> List<PackedBlock> {
  claim never panics
  claim if succeeds { is_stream(result, unit) and events_in(result) <= room }
  claim every blocks: List<PackedBlock> {
    if starts_with_stream(old input.rest, blocks, unit, room) {
      succeeds and result == blocks and old input.rest == stream_bytes(blocks) + input.rest
    }
  }

  var found = List<PackedBlock>(), left = room
  count = input.varint_size()
  for at in 0..count {
    invariant is_stream(found, unit) and left == room - events_in(found)
    invariant every blocks: List<PackedBlock> {
      if starts_with_stream(old input.rest, blocks, unit, room) {
        count == blocks.size
          and found == blocks[..at]
          and input.rest
            == blocks[at..].flat_map(block_bytes) + (old input.rest)[stream_bytes(blocks).size..]
      }
    }

    prove every blocks: List<PackedBlock> {
      if starts_with_stream(old input.rest, blocks, unit, room) {
        input.rest.starts_with(block_bytes(blocks[at])) and blocks[at].size <= left
      }
    } by {
      next_block(blocks, at)
    }

    block = read_block(edit input)
    if block.tick < unit { fail OpenError.damaged }
    left = Size.of(left - block.size) else fail OpenError.too_many_events(max_events)
    found.push(block)
  }

  found
}

fn read_block(edit input: cursor.Cursor) -> PackedBlock {
  claim if succeeds {
    tick_sizes.has(result.tick) and input.rest.size < old input.rest.size
  }

  claim every block: PackedBlock {
    if tick_sizes.has(block.tick) and (old input.rest).starts_with(block_bytes(block)) {
      succeeds and result == block and old input.rest == block_bytes(block) + input.rest
    }
  }

  head = input.varint_size()
  size = if head % 2 == 1 { block_size } else { input.varint_size() }
  if not (1 <= size <= block_size) { fail OpenError.damaged }
  PackedBlock { tick: tick_sizes[head % 6 / 2], size, bytes: input.bytes(head / 6) }
}

fn read_version_1(
  edit input: cursor.Cursor,
  tick: TickSize,
  room: Size,
  max_events: Size,
) -> List<PackedBlock> {
  proved require tick_sizes.has(tick)
  claim never panics
  claim if succeeds { is_stream(result, tick) and events_in(result) <= room }

  size = input.varint_size()
  if size > room { fail OpenError.too_many_events(max_events) }

  var found = List<PackedBlock>()
  for at in 0..size.ceil_div(block_size) {
    invariant is_stream(found, tick) and events_in(found) == min(at * block_size, size)

    found.push(PackedBlock {
      tick,
      size: min(size - at * block_size, block_size),
      bytes: input.length_prefixed(),
    })
  }

  found
}

pub spec fn is_writable(contents: Contents) -> Bool {
  tick_sizes.has(contents.unit)
    and contents.streams.size == stream_count
    and every blocks in contents.streams { is_stream(blocks, contents.unit) }
}
