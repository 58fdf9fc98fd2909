// The bytes of each part of an archive. The writer and the reader are each proved against these.

part of container

spec fn body_bytes(contents: Contents) -> List<u8> {
  leb128.encoding(contents.unit) + contents.streams.flat_map(stream_bytes)
}

spec fn stream_bytes(blocks: List<PackedBlock>) -> List<u8> {
  leb128.encoding(blocks.size) + blocks.flat_map(block_bytes)
}

spec fn block_bytes(block: PackedBlock) -> List<u8> {
  opaque

  tick = if block.tick == 1_000_000 { 0 } else if block.tick == 1000 { 1 } else { 2 }
  head = leb128.encoding(block.bytes.size * 6 + tick * 2 + Int(block.size == block_size))
  head + (if block.size == block_size { [] } else { leb128.encoding(block.size) }) + block.bytes
}

spec fn is_body(body: [u8], contents: Contents, max_events: Int) -> Bool {
  is_writable(contents) and body == body_bytes(contents) and contents.events() <= max_events
}

spec fn starts_with_stream(bytes: [u8], blocks: List<PackedBlock>, unit: Int, room: Int) -> Bool {
  is_stream(blocks, unit) and events_in(blocks) <= room and bytes.starts_with(stream_bytes(blocks))
}

proof fn next_block(blocks: [PackedBlock], at: Int) {
  require 0 <= at < blocks.size
  claim events_in(blocks[..at]) + blocks[at].size <= events_in(blocks)
  claim blocks[at..].flat_map(block_bytes)
    == block_bytes(blocks[at]) + blocks[at + 1..].flat_map(block_bytes)
}
