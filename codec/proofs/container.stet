// The bytes of each part of an archive. The writer and the reader are each proved against these.

part of container

spec fn body_bytes(contents: Contents) -> List<u8> {
  leb128.encoding(contents.tick) + contents.streams.flat_map(stream_bytes)
}

spec fn stream_bytes(blocks: List<PackedBlock>) -> List<u8> {
  leb128.encoding(events_in(blocks)) + blocks.flat_map(block_bytes)
}

spec fn block_bytes(block: PackedBlock) -> List<u8> {
  leb128.encoding(block.bytes.size) + block.bytes
}
