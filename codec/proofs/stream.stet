// Lemmas about a stream's blocks.

part of stream

proof fn micros_size(blocks: [Frozen<Block>], count: Int) {
  require 0 <= count <= blocks.size
  decreases count
  claim blocks[..count].flat_map(block => block.micros()).size == size_of(blocks[..count])

  if count > 0 { micros_size(blocks, count - 1) }
}

proof fn stored_size(packed: [PackedBlock], count: Int) {
  require 0 <= count <= packed.size
  decreases count
  claim packed[..count].flat_map(block => block_micros(block)).size == events_in(packed[..count])

  if count > 0 { stored_size(packed, count - 1) }
}

proof fn same_blocks(blocks: [Frozen<Block>], packed: [PackedBlock], count: Int) {
  require blocks.size == packed.size, 0 <= count <= blocks.size
  require every at, block in blocks { block.packed == packed[at] }
  decreases count
  claim micros_of(blocks[..count]) == stored_micros(packed[..count])
  claim size_of(blocks[..count]) == events_in(packed[..count])

  if count > 0 { same_blocks(blocks, packed, count - 1) }
}

pub proof fn next_block(blocks: [Frozen<Block>], at: Int) {
  require 0 <= at < blocks.size
  claim micros_of(blocks[..at + 1]) == micros_of(blocks[..at]) + blocks[at].micros()
  claim micros_of(blocks[..at + 1]).is_prefix_of(micros_of(blocks))
  claim size_of(blocks[..at + 1]) == size_of(blocks[..at]) + blocks[at].packed.size
  claim 0 <= size_of(blocks[..at]) and size_of(blocks[..at + 1]) <= size_of(blocks)
  claim micros_of(blocks[..at]).size == size_of(blocks[..at])

  micros_size(blocks, at)
}

// Where each of `size` events is, if every block but the last is full.
proof fn full_blocks(blocks: [PackedBlock], size: Int, count: Int) {
  require size >= 0, 0 <= count <= blocks.size
  require every at, block in blocks { block.size == min(size - at * block_size, block_size) }
  decreases count
  claim events_in(blocks[..count]) == min(count * block_size, size)
  claim every row in 0..min(count * block_size, size) {
    stored_micros(blocks[..count])[row] == block_micros(blocks[row / block_size])[row % block_size]
  }

  if count > 0 { full_blocks(blocks, size, count - 1) }
}
