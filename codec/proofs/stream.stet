// Lemmas about a stream's blocks.

part of stream

proof fn all_within(ticks: [Int], last: Int, tick: Int) {
  require tick >= 1, last == max_micros / tick
  claim are_moments(ticks, tick)
    == (number_before(ticks, last + 1) - number_before(ticks, -last) == ticks.size)
}

proof fn count_in_micros(ticks: [Int], tick: Int, micros: Int) {
  require tick >= 1
  claim number_before(in_micros(ticks, tick), micros) == number_before(ticks, micros.ceil_div(tick))
}

proof fn next_block(blocks: [Frozen<Block>], at: Int) {
  require 0 <= at < blocks.size
  claim micros_of(blocks[..at + 1]) == micros_of(blocks[..at]) + blocks[at].micros()
  claim micros_of(blocks[..at + 1]).is_prefix_of(micros_of(blocks))
  claim size_of(blocks[..at + 1]) == size_of(blocks[..at]) + blocks[at].packed.size
  claim 0 <= size_of(blocks[..at]) and size_of(blocks[..at + 1]) <= size_of(blocks)
}

// Where each of `size` events is, if every block but the last is full.
proof fn full_blocks(blocks: [PackedBlock], size: Int, count: Int) {
  require size >= 0, 0 <= count <= blocks.size
  require every at, block in blocks { block.size == min(size - at * block_size, block_size) }
  decreases count
  claim events_in(blocks[..count]) == min(count * block_size, size)
  claim every row in 0..min(count * block_size, size) {
    stored_micros(blocks[..count])[row] == block_micros(blocks[row / block_size])[row % block_size]
  }

  if count > 0 { full_blocks(blocks, size, count - 1) }
}
