// One kind's events, as a list of blocks. This shares each job among the blocks, and block.stet
// does the work on each.

must only panic explicitly

part proofs/stream

import parallel
import ./block { Block, block_micros, count_in_micros, is_readable, number_between, write_block }
import ./buckets { are_within }
import ./container { OpenError, PackedBlock, events_in, is_stream, tick_sizes }
import ./pieces { block_size, number_before }
import ./units { Micros, TickSize }
import ./windows { Window }

// A changed archive shares the blocks that it didn't change with the one that it came from.
pub type Stream { pub readonly size: Size, pub readonly blocks: List<Frozen<Block>> }
  claim @size == size_of(@blocks)

// The times of the stream's events in microseconds, in the order of their rows.
pub spec fn Stream.micros(self) -> [Int] {
  opaque

  claim result.size == @size by { micros_size(@blocks, @blocks.size) }

  micros_of(@blocks)
}

pub spec fn micros_of(blocks: [Frozen<Block>]) -> [Int] { blocks.flat_map(block => block.micros()) }
pub spec fn size_of(blocks: [Frozen<Block>]) -> Int { blocks.sum(block => block.packed.size) }

// Packs the events whose windows are at `rows` of `allowed`.
pub fn write(rows: [Size], allowed: [Window], tick: TickSize) -> List<PackedBlock> {
  proved require every row in rows { row < allowed.size and allowed[row].has_tick(tick) }
  claim every block in result { block.tick == tick }
  claim events_in(result) == rows.size and are_readable(result)
  claim every at, row in rows {
    allowed[row].earliest <= stored_micros(result)[at] <= allowed[row].latest
  }

  claim never panics

  blocks = parallel.filled_by(rows.size.ceil_div(block_size), block => {
    write_block(rows[block * block_size..].first_items(block_size), allowed, tick)
  })

  proof full_blocks(blocks, rows.size, blocks.size)
  blocks
}

pub spec fn are_readable(packed: [PackedBlock]) -> Bool {
  every block in packed { is_readable(block) }
}

// The times that a stream's blocks hold.
pub spec fn stored_micros(packed: [PackedBlock]) -> [Int] {
  claim result.size == events_in(packed) by { stored_size(packed, packed.size) }

  packed.flat_map(block => block_micros(block))
}

pub fn Stream.read(packed: [PackedBlock]) -> Stream fails OpenError {
  proved require events_in(packed) <= Size.largest()
  claim if are_readable(packed) { succeeds }
  claim if succeeds { result.micros() == stored_micros(packed) }
  claim if succeeds {
    every unit: TickSize { result.is_in_unit(unit) == is_stream(packed, unit) }
  }

  claim never panics
  claim terminates

  blocks = parallel.map(packed, block => Frozen.of(Block.read(block)))
  proof same_blocks(blocks, packed, packed.size)
  Stream.of(blocks)
}

pub fn Stream.of(take blocks: List<Frozen<Block>>) -> Stream {
  proved require size_of(blocks) <= Size.largest()
  claim result.blocks == old blocks

  var size = 0
  for at, block in blocks {
    invariant size == size_of(blocks[..at]) and size >= 0

    proof next_block(blocks, at)
    size += block.packed.size
  }

  Stream { size, blocks }
}

// The blocks to save.
pub fn Stream.packed(self) -> List<PackedBlock> {
  claim are_readable(result) and stored_micros(result) == @micros()
  claim every unit: TickSize { is_stream(result, unit) == @is_in_unit(unit) }

  packed = @blocks.map(block => block.packed)
  proof same_blocks(@blocks, packed, packed.size)
  packed
}

pub spec fn Stream.is_in_unit(self, unit: Int) -> Bool { are_in_unit(@blocks, unit) }

spec fn are_in_unit(blocks: [Frozen<Block>], unit: Int) -> Bool {
  every block in blocks {
    tick_sizes.has(block.packed.tick) and block.packed.tick >= unit
  }
}

pub fn Stream.join(self, other: Stream) -> Stream {
  claim result.micros() == @micros() + other.micros()
  claim every unit: TickSize {
    if @is_in_unit(unit) and other.is_in_unit(unit) { result.is_in_unit(unit) }
  }

  size = Size.of(@size + other.size) else too_many_blocks()
  if @blocks.last() is some(last)
      and other.blocks.first() is some(first)
      and last.merged(first) is some(both) {
    return Stream { size, blocks: @blocks[..@blocks.size - 1] + [both] + other.blocks[1..] }
  }

  Stream { size, blocks: @blocks + other.blocks }
}

pub fn too_many_blocks() -> never { panic("no machine can hold that many blocks") }

// Returns the number of events that are before a time in microseconds.
pub fn Stream.count_before(self, micros: Int) -> Size {
  claim never panics
  claim result == number_before(@micros(), micros)

  // Neighbors nearly always share a tick, and a division costs about as much as counting a block.
  var count = 0, tick: TickSize = 1, limit = micros
  for at, block in @blocks {
    invariant count == number_before(micros_of(@blocks[..at]), micros)
    invariant limit == micros.ceil_div(tick) and 0 <= count <= size_of(@blocks[..at])

    if block.packed.tick != tick {
      (tick, limit) = (block.packed.tick, micros.ceil_div(block.packed.tick))
    }

    proof next_block(@blocks, at)
    proof count_in_micros(block.ticks(), tick, micros)
    count += block.count_before(limit)
  }

  count
}

// Returns the number of events in each of `size` periods. `from` and `width` are in microseconds.
pub fn Stream.histogram(self, from: Micros, width: Int, size: Size) -> List<Int> {
  proved require width >= 1
  claim result.size == size
  claim every at in 0..size { result[at] == number_between(@micros(), from, width, at) }
  claim never panics

  var counts = List.filled(size, 0)
  for done, block in @blocks {
    invariant counts.size == size and are_within(counts, size_of(@blocks[..done]))
    invariant every at in 0..size {
      counts[at] == number_between(micros_of(@blocks[..done]), from, width, at)
    }

    proof next_block(@blocks, done)
    block.add_to(from, width, edit counts)
  }

  counts
}

pub fn Stream.times(self) -> List<Moment> {
  claim never panics
  claim terminates
  claim result.size == @size and every row in 0..@size { result[row].micros() == @micros()[row] }

  var times = List.filled(@size, Moment.epoch())
  bounds = @bounds()
  parallel.parts(edit times, bounds, (block, edit part) => {
    proof next_block(@blocks, block)
    @blocks[block].expand(edit part)
  })

  times
}

// Returns the times of the events at these positions, and decodes only the blocks that they're in.
pub fn Stream.times_at(self, positions: [Size]) -> List<Moment> {
  proved require every position in positions { position < @size }
  claim result.size == positions.size
  claim every at, position in positions { result[at].micros() == @micros()[position] }
  claim never panics

  bounds = @bounds()
  homes = positions.map(position => block_of(bounds, position))
  var is_needed = List.filled(@blocks.size, false)
  for at, home in homes {
    invariant is_needed.size == @blocks.size and every done in homes[..at] { is_needed[done] }

    is_needed[home] = true
  }

  decoded =
    parallel.filled_by(@blocks.size, at => if is_needed[at] { @blocks[at].times() } else { [] })

  var times = List<Moment>()
  for at, home in homes {
    invariant times.size == at
    invariant every done in 0..at { times[done].micros() == @micros()[positions[done]] }

    proof next_block(@blocks, home)
    times.push(decoded[home][positions[at] - bounds[home]])
  }

  times
}

fn block_of(bounds: [Int], position: Size) -> Size {
  proved require bounds.size >= 1 and bounds[0] <= position < bounds[bounds.size - 1]
  claim result + 1 < bounds.size and bounds[result] <= position < bounds[result + 1]

  bounds.partition_point(bound => bound <= position) - 1
}

// Returns the number of events before each block, and then the number in them all.
pub fn Stream.bounds(self) -> List<Int> {
  claim result.size == @blocks.size + 1 and result[0] == 0 and result[@blocks.size] == @size
  claim every at in 0..=@blocks.size { result[at] == size_of(@blocks[..at]) }
  claim every at, block in @blocks {
    0 <= result[at] and result[at] + block.packed.size == result[at + 1] and result[at + 1] <= @size
  }

  claim never panics

  var bounds: List<Int> = [0]
  for at, block in @blocks {
    invariant every done in 0..=at { bounds[done] == size_of(@blocks[..done]) }

    bounds.push(bounds[at] + block.packed.size)
  }

  bounds
}
