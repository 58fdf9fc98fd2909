// One kind's events: packing them into blocks, and reading, counting and decoding those.

must only panic explicitly

part proofs/stream

import parallel
import ./block_format
import ./buckets { Buckets, are_within }
import ./container { OpenError, PackedBlock, count_events, events_in, is_stream, tick_sizes }
import ./fitting
import ./pieces { Piece, are_decoded, are_moments, block_size, number_before, push_piece, times_of }
import ./tally { Tally }
import ./trimming { kept }
import ./units { Micros, TickSize, max_micros }
import ./windows { TickWindow, Window }

// Small blocks are merged where streams meet, or a year of small batches would make every count
// slow. Each merge rewrites both, so a higher limit would slow each batch instead.
const max_merged_bytes = 1024

// A changed archive shares the blocks that it didn't change with the one that it came from.
pub type Stream { pub readonly size: Size, blocks: List<Frozen<Block>> }
  claim @size == size_of(@blocks)

type Block { packed: PackedBlock, pieces: List<Piece>, tally: Tally }
  claim every piece in @pieces { piece.is_ordered() }
  claim times_of(@pieces).size == @packed.size and are_moments(times_of(@pieces), @packed.tick)
  claim is_readable(@packed) and block_micros(@packed) == in_micros(times_of(@pieces), @packed.tick)
  claim every limit: Int {
    @tally.number_before(limit) == number_before(times_of(@pieces), limit)
  }

// The times of the stream's events in microseconds, in the order of their rows.
pub spec fn Stream.micros(self) -> [Int] {
  opaque

  claim result.size == @size by { micros_size(@blocks, @blocks.size) }

  micros_of(@blocks)
}

spec fn micros_of(blocks: [Frozen<Block>]) -> [Int] { blocks.flat_map(block => block.micros()) }
spec fn size_of(blocks: [Frozen<Block>]) -> Int { blocks.sum(block => block.packed.size) }
spec fn Block.micros(self) -> [Int] { in_micros(@ticks(), @packed.tick) }
spec fn Block.ticks(self) -> [Int] { times_of(@pieces) }
spec fn in_micros(ticks: [Int], tick: Int) -> [Int] { ticks.map(time => time * tick) }

// Packs the events whose windows are at `rows` of `allowed`.
pub fn write(rows: [Size], allowed: [Window], tick: TickSize) -> List<PackedBlock> {
  proved require every row in rows { row < allowed.size and allowed[row].has_tick(tick) }
  claim every block in result { block.tick == tick }
  claim events_in(result) == rows.size and are_readable(result)
  claim every at, row in rows {
    allowed[row].earliest <= stored_micros(result)[at] <= allowed[row].latest
  }

  claim never panics

  blocks = parallel.filled_by(rows.size.ceil_div(block_size), block => {
    write_block(rows[block * block_size..].first_items(block_size), allowed, tick)
  })

  proof full_blocks(blocks, rows.size, blocks.size)
  blocks
}

fn write_block(rows: [Size], allowed: [Window], tick: TickSize) -> PackedBlock {
  proved require 1 <= rows.size <= block_size
  proved require every row in rows { row < allowed.size and allowed[row].has_tick(tick) }
  claim result.tick == tick and result.size == rows.size and is_readable(result)
  claim every at, row in rows {
    allowed[row].earliest <= block_micros(result)[at] <= allowed[row].latest
  }

  claim never panics

  pieces = fitting.fit(rows.map(row => allowed[row].in_ticks(tick)))
  packed = PackedBlock { tick, size: rows.size, bytes: block_format.write(pieces) }
  prove every at, row in rows {
    allowed[row].earliest <= times_of(pieces)[at] * tick <= allowed[row].latest
  }

  packed
}

pub spec fn are_readable(packed: [PackedBlock]) -> Bool {
  every block in packed { is_readable(block) }
}

spec fn is_readable(packed: PackedBlock) -> Bool {
  opaque

  block_format.read(packed.bytes, packed.size) returns pieces
    and are_moments(times_of(pieces), packed.tick)
}

// The times that a stream's blocks hold.
pub spec fn stored_micros(packed: [PackedBlock]) -> [Int] {
  claim result.size == events_in(packed) by { stored_size(packed, packed.size) }

  packed.flat_map(block => block_micros(block))
}

spec fn block_micros(packed: PackedBlock) -> [Int] {
  opaque

  claim result.size == packed.size

  if block_format.read(packed.bytes, packed.size) returns pieces
      and times_of(pieces).size == packed.size {
    in_micros(times_of(pieces), packed.tick)
  } else {
    range_list(0, packed.size)
  }
}

pub fn Stream.read(packed: [PackedBlock]) -> Stream fails OpenError {
  proved require events_in(packed) <= Size.largest()
  claim if are_readable(packed) { succeeds }
  claim if succeeds { result.micros() == stored_micros(packed) }
  claim if succeeds {
    every unit: TickSize { result.is_in_unit(unit) == is_stream(packed, unit) }
  }

  claim never panics
  claim terminates

  blocks = parallel.map(packed, block => Frozen.of(Block.read(block)))
  proof same_blocks(blocks, packed, packed.size)
  Stream { size: count_events(packed), blocks }
}

fn Block.read(packed: PackedBlock) -> Block fails OpenError {
  claim never panics
  claim if is_readable(packed) { succeeds }
  claim if succeeds { result.packed == packed }

  pieces = block_format.read(packed.bytes, packed.size) catch _ { fail :damaged }
  tally = Tally.of(pieces)

  // Every time has to be one that a Moment can hold.
  last = max_micros / packed.tick
  proof all_within(times_of(pieces), last, packed.tick)
  if tally.count_before(last + 1) - tally.count_before(-last) != packed.size { fail :damaged }
  Block { packed, pieces, tally }
}

// The blocks to save.
pub fn Stream.packed(self) -> List<PackedBlock> {
  claim are_readable(result) and stored_micros(result) == @micros()
  claim every unit: TickSize { is_stream(result, unit) == @is_in_unit(unit) }

  packed = @blocks.map(block => block.packed)
  proof same_blocks(@blocks, packed, packed.size)
  packed
}

pub spec fn Stream.is_in_unit(self, unit: Int) -> Bool { are_in_unit(@blocks, unit) }

spec fn are_in_unit(blocks: [Frozen<Block>], unit: Int) -> Bool {
  every block in blocks {
    tick_sizes.has(block.packed.tick) and block.packed.tick >= unit
  }
}

pub fn Stream.join(self, other: Stream) -> Stream {
  claim result.micros() == @micros() + other.micros()
  claim every unit: TickSize {
    if @is_in_unit(unit) and other.is_in_unit(unit) { result.is_in_unit(unit) }
  }

  size = Size.of(@size + other.size) else too_many_blocks()
  if @blocks.last() is some(last)
      and other.blocks.first() is some(first)
      and last.merged(first) is some(both) {
    return Stream { size, blocks: @blocks[..@blocks.size - 1] + [both] + other.blocks[1..] }
  }

  Stream { size, blocks: @blocks + other.blocks }
}

pub fn too_many_blocks() -> never { panic("no machine can hold that many blocks") }

// Returns one block with the pieces of both, if they're small and that takes no more bytes.
fn Block.merged(self, next: Block) -> Frozen<Block>? {
  claim if result is some(both) {
    both.packed.tick == @packed.tick and both.micros() == @micros() + next.micros()
  }

  apart = @packed.bytes.size + next.packed.bytes.size
  if @packed.tick != next.packed.tick or apart > max_merged_bytes { return none }
  if @packed.size + next.packed.size > block_size { return none }

  var together = @pieces
  for at, piece in next.pieces {
    invariant times_of(together) == @ticks() + times_of(next.pieces[..at])

    push_piece(edit together, piece)
  }

  both = try Block.of(together, @packed.tick)
  if both.packed.bytes.size <= apart { Frozen.of(both) } else { none }
}

// Writes the pieces and reads them back. There's none if the format can't hold them, which is so
// even for a few runs that the reader accepts.
fn Block.of(pieces: [Piece], tick: TickSize) -> Block? {
  spec ticks = times_of(pieces)
  claim if result is some(block) { block.packed.tick == tick and block.ticks() == ticks }
  claim if 1 <= ticks.size <= block_size
      and are_moments(ticks, tick)
      and every piece in pieces { piece.is_writable() } {
    result is not none
  }

  claim never panics

  var size = 0
  for at, piece in pieces {
    invariant size == times_of(pieces[..at]).size and size <= block_size
    invariant every done in pieces[..at] { done.is_writable() }

    if not piece.can_be_written() or piece.size() > block_size - size { return none }
    size += piece.size()
  }

  if size == 0 { return none }
  Block.read(PackedBlock { tick, size, bytes: block_format.write(pieces) }) catch _ { return none }
}

// Drops the events that `is_gone` marks. Only the blocks that lose some of theirs are rewritten.
pub fn Stream.without(self, is_gone: [Bool]) -> Stream {
  proved require is_gone.size == @size
  claim result.micros() == kept(@micros(), is_gone)
  claim every unit: TickSize {
    if @is_in_unit(unit) { result.is_in_unit(unit) }
  }

  bounds = @bounds()
  left = parallel.filled_by(@blocks.size, at => {
    what_is_left(@blocks[at], is_gone[bounds[at]..bounds[at + 1]])
  })

  var blocks = List<Frozen<Block>>(), size = 0
  for at, rest in left {
    invariant micros_of(blocks) == kept(micros_of(@blocks[..at]), is_gone[..bounds[at]])
    invariant size == size_of(blocks) and 0 <= size <= bounds[at]

    proof next_block(@blocks, at)
    spec marks = is_gone[bounds[at]..bounds[at + 1]]
    prove is_gone[..bounds[at + 1]] == is_gone[..bounds[at]] + marks
    proof trimming.kept_join(
      micros_of(@blocks[..at]),
      is_gone[..bounds[at]],
      @blocks[at].micros(),
      marks,
    )
    prove is_rest(@blocks[at], marks, rest)
    if rest is some(block) {
      blocks.push(block)
      size += block.packed.size
    }
  }

  Stream { size, blocks }
}

fn what_is_left(block: Frozen<Block>, is_gone: [Bool]) -> Frozen<Block>? {
  proved require is_gone.size == block.packed.size
  claim is_rest(block, is_gone, result)

  proof trimming.kept_all_or_none(block.micros(), is_gone)
  if not is_gone.has(true) { return block }
  if not is_gone.has(false) { return none }
  Frozen.of(block.without(is_gone))
}

// Trimming the old runs usually takes the fewest bytes, but fitting the times afresh can find new
// ones, as when every other row goes. Trimming is only trusted once its block has been read back.
fn Block.without(self, is_gone: [Bool]) -> Block {
  proved require is_gone.size == @packed.size and is_gone.has(false)
  claim result.packed.tick == @packed.tick and result.micros() == kept(@micros(), is_gone)

  tick = @packed.tick
  all = @times()
  times = trimming.keep(all, is_gone)
  proof kept_times(all, @ticks(), tick, is_gone)
  proof trimming.kept_all_or_none(all, is_gone)
  refitted = Block.exactly(times, tick)
  prove every at, piece in @pieces { trimming.are_tick_times(piece.times()) } by {
    prove @ticks() == times_of(@pieces[..at]) + piece.times() + times_of(@pieces[at + 1..])
  }

  if Block.of(trimming.without(@pieces, is_gone), tick) is some(trimmed)
      and trimmed.packed.bytes.size <= refitted.packed.bytes.size
      and trimmed.times() == times {
    return trimmed
  }

  refitted
}

fn Block.exactly(times: [Moment], tick: TickSize) -> Block {
  proved require 1 <= times.size <= block_size and every time in times { time.micros() % tick == 0 }
  claim result.packed.tick == tick and result.micros() == times.map(time => time.micros())
  claim never panics

  exact =
    times.map(time => TickWindow { earliest: time.micros() / tick, latest: time.micros() / tick })
  pieces = fitting.fit(exact)
  Block.of(pieces, tick) else panic("the fitter's pieces can be written")
}

// Returns the number of events that are before a time in microseconds.
pub fn Stream.count_before(self, micros: Int) -> Size {
  claim never panics
  claim result == number_before(@micros(), micros)

  // Neighbors nearly always share a tick, and a division costs about as much as counting a block.
  var count = 0, tick: TickSize = 1, limit = micros
  for at, block in @blocks {
    invariant count == number_before(micros_of(@blocks[..at]), micros)
    invariant limit == micros.ceil_div(tick) and 0 <= count <= size_of(@blocks[..at])

    if block.packed.tick != tick {
      (tick, limit) = (block.packed.tick, micros.ceil_div(block.packed.tick))
    }

    proof next_block(@blocks, at)
    proof count_in_micros(block.ticks(), tick, micros)
    count += block.tally.count_before(limit)
  }

  count
}

// Returns the number of events in each of `size` periods. `from` and `width` are in microseconds.
pub fn Stream.histogram(self, from: Micros, width: Int, size: Size) -> List<Int> {
  proved require width >= 1
  claim result.size == size
  claim every at in 0..size { result[at] == number_between(@micros(), from, width, at) }
  claim never panics

  var counts = List.filled(size, 0)
  for done, block in @blocks {
    invariant counts.size == size and are_within(counts, size_of(@blocks[..done]))
    invariant every at in 0..size {
      counts[at] == number_between(micros_of(@blocks[..done]), from, width, at)
    }

    buckets = Buckets { from, width, size, tick: block.packed.tick }
    proof next_block(@blocks, done)
    prove every at in 0..=size {
      number_before(micros_of(@blocks[..done + 1]), buckets.edge_micros(at))
        == number_before(micros_of(@blocks[..done]), buckets.edge_micros(at))
          + block.tally.number_before(buckets.exact_edge(at))
    } by {
      count_in_micros(block.ticks(), block.packed.tick, buckets.edge_micros(at))
    }

    block.tally.add_to(buckets, edit counts)
  }

  counts
}

pub spec fn number_between(micros: [Int], from: Int, width: Int, bucket: Int) -> Int {
  number_before(micros, min(from + (bucket + 1) * width, max_micros + 1))
    - number_before(micros, min(from + bucket * width, max_micros + 1))
}

pub fn Stream.times(self) -> List<Moment> {
  claim never panics
  claim terminates
  claim result.size == @size and every row in 0..@size { result[row].micros() == @micros()[row] }

  var times = List.filled(@size, Moment.epoch())
  bounds = @bounds()
  parallel.parts(edit times, bounds, (block, edit part) => {
    proof next_block(@blocks, block)
    @blocks[block].expand(edit part)
  })

  times
}

// Returns the times of the events at these positions, and decodes only the blocks that they're in.
pub fn Stream.times_at(self, positions: [Size]) -> List<Moment> {
  proved require every position in positions { position < @size }
  claim result.size == positions.size
  claim every at, position in positions { result[at].micros() == @micros()[position] }
  claim never panics

  bounds = @bounds()
  homes = positions.map(position => block_of(bounds, position))
  var is_needed = List.filled(@blocks.size, false)
  for at, home in homes {
    invariant is_needed.size == @blocks.size and every done in homes[..at] { is_needed[done] }

    is_needed[home] = true
  }

  decoded =
    parallel.filled_by(@blocks.size, at => if is_needed[at] { @blocks[at].times() } else { [] })

  var times = List<Moment>()
  for at, home in homes {
    invariant times.size == at
    invariant every done in 0..at { times[done].micros() == @micros()[positions[done]] }

    proof next_block(@blocks, home)
    times.push(decoded[home][positions[at] - bounds[home]])
  }

  times
}

fn block_of(bounds: [Int], position: Size) -> Size {
  proved require bounds.size >= 1 and bounds[0] <= position < bounds[bounds.size - 1]
  claim result + 1 < bounds.size and bounds[result] <= position < bounds[result + 1]

  bounds.partition_point(bound => bound <= position) - 1
}

// Returns the number of events before each block, and then the number in them all.
fn Stream.bounds(self) -> List<Int> {
  claim result.size == @blocks.size + 1 and result[0] == 0 and result[@blocks.size] == @size
  claim every at in 0..=@blocks.size { result[at] == size_of(@blocks[..at]) }
  claim every at, block in @blocks {
    0 <= result[at] and result[at] + block.packed.size == result[at + 1] and result[at + 1] <= @size
  }

  claim never panics

  var bounds: List<Int> = [0]
  for at, block in @blocks {
    invariant every done in 0..=at { bounds[done] == size_of(@blocks[..done]) }

    bounds.push(bounds[at] + block.packed.size)
  }

  bounds
}

fn Block.times(self) -> List<Moment> {
  claim result.size == @packed.size
  claim every row in 0..result.size { result[row].micros() == @micros()[row] }
  claim never panics

  var times = List.filled(@packed.size, Moment.epoch())
  @expand(edit times)
  times
}

fn Block.expand(self, edit out: [Moment]) {
  proved require out.size == @packed.size
  claim never panics
  claim every row in 0..out.size { out[row].micros() == @micros()[row] }

  tick = @packed.tick
  var row = 0
  for at, piece in @pieces {
    invariant row == times_of(@pieces[..at]).size and row <= out.size
    invariant are_decoded(out[..row], @ticks()[..row], tick)

    prove @ticks() == times_of(@pieces[..at]) + piece.times() + times_of(@pieces[at + 1..])
    end = row + piece.size()
    prove @ticks()[row..end] == piece.times()
    piece.decode(tick, edit out[row..end])
    row = end
  }
}
