// One kind's events: packing them into blocks, and reading, counting and decoding those.

must only panic explicitly

part proofs/stream

import parallel
import ./block_format
import ./buckets { Buckets, are_within }
import ./container { OpenError, PackedBlock, TickSize, events_in, is_stream }
import ./fitting
import ./pieces { Piece, are_decoded, are_moments, block_size, number_before, times_of }
import ./tally { Tally }
import ./windows { Micros, Window, max_micros }

pub type Stream { tick: TickSize, pub readonly size: Size, blocks: List<Block> }
  claim @size <= @blocks.size * block_size < @size + block_size
  claim every at, block in @blocks { block.size == min(@size - at * block_size, block_size) }
  claim every block in @blocks { are_moments(block.ticks(), @tick) }

type Block { size: Size, pieces: List<Piece>, tally: Tally }
  claim every piece in @pieces { piece.is_ordered() }
  claim times_of(@pieces).size == @size
  claim every limit: Int {
    @tally.number_before(limit) == number_before(times_of(@pieces), limit)
  }

// The times of the stream's events in microseconds, in the order of their rows.
pub spec fn Stream.micros(self) -> [Int] {
  opaque

  claim result.size == @size by { micros_layout(self, @blocks.size) }

  @micros_through(@blocks.size)
}

spec fn Stream.micros_through(self, count: Int) -> [Int] {
  decreases count

  if not (1 <= count <= @blocks.size) { return [] }
  @micros_through(count - 1) + in_micros(@blocks[count - 1].ticks(), @tick)
}

spec fn Block.ticks(self) -> [Int] { times_of(@pieces) }
spec fn in_micros(ticks: [Int], tick: Int) -> [Int] { ticks.map(time => time * tick) }

// Packs the events whose windows are at `rows` of `allowed`.
pub fn write(rows: [Size], allowed: [Window], tick: TickSize) -> List<PackedBlock> {
  proved require every row in rows { row < allowed.size and allowed[row].has_tick(tick) }
  claim is_stream(result) and events_in(result) == rows.size and are_readable(result, tick)
  claim every at, row in rows {
    allowed[row].earliest <= stored_micros(result, tick, at) <= allowed[row].latest
  }

  claim never panics

  parallel.filled_by(rows.size.ceil_div(block_size), block => {
    write_block(rows[block * block_size..].first_items(block_size), allowed, tick)
  })
}

fn write_block(rows: [Size], allowed: [Window], tick: TickSize) -> PackedBlock {
  proved require 1 <= rows.size <= block_size
  proved require every row in rows { row < allowed.size and allowed[row].has_tick(tick) }
  claim result.size == rows.size and is_readable(result, tick)
  claim every at, row in rows {
    allowed[row].earliest <= block_micros(result, tick, at) <= allowed[row].latest
  }

  claim never panics

  pieces = fitting.fit(rows.map(row => allowed[row].in_ticks(tick)))
  packed = PackedBlock { size: rows.size, bytes: block_format.write(pieces) }
  prove every at, row in rows {
    allowed[row].earliest <= times_of(pieces)[at] * tick <= allowed[row].latest
  }

  packed
}

pub spec fn are_readable(packed: [PackedBlock], tick: Int) -> Bool {
  every block in packed { is_readable(block, tick) }
}

spec fn is_readable(packed: PackedBlock, tick: Int) -> Bool {
  opaque

  block_format.read(packed.bytes, packed.size) returns pieces
    and are_moments(times_of(pieces), tick)
}

// The time that a stream's blocks hold for one of its events.
pub spec fn stored_micros(packed: [PackedBlock], tick: Int, at: Int) -> Int {
  block = packed.get(at / block_size) else return 0
  block_micros(block, tick, at % block_size)
}

spec fn block_micros(packed: PackedBlock, tick: Int, at: Int) -> Int {
  opaque

  if block_format.read(packed.bytes, packed.size) returns pieces {
    in_micros(times_of(pieces), tick).get(at) else 0
  } else {
    0
  }
}

pub fn Stream.read(packed: [PackedBlock], tick: TickSize) -> Stream fails OpenError {
  proved require is_stream(packed)
  claim if succeeds { result.size == events_in(packed) }
  claim if are_readable(packed, tick) { succeeds }
  claim if succeeds {
    every at in 0..result.size { result.micros()[at] == stored_micros(packed, tick, at) }
  }

  claim never panics
  claim terminates

  blocks = parallel.map(packed, block => Block.read(block, tick))
  size = if packed.last() is some(last) { (packed.size - 1) * block_size + last.size } else { 0 }
  stream = Stream { tick, size, blocks }
  proof micros_layout(stream, packed.size)
  stream
}

fn Block.read(packed: PackedBlock, tick: TickSize) -> Block fails OpenError {
  claim never panics
  claim if succeeds {
    result.size == packed.size and are_moments(result.ticks(), tick)
  }

  pieces = block_format.read(packed.bytes, packed.size) catch _ { fail :damaged }
  tally = Tally.of(pieces)

  // Every time has to be one that a Moment can hold.
  last = max_micros / tick
  proof all_within(times_of(pieces), last, tick)
  if tally.count_before(last + 1) - tally.count_before(-last) != packed.size { fail :damaged }
  Block { size: packed.size, pieces, tally }
}

// Returns the number of events that are before a time in microseconds.
pub fn Stream.count_before(self, micros: Int) -> Size {
  claim never panics
  claim result == number_before(@micros(), micros)

  limit = micros.ceil_div(@tick)
  var count = 0
  for at, block in @blocks {
    invariant count == number_before(@micros_through(at), micros)
    invariant 0 <= count <= min(at * block_size, @size)

    proof count_in_micros(block.ticks(), @tick, micros)
    count += block.tally.count_before(limit)
  }

  count
}

// Returns the number of events in each of `size` periods. `from` and `width` are in microseconds.
pub fn Stream.histogram(self, from: Micros, width: Int, size: Size) -> List<Int> {
  proved require width >= 1
  claim result.size == size
  claim every at in 0..size { result[at] == number_between(@micros(), from, width, at) }
  claim never panics

  buckets = Buckets { from, width, size, tick: @tick }
  var counts = List.filled(size, 0)
  for done, block in @blocks {
    invariant counts.size == size and are_within(counts, min(done * block_size, @size))
    invariant every at in 0..size {
      counts[at] == number_between(@micros_through(done), from, width, at)
    }

    prove every at in 0..=size {
      number_before(@micros_through(done + 1), buckets.edge_micros(at))
        == number_before(@micros_through(done), buckets.edge_micros(at))
          + block.tally.number_before(buckets.exact_edge(at))
    } by {
      count_in_micros(block.ticks(), @tick, buckets.edge_micros(at))
    }

    block.tally.add_to(buckets, edit counts)
  }

  counts
}

pub spec fn number_between(micros: [Int], from: Int, width: Int, bucket: Int) -> Int {
  number_before(micros, min(from + (bucket + 1) * width, max_micros + 1))
    - number_before(micros, min(from + bucket * width, max_micros + 1))
}

pub fn Stream.times(self) -> List<Moment> {
  claim never panics
  claim terminates
  claim result.size == @size and every row in 0..@size { result[row].micros() == @micros()[row] }

  var times = List.filled(@size, Moment.epoch())
  bounds = List.filled_by(@blocks.size + 1, block => min(block * block_size, times.size))
  proof micros_layout(self, @blocks.size)
  parallel.parts(edit times, bounds, (block, edit part) => {
    invariant every row in 0..min(block * block_size, @size) {
      times[row].micros() == @micros()[row]
    }

    @blocks[block].expand(@tick, edit part)
  })

  times
}

fn Block.expand(self, tick: TickSize, edit out: [Moment]) {
  proved require out.size == @size and are_moments(@ticks(), tick)
  claim never panics
  claim every row in 0..@size { out[row].micros() == in_micros(@ticks(), tick)[row] }

  var row = 0
  for at, piece in @pieces {
    invariant row == times_of(@pieces[..at]).size and row <= out.size
    invariant are_decoded(out[..row], @ticks()[..row], tick)

    prove @ticks() == times_of(@pieces[..at]) + piece.times() + times_of(@pieces[at + 1..])
    end = row + piece.size()
    prove @ticks()[row..end] == piece.times()
    piece.decode(tick, edit out[row..end])
    row = end
  }
}
