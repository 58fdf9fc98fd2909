// One block of a stream: packing it, and reading, merging, counting and decoding it.

must only panic explicitly

import ./block_format
import ./buckets { Buckets, are_within }
import ./container { OpenError, PackedBlock }
import ./fitting
import ./pieces { Piece, are_decoded, are_moments, block_size, number_before, push_piece, times_of }
import ./tally { Tally }
import ./units { Micros, TickSize, max_micros }
import ./windows { TickWindow, Window }

// Small blocks are merged where streams meet, or a year of small batches would make every count
// slow. Each merge rewrites both, so a higher limit would slow each batch instead.
pub const max_merged_bytes = 1024

// A block that has been read. It keeps its bytes, so that a changed archive needn't write it again.
pub type Block { pub readonly packed: PackedBlock, pub readonly pieces: List<Piece>, tally: Tally }
  claim every piece in @pieces { piece.is_ordered() }
  claim times_of(@pieces).size == @packed.size and are_moments(times_of(@pieces), @packed.tick)
  claim is_readable(@packed) and block_micros(@packed) == in_micros(times_of(@pieces), @packed.tick)
  claim every limit: Int {
    @tally.number_before(limit) == number_before(times_of(@pieces), limit)
  }

// Packs the events whose windows are at `rows` of `allowed`.
pub fn write_block(rows: [Size], allowed: [Window], tick: TickSize) -> PackedBlock {
  proved require 1 <= rows.size <= block_size
  proved require every row in rows { row < allowed.size and allowed[row].has_tick(tick) }
  claim result.tick == tick and result.size == rows.size and is_readable(result)
  claim every at, row in rows {
    allowed[row].earliest <= block_micros(result)[at] <= allowed[row].latest
  }

  claim never panics

  pieces = fitting.fit(rows.map(row => allowed[row].in_ticks(tick)))
  packed = PackedBlock { tick, size: rows.size, bytes: block_format.write(pieces) }
  prove every at, row in rows {
    allowed[row].earliest <= times_of(pieces)[at] * tick <= allowed[row].latest
  }

  packed
}

pub fn Block.read(packed: PackedBlock) -> Block fails OpenError {
  claim never panics
  claim if is_readable(packed) { succeeds }
  claim if succeeds { result.packed == packed }

  pieces = block_format.read(packed.bytes, packed.size) catch _ { fail :damaged }
  tally = Tally.of(pieces)

  // Every time has to be one that a Moment can hold.
  last = max_micros / packed.tick
  proof all_within(times_of(pieces), last, packed.tick)
  if tally.count_before(last + 1) - tally.count_before(-last) != packed.size { fail :damaged }
  Block { packed, pieces, tally }
}

// Writes the pieces and reads them back. There's none if the format can't hold them, which is so
// even for a few runs that the reader accepts.
pub fn Block.of(pieces: [Piece], tick: TickSize) -> Block? {
  spec ticks = times_of(pieces)
  claim if result is some(block) { block.packed.tick == tick and block.ticks() == ticks }
  claim if 1 <= ticks.size <= block_size
      and are_moments(ticks, tick)
      and every piece in pieces { piece.is_writable() } {
    result is not none
  }

  claim never panics

  var size = 0
  for at, piece in pieces {
    invariant size == times_of(pieces[..at]).size and size <= block_size
    invariant every done in pieces[..at] { done.is_writable() }

    if not piece.can_be_written() or piece.size() > block_size - size { return none }
    size += piece.size()
  }

  if size == 0 { return none }
  Block.read(PackedBlock { tick, size, bytes: block_format.write(pieces) }) catch _ { return none }
}

// Fits times that may not move.
pub fn Block.exactly(times: [Moment], tick: TickSize) -> Block {
  proved require 1 <= times.size <= block_size and every time in times { time.micros() % tick == 0 }
  claim result.packed.tick == tick and result.micros() == times.map(time => time.micros())
  claim never panics

  exact =
    times.map(time => TickWindow { earliest: time.micros() / tick, latest: time.micros() / tick })
  pieces = fitting.fit(exact)
  Block.of(pieces, tick) else panic("the fitter's pieces can be written")
}

// Returns one block with the pieces of both, if they're small and that takes no more bytes.
pub fn Block.merged(self, next: Block) -> Frozen<Block>? {
  claim if result is some(both) {
    both.packed.tick == @packed.tick and both.micros() == @micros() + next.micros()
  }

  apart = @packed.bytes.size + next.packed.bytes.size
  if @packed.tick != next.packed.tick or apart > max_merged_bytes { return none }
  if @packed.size + next.packed.size > block_size { return none }

  var together = @pieces
  for at, piece in next.pieces {
    invariant times_of(together) == @ticks() + times_of(next.pieces[..at])

    push_piece(edit together, piece)
  }

  both = try Block.of(together, @packed.tick)
  if both.packed.bytes.size <= apart { Frozen.of(both) } else { none }
}

// Returns the number of events that are before a time in the block's ticks.
pub fn Block.count_before(self, limit: Int) -> Int {
  claim result == number_before(@ticks(), limit)
  claim never panics

  @tally.count_before(limit)
}

// Adds the events in each of a histogram's periods to its count. `from` and `width` are in
// microseconds.
pub fn Block.add_to(self, from: Micros, width: Int, edit counts: [Int]) {
  proved require width >= 1 and are_within(counts, 1 << 56)
  claim every at in 0..counts.size {
    counts[at] == old counts[at] + number_between(@micros(), from, width, at)
  }

  claim never panics

  buckets = Buckets { from, width, size: counts.size, tick: @packed.tick }
  prove every at in 0..=counts.size {
    number_before(@micros(), buckets.edge_micros(at))
      == @tally.number_before(buckets.exact_edge(at))
  } by {
    count_in_micros(@ticks(), @packed.tick, buckets.edge_micros(at))
  }

  @tally.add_to(buckets, edit counts)
}

pub fn Block.times(self) -> List<Moment> {
  claim result.size == @packed.size
  claim every row in 0..result.size { result[row].micros() == @micros()[row] }
  claim never panics

  var times = List.filled(@packed.size, Moment.epoch())
  @expand(edit times)
  times
}

pub fn Block.expand(self, edit out: [Moment]) {
  proved require out.size == @packed.size
  claim never panics
  claim every row in 0..out.size { out[row].micros() == @micros()[row] }

  tick = @packed.tick
  var row = 0
  for at, piece in @pieces {
    invariant row == times_of(@pieces[..at]).size and row <= out.size
    invariant are_decoded(out[..row], @ticks()[..row], tick)

    prove @ticks() == times_of(@pieces[..at]) + piece.times() + times_of(@pieces[at + 1..])
    end = row + piece.size()
    prove @ticks()[row..end] == piece.times()
    piece.decode(tick, edit out[row..end])
    row = end
  }
}

// The rest of this file says which times a block stands for, in the order of their rows.

pub spec fn Block.micros(self) -> [Int] { in_micros(@ticks(), @packed.tick) }
pub spec fn Block.ticks(self) -> [Int] { times_of(@pieces) }
pub spec fn in_micros(ticks: [Int], tick: Int) -> [Int] { ticks.map(time => time * tick) }

pub spec fn is_readable(packed: PackedBlock) -> Bool {
  opaque

  block_format.read(packed.bytes, packed.size) returns pieces
    and are_moments(times_of(pieces), packed.tick)
}

pub spec fn block_micros(packed: PackedBlock) -> [Int] {
  opaque

  claim result.size == packed.size

  if block_format.read(packed.bytes, packed.size) returns pieces
      and times_of(pieces).size == packed.size {
    in_micros(times_of(pieces), packed.tick)
  } else {
    range_list(0, packed.size)
  }
}

pub spec fn number_between(micros: [Int], from: Int, width: Int, bucket: Int) -> Int {
  number_before(micros, min(from + (bucket + 1) * width, max_micros + 1))
    - number_before(micros, min(from + bucket * width, max_micros + 1))
}

proof fn all_within(ticks: [Int], last: Int, tick: Int) {
  require tick >= 1, last == max_micros / tick
  claim are_moments(ticks, tick)
    == (number_before(ticks, last + 1) - number_before(ticks, -last) == ticks.size)
}

pub proof fn count_in_micros(ticks: [Int], tick: Int, micros: Int) {
  require tick >= 1
  claim number_before(in_micros(ticks, tick), micros) == number_before(ticks, micros.ceil_div(tick))
}
